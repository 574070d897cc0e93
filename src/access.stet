// Who may do what. Handlers don't test the caller's role or identity themselves.
import json { Json }

// Each role includes those above it. The owner is the administrator named in the server's settings,
// who outranks the others so that somebody can dismiss them.
pub table Role | rank: Int {
  host         | 0
  reception    | 1
  admin        | 2
  owner        | 3
}

pub Role is Json

pub fn role_of(rank: Int) -> Role {
  Role.all.first_where(role => role.rank == rank) else panic("accounts only get a Role's rank")
}
