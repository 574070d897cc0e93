// Who may do what. Handlers don't test the caller's role or identity themselves.
import error
import json { Json }
import server/saved_state { Tx }
import ./state { State }

// Each role includes those above it. The owner is the administrator named in the server's settings,
// who outranks the others so that somebody can dismiss them.
pub table Role | rank: Int {
  host         | 0
  reception    | 1
  admin        | 2
  owner        | 3
}

pub Role is Json

pub fn role_of(rank: Int) -> Role {
  Role.all.first_where(role => role.rank == rank) else panic("accounts only get a Role's rank")
}

// An invitation ends with its maker's right to make it. Otherwise an administrator could keep a
// code, and use it to get back in after being dismissed.
pub fn check_invitation(state: State, tx: Tx) {
  stands = state.employee(tx.user_id)?.invited_by is some(id)
    and tx.members.get(id) is some(inviter)
    and not inviter.disabled
    and inviter.role >= Role.admin.rank
  if not stands {
    fail error.forbidden("Ask for a new invitation.", code: "bad_code")
  }
}
