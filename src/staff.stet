// The routes for the office's employees.
import json { Json }
import server/http { Request, SignedIn }
import server/members
import server/verbs { Verbs }
import ./access { Role }
import ./people { Person }
import ./state { database }

pub fn add_routes(edit router: http.Router<Text>) { router.read("GET /staff", list) }

// Adds the administrator whom the settings name, unless they were added before.
pub fn add_owner() {
  members.add_admin_from_env_with(
    "ADMIN_NAME",
    "ADMIN_PASSWORD",
    database,
    role: Role.owner.rank,
    (draft, owner) => draft.state.people.insert(owner.id, Person { name: owner.name }),
  )
}

data EmployeeView is Json { id: Text, name: Text, login: Text, role: Role }
data StaffList is Json { staff: List<EmployeeView> }

fn view(account: members.Member, person: Person) -> EmployeeView {
  EmployeeView {
    id: account.id,
    name: person.name,
    login: account.name,
    role: access.role_of(account.role),
  }
}

fn list(_: SignedIn<Text>, request: Request) -> StaffList {
  accounts = database.members().list().items
  database.read(request, state => {
    staff = accounts.map(account => {
      view(account, state.people.get(account.id) else panic("every account has a record"))
    })

    StaffList { staff }
  })
}
