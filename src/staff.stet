// The routes for the office's employees. An administrator invites each of them, and hands over a
// code with which they choose a password.
import error
import json { Json }
import settings
import server/auth
import server/http { Created, Reply, Request, Response, SignedIn, Staff }
import server/members
import server/password_reset
import server/verbs { Verbs }
import ./access { NamedOwner, Role }
import ./people { Employee, Name, Person }
import ./state { database, State }

pub fn add_routes(edit router: http.Router<Text>) {
  router.read("GET /staff", list)
  router.write("POST /staff", invite)
  router.write("POST /staff/:id/invitation", invite_again)
  router.write("PUT /staff/:id/role", set_role)
  router.write("POST /staff/:id/dismiss", dismiss)
  router.write("POST /staff/:id/reinstate", reinstate)
}

// Adds an owner's account for ADMIN_NAME, unless an account has that login already.
pub fn add_owner() {
  members.add_admin_from_env_with(
    "ADMIN_NAME",
    "ADMIN_PASSWORD",
    database,
    role: Role.owner.rank,
    (draft, owner) => {
      kind = people.Kind.employee(Employee { invited_by: none })
      draft.state.people.insert(owner.id, Person { name: owner.name, kind })
    },
  )
}

// Naming an account never promotes or reinstates it.
pub fn find_named_owner() -> NamedOwner {
  name = settings.text("ADMIN_NAME") else return NamedOwner { id: none }
  account = database.members().by_name(name) else return NamedOwner { id: none }
  is_current_owner = account.role == Role.owner.rank and not account.disabled
  NamedOwner { id: if is_current_owner { account.id } else { none } }
}

pub data EmployeeView is Json {
  id: Text,
  name: Text,
  login: Text,
  role: Role,
  badge: Text?,
  is_dismissed: Bool,
}

data StaffList is Json { staff: List<EmployeeView> }

pub fn view(state: State, account: members.Member, viewer_rank: Int) -> EmployeeView {
  person = state.person(account.id)
  EmployeeView {
    id: account.id,
    name: person.name,
    login: account.name,
    role: access.role_of(account.role),
    badge: access.visible_badge(person, viewer_rank),
    is_dismissed: not state.is_employed(account.id),
  }
}

fn list(caller: SignedIn<Text>, request: Request) -> StaffList {
  accounts = database.members().list().items
  database.read(request, state => StaffList {
    staff: accounts.map(each => view(state, each, caller.role)),
  })
}

data NewEmployee is Json { login: Text, name: Name, role: Role }

fn invite(admin: Staff<Text>, request: Request, new: NewEmployee) -> Response {
  code = auth.new_token()
  database.write(request, admin, (state, tx) => {
    permission = members.as_staff(admin)
    id = password_reset.invite_by_hand(edit tx, new.login, code, permission, database).id
    if state.people.has(id) { fail error.conflict("That login is taken.", code: "taken") }
    members.set_role(edit tx, id, new.role.rank, permission, database)
    kind = people.Kind.employee(Employee { invited_by: tx.user_id })
    state.people.insert(id, Person { name: new.name, kind })
    account = tx.members.get(id) else panic("the account was just added")
    Created(view(state, account, tx.role)).respond().with_token("code", code)
  })
}

// For a forgotten password or a lost code. The old password and sessions end at once.
fn invite_again(admin: Staff<Text>, request: Request, id: Str) -> Response {
  code = auth.new_token()
  database.write(request, admin, (state, tx) => {
    account = error.found(tx.members.get(id))
    permission = access.permission_over(admin, tx, id)
    members.set_password(edit tx, id, members.no_password(), permission, database)

    // That call refuses a caller who may not change them, so it comes first. Failing undoes it.
    if account.disabled {
      fail error.conflict("They've been dismissed. Reinstate them first.", code: "dismissed")
    }

    _ = password_reset.invite_by_hand(edit tx, account.name, code, permission, database)
    state.edit_employee(id, employee => {
      employee.invited_by = tx.user_id
      employee.was_invited_again = true
    })

    Created(view(state, account, tx.role)).respond().with_token("code", code)
  })
}

data NewRole is Json { role: Role }

fn set_role(admin: Staff<Text>, request: Request, id: Str, new: NewRole) -> Response {
  database.write(request, admin, (_, tx) => {
    permission = access.permission_over(admin, tx, id)
    members.set_role(edit tx, id, new.role.rank, permission, database)
    http.empty(204)
  })
}

// Their record stays, since they may still be inside or have guests.
fn dismiss(admin: Staff<Text>, request: Request, id: Str) -> Response {
  database.write(request, admin, (state, tx) => {
    tx.allow_when_full()
    permission = access.permission_over(admin, tx, id)
    members.disable(edit tx, id, permission, database)
    state.edit_employee(id, employee => employee.is_dismissed = true)
    http.empty(204)
  })
}

fn reinstate(admin: Staff<Text>, request: Request, id: Str) -> Response {
  database.write(request, admin, (state, tx) => {
    permission = access.permission_over(admin, tx, id)
    members.enable(edit tx, id, permission, database)
    state.edit_employee(id, employee => employee.is_dismissed = false)
    http.empty(204)
  })
}
