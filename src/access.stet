// Who may do what. Handlers don't test the caller's role or identity themselves.
import error
import json { Json }
import settings
import server/http { Staff }
import server/members
import server/saved_state { Tx }
import server/verbs
import ./fire_log { Report }
import ./people { Pass, Person }
import ./state { State }

// Each role may do all that those of a lower rank may. An owner outranks the administrators, so
// that somebody can dismiss them.
pub table Role | rank: Int {
  host         | 0
  reception    | 1
  admin        | 2
  owner        | 3
}

pub Role is Json

pub fn role_of(rank: Int) -> Role {
  Role.all.first_where(role => role.rank == rank) else panic("accounts only get a Role's rank")
}

// A handler's first parameter, for a route that's for reception and the roles over it.
pub type Reception = verbs.HasRole<Text, 1>

// The same callers as `http.Staff`, for a library call that needs an `http.SignedIn`.
pub type Admin = verbs.HasRole<Text, 2>

pub fn works_the_desk(rank: Int) -> Bool { rank >= Role.reception.rank }

// A badge's code opens doors, so only reception is shown it.
pub fn visible_badge(person: Person, rank: Int) -> Text? {
  if works_the_desk(rank) { person.badge } else { none }
}

// Reception sees every pass, and a host sees those of their own guests and of any who are offered
// to them. Any other gets 404.
pub fn pass_for(state: State, user_id: Str, rank: Int, id: Str) -> Pass {
  pass = error.found(state.pass(id))
  is_involved = pass.host == user_id or pass.offered_to == user_id
  if not (works_the_desk(rank) or is_involved) { fail error.not_found() }
  pass
}

// Reception may make an offer too, for when the host has gone home or been dismissed.
pub fn pass_to_offer(state: State, tx: Tx, id: Str) -> Pass {
  pass = pass_for(state, tx.user_id, tx.role, id)
  if not (works_the_desk(tx.role) or pass.host == tx.user_id) { fail error.forbidden() }
  pass
}

// The fire log is for reception.
pub fn closed_evacuation(state: State, rank: Int, id: Str) -> Report {
  if state.fire_log.has(id) and not works_the_desk(rank) { fail error.forbidden() }
  error.found(state.fire_log.get(id))
}

// The account that ADMIN_NAME named when the server started, if that was a current owner's. Nobody
// can change it, so it stays one for as long as the server runs.
pub data NamedOwner { id: Text? }

// The library lets staff change only the accounts of lower roles. The one exception is that the
// named owner may change another owner's.
pub fn permission_over(admin: Staff<Text>, tx: Tx, id: Str) -> members.Permission {
  // The harm: nobody else gets past the library's rule, and nobody gets past it to the named owner.
  claim before members.allowed_by_app() {
    any settings.Given<NamedOwner>.get returned named { named.id == tx.user_id and named.id != id }
  }

  if overrules(tx, tx.user_id, id) { members.allowed_by_app() } else { members.as_staff(admin) }
}

fn overrules(tx: Tx, user_id: Str, id: Str) -> Bool {
  settings.Given<NamedOwner>.get().id == user_id
    and id != user_id
    and tx.members.get(id)?.role == Role.owner.rank
}

// An invitation ends with its maker's right to make it. Otherwise an administrator could keep a
// code, and use it to get back in after being dismissed, or to take a role over their own.
pub fn check_invitation(state: State, tx: Tx) {
  stands = state.employee(tx.user_id) is some(employee)
    and employee.invited_by is some(id)
    and tx.members.get(id) is some(inviter)
    and not inviter.disabled
    and tx.members.get(tx.user_id) is some(invitee)
    and (may_invite(inviter.role, invitee.role, employee.was_invited_again)
      or overrules(tx, inviter.id, invitee.id))
  if not stands {
    fail error.forbidden("Ask for a new invitation.", code: "bad_code")
  }
}

// An administrator may add an equal, but may only change the account of someone below them.
fn may_invite(rank: Int, invitee_rank: Int, has_account: Bool) -> Bool {
  rank >= Role.admin.rank and if has_account { invitee_rank < rank } else { invitee_rank <= rank }
}
