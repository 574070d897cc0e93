// The routes with which a guest is handed to another host. It takes an offer and then the
// colleague's acceptance, so a guest is never between hosts, or left with one who doesn't know.
import error
import json { Json }
import server/http { Request, Response, SignedIn }
import server/verbs { Verbs }
import ./access
import ./doors
import ./people { Pass }
import ./promises
import ./state { database, State }

pub fn add_routes(edit router: http.Router<Text>) {
  router.write("PUT /passes/:id/handover", offer)
  router.write("DELETE /passes/:id/handover", call_off)
  router.write("POST /passes/:id/handover/accept", accept)
}

data Offer is Json { to: Text }

// This replaces any earlier offer. It works on an expired or canceled pass too, since someone has
// to walk that guest out.
fn offer(caller: SignedIn<Text>, request: Request, id: Str, new: Offer) -> Response {
  database.write(request, caller, (state, tx) => {
    pass = access.pass_to_offer(state, tx, id)
    state.check_not_checked_out(id)
    state.check_can_host(new.to)
    if new.to == pass.host {
      fail error.conflict("They're the host already.", code: "same_host")
    }

    state.edit_pass(id, edited => edited.offered_to = new.to)
    http.empty(204)
  })
}

// The host or reception withdraws the offer, or the colleague declines it.
fn call_off(caller: SignedIn<Text>, request: Request, id: Str) -> Response {
  database.write(request, caller, (state, tx) => {
    _ = access.pass_for(state, tx.user_id, tx.role, id)
    state.edit_pass(id, pass => pass.offered_to = none)
    http.empty(204)
  })
}

fn accept(caller: SignedIn<Text>, request: Request, id: Str) -> Response {
  database.write(request, caller, (state, tx) => {
    _ = access.pass_for(state, tx.user_id, tx.role, id)
    take_over(edit state, id, tx.user_id)
    http.empty(204)
  })
}

fn take_over(edit state: State, id: Str, colleague: Str) {
  // The harm: a handover never leaves the guest alone where they need an escort.
  claim if succeeds { not promises.is_left_alone(state, id) }
  claim if succeeds { promises.pass_of(state, id)?.host == colleague }

  pass = error.found(state.pass(id))
  if pass.offered_to != colleague {
    fail error.conflict("This guest isn't being offered to you.", code: "not_offered")
  }

  state.check_can_host(colleague)
  handed_over = Pass { ..pass, host: colleague, offered_to: none }
  if state.inside.get(id) is some(presence)
      and doors.lacks_escort(state, handed_over, presence.area) {
    fail error.conflict("You have to be with the guest to take over.", code: "not_with_guest")
  }

  state.put_pass(id, handed_over)
}
