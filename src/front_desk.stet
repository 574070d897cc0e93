// The routes with which reception looks after anyone, whether an employee or a guest.
import error
import json { Json }
import server/http { Request, Response }
import server/verbs { Verbs }
import ./access { Reception }
import ./exits { Exits }
import ./people { Badge }
import ./state { database, State }

pub fn add_routes(edit router: http.Router<Text>) {
  router.write("PUT /people/:id/badge", give_badge)
  router.write("DELETE /people/:id/badge", take_badge)
  router.write("POST /people/:id/sign-out", sign_out)
}

data NewBadge is Json { badge: Badge }

// Someone who loses a badge keeps their record, so they aren't on the roll call twice.
fn give_badge(desk: Reception, request: Request, id: Str, new: NewBadge) -> Response {
  database.write(request, desk.caller, (state, _) => {
    state.give_badge(id, new.badge)
    http.empty(204)
  })
}

fn take_badge(desk: Reception, request: Request, id: Str) -> Response {
  database.write(request, desk.caller, (state, tx) => {
    tx.allow_when_full()
    state.take_badge(id)
    http.empty(204)
  })
}

// For someone who left without badging, as in an evacuation. There's no way to sign someone in,
// since that would let the desk make a host count as present.
fn sign_out(desk: Reception, request: Request, id: Str) -> Response {
  claim before State.record_outside(_, who) { who == id }

  exits_so_far = Exits.count()
  database.write(request, desk.caller, (state, tx) => {
    tx.allow_when_full()
    _ = error.found(state.people.get(id))

    // It drops their earlier exits, and a later one stands even if it was saved first.
    if state.last_settled(id) <= exits_so_far { state.record_outside(id) }
    state.settle_exits(id, exits_so_far)
    http.empty(204)
  })
}
