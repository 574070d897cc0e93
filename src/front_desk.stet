// The routes with which reception looks after anyone, whether an employee or a guest.
import error
import json { Json }
import server/http { Request, Response }
import server/verbs { Verbs }
import ./access { Reception }
import ./exits
import ./people { Badge }
import ./state { database, State }

pub fn add_routes(edit router: http.Router<Text>) {
  router.write("PUT /people/:id/badge", give_badge)
  router.write("DELETE /people/:id/badge", take_badge)
  router.write("POST /people/:id/sign-out", sign_out)
}

data NewBadge is Json { badge: Badge }

// Someone who loses a badge keeps their record, so they aren't on the roll call twice.
fn give_badge(desk: Reception, request: Request, id: Str, new: NewBadge) -> Response {
  database.write(request, desk.caller, (state, _) => {
    state.give_badge(id, new.badge)
    http.empty(204)
  })
}

fn take_badge(desk: Reception, request: Request, id: Str) -> Response {
  database.write(request, desk.caller, (state, tx) => {
    tx.allow_when_full()
    state.take_badge(id)
    http.empty(204)
  })
}

// For someone who left without badging, as in an evacuation. There's no way to sign someone in,
// since that would let the desk make a host count as present.
fn sign_out(desk: Reception, request: Request, id: Str) -> Response {
  claim before State.record_outside(_, who) { who == id }

  earlier_exits = exits.made_so_far()
  database.write(request, desk.caller, (state, tx) => {
    tx.allow_when_full()
    _ = error.found(state.people.get(id))
    exits.sign_out(edit state, id, earlier_exits)
    http.empty(204)
  })
}
