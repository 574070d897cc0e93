// The routes with which reception looks after anyone, whether an employee or a guest.
import json { Json }
import server/http { Request, Response }
import server/verbs { Verbs }
import ./access { Reception }
import ./people { Badge }
import ./state { database }

pub fn add_routes(edit router: http.Router<Text>) {
  router.write("PUT /people/:id/badge", give_badge)
  router.write("DELETE /people/:id/badge", take_badge)
}

data NewBadge is Json { badge: Badge }

// Someone who loses a badge keeps their record, so they aren't on the roll call twice.
fn give_badge(desk: Reception, request: Request, id: Str, new: NewBadge) -> Response {
  database.write(request, desk.caller, (state, _) => {
    state.give_badge(id, new.badge)
    http.empty(204)
  })
}

fn take_badge(desk: Reception, request: Request, id: Str) -> Response {
  database.write(request, desk.caller, (state, tx) => {
    tx.allow_when_full()
    state.take_badge(id)
    http.empty(204)
  })
}
