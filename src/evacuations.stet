// The routes that run an evacuation.
import error
import server/http { Created, Reply, Request, Response, SignedIn }
import server/verbs { Verbs }
import ./fire_log { Report }
import ./muster { Start, Tick }
import ./state { database, State }

pub fn add_routes(edit router: http.Router<Text>) {
  // As with the roll call, a busy server still answers these, and in one piece.
  router.with(http.Options { slow: :finish, cpu: 5s }, group => {
    group.write("POST /evacuations", start)
    group.read("GET /evacuations/:id", show)
    group.write("PUT /evacuations/:id/safe/:person", tick_off)
    group.write("DELETE /evacuations/:id/safe/:person", undo_tick)
  })
}

fn start(caller: SignedIn<Text>, request: Request) -> Response {
  database.write(request, caller, (state, tx) => {
    if state.muster.open is not none {
      fail error.conflict("An evacuation is open already.", code: "already_open")
    }

    started = Start { id: tx.new_id(), at: tx.now, by: tx.user_id }
    state.muster.start(started, state.inside.all().keys())
    Created(fire_log.report(state, started)).respond()
  })
}

fn show(_: SignedIn<Text>, request: Request, id: Str) -> Report {
  database.read(request, state => fire_log.report(state, find_open(state, id)))
}

fn tick_off(caller: SignedIn<Text>, request: Request, id: Str, person: Str) -> Response {
  database.write(request, caller, (state, tx) => {
    _ = find_open(state, id)
    state.muster.tick_off(person, Tick { at: tx.now, by: tx.user_id })
    http.empty(204)
  })
}

fn undo_tick(caller: SignedIn<Text>, request: Request, id: Str, person: Str) -> Response {
  database.write(request, caller, (state, _) => {
    _ = find_open(state, id)
    state.muster.undo_tick(person)
    http.empty(204)
  })
}

fn find_open(state: State, id: Str) -> Start {
  if state.muster.open is some(open) and (id == "current" or id == open.id) { return open }
  fail error.not_found()
}
