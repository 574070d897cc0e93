// The routes that run an evacuation. They reach the State through `exits.read_list` and
// `exits.change_list`, so that the list allows for unsaved exits.
import error
import format { Flat }
import json { Json }
import server/http { Created, Reply, Request, Response, SignedIn }
import server/verbs { Verbs }
import ./access { Reception }
import ./exits
import ./fire_log { Line, Report, Summary }
import ./muster { Muster, Start, Tick }
import ./promises
import ./replays
import ./state { database, State }
import ./turns { Reading }

pub fn add_routes(edit router: http.Router<Text>) {
  // As with the roll call, a busy server still answers these, and in one piece.
  router.with(http.Options { slow: :finish, cpu: 5s }, group => {
    group.write("POST /evacuations", start)
    group.read("GET /evacuations", list)
    group.read("GET /evacuations/:id", show)
    group.write("PUT /evacuations/:id/safe/:person", tick_off)
    group.write("DELETE /evacuations/:id/safe/:person", undo_tick)
    group.write("POST /evacuations/:id/close", close)
  })
}

data ReportView is Json { summary: Flat<Summary>, people: List<Line> }

fn view(take report: Report) -> ReportView {
  ReportView { summary: Flat(report.summary), people: report.people }
}

fn start(caller: SignedIn<Text>, request: Request) -> Response {
  response = exits.change_list(request, caller, check_none_is_open, (state, tx, unsaved) => {
    // An exit from before the start only lists someone whom it still has inside.
    inside = state.inside.all().keys() + exits.still_inside(state, unsaved)
    started = Start { id: tx.new_id(), at: tx.now, by: tx.user_id }
    state.muster.start(started, inside)
    Created(view(fire_log.report(state, started))).respond()
  })

  replays.with_current_names<ReportView>(response, (state, report) => {
    for edit line in report.people { line.name = state.person(line.id).name }
  })
}

data SummaryList is Json { evacuations: List<Summary> }

// Newest first.
fn list(_: Reception, request: Request) -> SummaryList {
  exits.read_list(request, state => {
    var evacuations = List<Summary>()
    if state.muster.open is some(open) { evacuations.push(fire_log.report(state, open).summary) }

    // A walk's values would copy each one's lines.
    for id in state.fire_log.all().reversed().keys() {
      evacuations.push(state.fire_log.read(id, it => it.summary) else panic("it was just listed"))
    }

    SummaryList { evacuations }
  })
}

fn show(caller: SignedIn<Text>, request: Request, id: Str) -> ReportView {
  exits.read_list(request, state => view(report_for(state, caller.role, id)))
}

fn report_for(state: State, rank: Int, id: Str) -> Report {
  open = find_open(state, id) else return access.closed_evacuation(state, rank, id)
  fire_log.report(state, open)
}

fn tick_off(caller: SignedIn<Text>, request: Request, id: Str, person: Str) -> Response {
  claim before Muster.tick_off(_, who, _) { who == person }
  claim before turns.check_in_turn(since, _) { Reading.arrived_after returned since }

  arrived_after = Reading.arrived_after()
  exits.change_list(
    request,
    caller,
    state => {
      check_is_open(state, id)
      turns.check_in_turn(arrived_after, Clock.monotonic())
    },
    (state, tx, _) => {
      state.muster.tick_off(person, Tick { at: tx.now, by: tx.user_id })
      http.empty(204)
    },
  )
}

fn undo_tick(caller: SignedIn<Text>, request: Request, id: Str, person: Str) -> Response {
  exits.change_list(
    request,
    caller,
    state => check_is_open(state, id),
    (state, _, _) => {
      state.muster.undo_tick(person)
      http.empty(204)
    },
  )
}

data Closing is Json { force: Bool = false }

fn close(
  desk: Reception,
  request: Request,
  id: Str,
  body: http.Body,
  closing: http.Later<Closing>,
) -> Response {
  is_forced = not body.bytes.is_empty() and closing.read().force
  exits.change_list(
    request,
    desk.caller,
    state => check_is_open(state, id),
    (state, tx, unsaved) => {
      open = state.muster.open else panic("the check found it")
      exits.drop_those_of_the_safe(edit state, unsaved)
      http.json_of(200, view(finish(edit state, open, is_forced, tx.user_id, tx.now)))
    },
  )
}

fn finish(edit state: State, open: Start, is_forced: Bool, by: Str, now: Moment) -> Report {
  // It signs out just those who are safe, and unless it's forced, that has to be everyone.
  claim if succeeds {
    every id: Text {
      state.inside.row(id)
        == if promises.is_safe(old state, id) { none } else { (old state).inside.row(id) }
    }
  }

  claim if succeeds and not is_forced {
    every id: Text {
      if promises.is_listed(old state, id) { promises.is_safe(old state, id) }
    }
  }

  claim if fails {
    not is_forced and any id: Text {
      promises.is_listed(state, id) and not promises.is_safe(state, id)
    }
  }

  claim identical(state.people, (old state).people)
  claim if succeeds {
    state.muster.open is none and state.fire_log.row(open.id) == result
  }

  var report = fire_log.report(state, open)
  if report.summary.missing > 0 and not is_forced {
    fail error.conflict("Someone is still missing.", code: "still_missing")
  }

  report.summary.closed_at = now
  report.summary.closed_by = fire_log.colleague(state, by)
  state.fire_log.insert(open.id, report)
  for id in state.inside.all().keys() {
    if state.muster.is_safe(id) { state.record_outside(id) }
  }

  state.muster.close()
  report
}

fn find_open(state: State, id: Str) -> Start? {
  open = try state.muster.open
  if id == "current" or id == open.id { open } else { none }
}

fn check_none_is_open(state: State) {
  if state.muster.open is not none {
    fail error.conflict("An evacuation is open already.", code: "already_open")
  }
}

fn check_is_open(state: State, id: Str) {
  if state.fire_log.has(id) {
    fail error.conflict("That evacuation is closed.", code: "closed")
  }

  _ = error.found(find_open(state, id))
}
