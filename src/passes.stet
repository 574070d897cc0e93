// The routes with which reception issues and ends day passes.
import error
import json { Json }
import settings
import zone { Zone }
import server/http { Created, Reply, Request, Response, SignedIn }
import server/verbs { Verbs }
import ./access { Reception }
import ./people { Badge, Name, Pass, PassStatus, Person }
import ./promises
import ./replays
import ./state { database, State }

pub fn add_routes(edit router: http.Router<Text>) {
  router.write("POST /passes", issue)
  router.read("GET /passes", list)
  router.read("GET /passes/:id", show)
  router.write("POST /passes/:id/cancel", cancel)
  router.write("POST /passes/:id/check-out", check_out)
  router.write("POST /passes/:id/forget", forget)
}

pub data PassView is Json {
  id: Text,
  name: Text,
  badge: Text?,
  host: Text,
  offered_to: Text?,
  needs_escort: Bool,
  ends: Moment,
  status: PassStatus,
}

fn view(state: State, id: Str, rank: Int, now: Moment) -> PassView {
  guest = state.person(id)
  pass = guest.pass() else panic("the caller found this pass")
  PassView {
    id,
    name: guest.name,
    badge: access.visible_badge(guest, rank),
    host: pass.host,
    offered_to: pass.offered_to,
    needs_escort: pass.needs_escort,
    ends: pass.ends,
    status: pass.status(now),
  }
}

// Returns the start and the end of the office's day. It may have 23 or 25 hours.
fn day_around(now: Moment, office: Zone) -> (Moment, Moment) {
  today = office.to_local(now).date
  tomorrow = today.plus_days(1) else panic("the clock is before the year 10000")
  (office.start_of_day(today), office.start_of_day(tomorrow))
}

data NewPass is Json { name: Name, badge: Badge, host: Text, needs_escort: Bool }

fn issue(desk: Reception, request: Request, new: NewPass) -> Response {
  office = settings.Given<Zone>.get()
  response = database.write(request, desk.caller, (state, tx) => {
    state.check_can_host(new.host)
    (starts, ends) = day_around(tx.now, office)
    pass = Pass { host: new.host, needs_escort: new.needs_escort, starts, ends }
    id = tx.new_id()
    state.people.insert(id, Person { name: new.name, kind: :guest(pass) })
    state.give_badge(id, new.badge)
    Created(view(state, id, tx.role, tx.now)).respond()
  })

  replays.with_current_names<PassView>(
    response,
    (state, pass) => pass.name = state.person(pass.id).name,
  )
}

type PageSize = Int where 1 <= it <= 1000
data Wanted is http.Query { from: Text = "", limit: PageSize = 100 }
data PassList is Json { passes: List<PassView>, next: Text? }

// The guests who haven't been checked out, oldest first.
fn list(caller: SignedIn<Text>, request: Request, wanted: Wanted) -> PassList {
  now = Clock.now()
  database.read(request, state => {
    rows = if access.works_the_desk(caller.role) {
      state.people.all_with_key(it => it.is_open_visit, true)
    } else {
      state.people.all_with_key(it => it.open_visits_of, caller.id)
    }

    page = rows.page(wanted.from, wanted.limit, (id, _) => view(state, id, caller.role, now))
    PassList { passes: page.items, next: page.next }
  })
}

fn show(caller: SignedIn<Text>, request: Request, id: Str) -> PassView {
  now = Clock.now()
  database.read(request, state => view_for(state, caller.id, caller.role, id, now))
}

pub fn view_for(state: State, user_id: Str, rank: Int, id: Str, now: Moment) -> PassView {
  _ = access.pass_for(state, user_id, rank, id)
  view(state, id, rank, now)
}

// The guest keeps their badge, so the doors still follow them on their way out.
fn cancel(desk: Reception, request: Request, id: Str) -> Response {
  database.write(request, desk.caller, (state, tx) => {
    tx.allow_when_full()
    state.edit_pass(id, pass => pass.is_canceled = true)
    http.empty(204)
  })
}

// The guest hands in their badge at the desk and leaves. That can't be so if they're recorded in a
// restricted area, and choosing the wrong pass mustn't take someone who's there off the roll call.
fn check_out(desk: Reception, request: Request, id: Str) -> Response {
  // It takes only that guest off the roll call, and never from a restricted area.
  claim before State.record_outside(state, who) {
    who == id
      and promises.pass_of(state, id)?.is_checked_out == true
      and not promises.is_in_restricted_area(state, id)
  }

  database.write(request, desk.caller, (state, _) => {
    state.edit_pass(id, pass => {
      pass.is_checked_out = true
      pass.offered_to = none
    })

    if state.inside.get(id) is some(presence) and state.plan.area(presence.area).is_restricted {
      fail error.conflict("The guest is still in a restricted area.", code: "still_inside")
    }

    state.take_badge(id)
    state.record_outside(id)
    http.empty(204)
  })
}

fn forget(desk: Reception, request: Request, id: Str) -> Response {
  database.write(request, desk.caller, (state, _) => {
    state.forget_name(id)
    http.empty(204)
  })
}
