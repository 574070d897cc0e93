// Who is inside. Any employee may ask, since any of them may be the one at the assembly point.
import format { Flat }
import json { Json }
import server/http { Request, SignedIn }
import server/verbs { Verbs }
import ./doors
import ./people { PassStatus }
import ./promises
import ./state { database, Presence, State }

pub fn add_routes(edit router: http.Router<Text>) {
  // A busy server still answers these, and in one piece: pages could miss or repeat someone.
  router.with(http.Options { slow: :finish, cpu: 5s }, group => {
    group.read("GET /roll-call", show_roll_call)
    group.read("GET /stranded", show_stranded)
  })
}

data Host is Json { id: Text, name: Text }

// Only a guest has a `host`.
data Occupant is Json { id: Text, name: Text, area: Text, seen_at: Moment, host: Host? }

fn occupant(state: State, id: Str, presence: Presence) -> Occupant {
  person = state.person(id)
  host = person.pass().map(pass => Host { id: pass.host, name: state.person(pass.host).name })
  Occupant { id, name: person.name, area: presence.area, seen_at: presence.seen_at, host }
}

// In order of area, and then of name.
fn roll_call(state: State) -> List<Occupant> {
  claim every id: Text {
    result.any(each => each.id == id) == (state.inside.row(id) is not none)
  }

  claim every i in 0..result.size {
    every j in 0..i { result[i].id != result[j].id }
  }

  claim every each in result { each.area == promises.place_of(state, each.id) }

  var occupants =
    state.inside.all().to_list().map(((id, presence)) => occupant(state, id, presence))
  occupants.sort_by(each => (each.area[..], each.name[..]))
  occupants
}

data RollCall is Json { count: Int, people: List<Occupant> }

fn show_roll_call(_: SignedIn<Text>, request: Request) -> RollCall {
  occupants = database.read(request, state => roll_call(state))
  RollCall { count: occupants.size, people: occupants }
}

data StrandedGuest is Json { guest: Flat<Occupant>, lacks_escort: Bool, pass: PassStatus }

// The guests whom someone has to fetch, in the roll call's order.
fn stranded(state: State, now: Moment) -> List<StrandedGuest> {
  claim every id: Text {
    result.any(each => each.guest.value.id == id)
      == (promises.is_left_alone(state, id) or promises.has_overstayed(state, id, now))
  }

  roll_call(state).filter_map(guest => {
    pass = try state.pass(guest.id)
    (lacks_escort, status) = (doors.lacks_escort(state, pass, guest.area), pass.status(now))
    if not lacks_escort and status is :valid { return none }
    StrandedGuest { guest: Flat(guest), lacks_escort, pass: status }
  })
}

data StrandedList is Json { count: Int, people: List<StrandedGuest> }

fn show_stranded(_: SignedIn<Text>, request: Request) -> StrandedList {
  now = Clock.now()
  guests = database.read(request, state => stranded(state, now))
  StrandedList { count: guests.size, people: guests }
}
