// Who is inside. Any employee may ask, since any of them may be the one at the assembly point.
import format { Flat }
import json { Json }
import server/http { Request, SignedIn }
import server/verbs { Verbs }
import ./doors
import ./people { PassStatus, Person }
import ./promises
import ./state { database, Presence, State }

pub fn add_routes(edit router: http.Router<Text>) {
  // A busy server still answers these, and in one piece: pages could miss or repeat someone.
  router.with(http.Options { slow: :finish, cpu: 5s }, group => {
    group.read("GET /roll-call", show_roll_call)
    group.read("GET /stranded", show_stranded)
  })
}

pub data Host is Json { id: Text, name: Text }

// Only a guest has a `host`.
pub data Occupant is Json { id: Text, name: Text, area: Text, seen_at: Moment, host: Host? }

pub fn host_of(state: State, person: Person) -> Host? {
  person.pass().map(pass => Host { id: pass.host, name: state.person(pass.host).name })
}

fn occupant(state: State, id: Str, presence: Presence) -> Occupant {
  person = state.person(id)
  host = host_of(state, person)
  Occupant { id, name: person.name, area: presence.area, seen_at: presence.seen_at, host }
}

// Whether a line of a report says what's stored about that person.
spec fn is_accurate(state: State, line: Occupant) -> Bool {
  state.people.row(line.id) is some(person)
    and line.name == person.name
    and state.inside.row(line.id) is some(presence)
    and line.area == presence.area
    and line.seen_at == presence.seen_at
    and if promises.pass_of(state, line.id) is some(pass) {
      line.host is some(host)
        and host.id == pass.host
        and state.people.row(pass.host) is some(employee)
        and host.name == employee.name
    } else {
      line.host is none
    }
}

// In order of area, and then of name.
pub fn roll_call(state: State) -> List<Occupant> {
  claim every id: Text {
    result.any(each => each.id == id) == (state.inside.row(id) is not none)
  }

  claim every i in 0..result.size {
    every j in 0..i { result[i].id != result[j].id }
  }

  claim every each in result { is_accurate(state, each) }

  var occupants =
    state.inside.all().to_list().map(((id, presence)) => occupant(state, id, presence))
  occupants.sort_by(each => (each.area[..], each.name[..]))
  occupants
}

data RollCall is Json { count: Int, people: List<Occupant> }

fn show_roll_call(_: SignedIn<Text>, request: Request) -> RollCall {
  claim if succeeds {
    result.count == result.people.size
      and any roll_call(_) returned listed { listed == result.people }
  }

  occupants = database.read(request, state => roll_call(state))
  RollCall { count: occupants.size, people: occupants }
}

pub data StrandedGuest is Json { guest: Flat<Occupant>, lacks_escort: Bool, pass: PassStatus }

// The guests whom someone has to fetch, in the roll call's order.
fn stranded(state: State, now: Moment) -> List<StrandedGuest> {
  claim every id: Text {
    result.any(each => each.guest.value.id == id)
      == ((promises.is_left_alone(state, id) or promises.has_overstayed(state, id, now))
        and not promises.is_safe(state, id))
  }

  claim every i in 0..result.size {
    every j in 0..i { result[i].guest.value.id != result[j].guest.value.id }
  }

  claim every each in result {
    id = each.guest.value.id
    is_accurate(state, each.guest.value)
      and each.lacks_escort == promises.is_left_alone(state, id)
      and promises.pass_of(state, id) is some(pass)
      and promises.has_status(pass, now, each.pass)
  }

  roll_call(state).filter_map(guest => as_stranded(state, guest, now))
}

pub fn as_stranded(state: State, guest: Occupant, now: Moment) -> StrandedGuest? {
  pass = try state.pass(guest.id)
  if state.muster.is_safe(guest.id) { return none }
  (lacks_escort, status) = (doors.lacks_escort(state, pass, guest.area), pass.status(now))
  if not lacks_escort and status is :valid { return none }
  StrandedGuest { guest: Flat(guest), lacks_escort, pass: status }
}

data StrandedList is Json { count: Int, people: List<StrandedGuest> }

fn show_stranded(_: SignedIn<Text>, request: Request) -> StrandedList {
  claim if succeeds {
    result.count == result.people.size and any stranded(_, now) returned listed {
      listed == result.people and Clock.now returned now
    }
  }

  now = Clock.now()
  guests = database.read(request, state => stranded(state, now))
  StrandedList { count: guests.size, people: guests }
}
