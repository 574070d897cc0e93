// An evacuation's report. The fire log keeps each closed one as it stood, so these types are saved.
import json { Json }
import ./floor_plan { outside }
import ./muster { Start, Status }
import ./promises
import ./reports { Host }
import ./state { State }

pub data Colleague is Json { id: Text, name: Text }

pub data Summary is Json {
  id: Text,
  started_at: Moment,
  started_by: Colleague,
  missing: Int,
  safe: Int,
  closed_at: Moment? = none,
  closed_by: Colleague? = none,
}

pub type LineStatus = missing | safe
pub LineStatus is Json

// Only someone on the roll call has a `seen_at`, and only someone who is safe has a tick.
pub data Line is Json {
  id: Text,
  name: Text,
  area: Text,
  seen_at: Moment?,
  host: Host?,
  status: LineStatus,
  ticked_at: Moment?,
  ticked_by: Colleague?,
}

pub data Report { summary: Summary, people: List<Line> }

// The open evacuation as it stands.
pub fn report(state: State, start: Start) -> Report {
  claim result.people == lines(state)
  claim result.summary.safe == result.people.count(each => each.status is :safe)
  claim result.summary.missing + result.summary.safe == result.people.size

  people = lines(state)
  safe = people.count(each => each.status is :safe)
  summary = Summary {
    id: start.id,
    started_at: start.at,
    started_by: colleague(state, start.by),
    missing: people.size - safe,
    safe,
  }

  Report { summary, people }
}

pub fn colleague(state: State, id: Str) -> Colleague {
  Colleague { id, name: state.person(id).name }
}

// The list is in order of id, and the sort keeps that among namesakes.
fn lines(state: State) -> List<Line> {
  claim every id: Text {
    result.any(each => each.id == id) == promises.is_listed(state, id)
  }

  claim every i in 0..result.size {
    every j in 0..i { result[i].id != result[j].id }
  }

  claim every each in result {
    (each.status is :safe) == promises.is_safe(state, each.id)
      and each.area == promises.place_of(state, each.id)
  }

  var people = state.muster.list.all().to_list().map(((id, status)) => line(state, id, status))
  people.sort_by(each => (each.group(), each.area[..], each.name[..]))
  people
}

fn line(state: State, id: Str, status: Status) -> Line {
  (person, presence) = (state.person(id), state.inside.get(id))
  tick = if status is :safe(made) { some(made) } else { none }
  Line {
    id,
    name: person.name,
    area: presence?.area else outside,
    seen_at: presence?.seen_at,
    host: reports.host_of(state, person),
    status: if tick is none { :missing } else { :safe },
    ticked_at: tick?.at,
    ticked_by: tick.map(made => colleague(state, made.by)),
  }
}

// The missing who are inside come first, then the other missing, and then the safe.
fn Line.group(self) -> Int {
  if @status is :safe { 2 } else if @area == outside { 1 } else { 0 }
}
