// A check of the built server, for what a simulation can't show: real sockets, files and sizes.
// It starts in an empty folder, with the program's path in PROGRAM and its address in URL.
import exec
import json { Json }
import settings
import tasks
import unix
import web

data Session is Json { id: Text, token: Text }
data DoorKey is Json { key: Text }
data Answer is Json { open: Bool }
data Occupant is Json { id: Text, name: Text }
data Report is Json { people: List<Occupant> }
data Evacuation is Json { id: Text, missing: Int, safe: Int, people: List<Occupant> }

const guest_count = 10_000

// Starts the server, and waits until it says that it's ready.
fn start() -> exec.Child {
  program = settings.program("PROGRAM") else panic("PROGRAM isn't set")
  options = exec.Start {
    output: :pipe,
    settings: [
      exec.EnvVar { name: "TIME_ZONE", value: "UTC" },
      exec.EnvVar { name: "ADMIN_NAME", value: "olive" },
      exec.EnvVar { name: "ADMIN_PASSWORD", value: "a long password" },
    ],
    overrides: exec.any_environment(),
  }

  :started(server) = exec.start(program, options) else panic("the server didn't start")
  if Exec.stream(server, :output)?.next() is none { panic("the server didn't start") }
  server
}

// One line of rooms, which is the deepest plan there can be, and nearly fills a request once it's
// read and sent back.
fn largest_plan() -> Text {
  var areas = json.object(), doors = json.object()
  for number in 0..18_500 {
    outer = if number == 0 { "outside" } else { "{number - 1}" }
    areas =
      areas.object("{number}", json.object().put("name", "Meeting room").put("is_restricted", true))
    doors = doors.object("{number}", json.object().put("inner", "{number}").put("outer", outer))
  }

  json.object().object("areas", areas).object("doors", doors).finish()
}

// The guest is refused, since their host is outside, and so is stranded in front of the door.
fn strand_guest(desk: web.Client, reader: web.Client, host: Str, number: Int) {
  longest = "{number}".pad_start(200, '0')
  pass = json.object().put("name", longest).put("badge", longest).put("host", host)
  _ = desk.post("/passes", :json(pass.put("needs_escort", true).finish()))
  swipe = json.object().put("badge", longest).put("direction", "inward").finish()
  if reader.post_json<Answer>("/swipes", swipe).open { panic("a lone guest was let in") }
}

// Returns the body of the reply.
fn call_in_time(desk: web.Client, method: Str, path: Url, body: Str = "") -> List<u8> {
  began = Clock.monotonic()
  reply = desk.request(path, web.Request { method, body: :bytes("application/json", body) })
  if Clock.monotonic() - began >= 2s { panic("a call took 2 seconds or more") }
  reply.body
}

fn check_counts(reply: [u8], missing: Int) -> Evacuation {
  evacuation = json.decode<Evacuation>(reply)
  counts = (evacuation.missing, evacuation.safe, evacuation.people.size)
  if counts != (missing, guest_count - missing, guest_count) { panic("a count is wrong") }
  evacuation
}

// Everyone but one is ticked off. Returns the reply to the closing.
fn run_drill(desk: web.Client) -> List<u8> {
  people = check_counts(call_in_time(desk, "POST", "/evacuations"), missing: guest_count).people
  _ = tasks.map(
    people,
    max_tasks: 32,
    it => call_in_time(desk, "PUT", "/evacuations/current/safe/{it.id}"),
  )
  _ = call_in_time(desk, "DELETE", "/evacuations/current/safe/{people[0].id}")
  _ = check_counts(call_in_time(desk, "GET", "/evacuations/current"), missing: 1)
  _ = call_in_time(desk, "GET", "/evacuations")
  call_in_time(desk, "POST", "/evacuations/current/close", `{"force":true}`)
}

// Each of these guests has been signed out.
fn forget_guests(desk: web.Client, guests: [Occupant]) {
  _ = tasks.map(guests, max_tasks: 32, guest => {
    _ = call_in_time(desk, "POST", "/passes/{guest.id}/check-out")
    _ = call_in_time(desk, "POST", "/passes/{guest.id}/forget")
  })
}

fn main() {
  url = settings.url("URL") else panic("URL isn't set")
  var desk = web.Client { site: web.site(url) }, server = start()
  owner = desk.post_json<Session>("/login", `{"name":"olive","password":"a long password"}`)
  desk.auth = web.bearer_from_secret(copy owner.token, url)
  _ = call_in_time(desk, "PUT", "/plan", largest_plan())
  plan = call_in_time(desk, "GET", "/plan").into_text() else panic("the plan isn't text")
  if plan.size < 2_000_000 { panic("the plan isn't near the limit") }
  _ = call_in_time(desk, "PUT", "/plan", plan)

  key = desk.post_json<DoorKey>("/doors/1/key", `{}`).key
  reader = web.Client { site: web.site(url), auth: web.bearer_from_secret(copy key, url) }
  _ = tasks.map_index(
    guest_count,
    max_tasks: 32,
    number => strand_guest(desk, reader, owner.id, number),
  )

  // Everyone is really on the disk.
  _ = exec.stop(server, :kill, 0s)
  server = start()
  for report in [desk.get_json<Report>("/roll-call"), desk.get_json<Report>("/stranded")] {
    names = Set.of(report.people.map(person => person.name))
    if report.people.size != guest_count or names.size != guest_count {
      panic("a guest is missing, or is listed twice")
    }
  }

  closed = run_drill(desk)
  drill = check_counts(closed, missing: 1)
  forget_guests(desk, drill.people[1..])
  _ = exec.stop(server, :kill, 0s)
  server = start()
  if call_in_time(desk, "GET", "/evacuations/{drill.id}") != closed {
    panic("the fire log has changed")
  }

  if desk.get_json<Report>("/roll-call").people.size != 1 { panic("just one guest was missing") }

  for at, guest in drill.people {
    name = desk.get_json<Occupant>("/passes/{guest.id}").name
    if name != if at == 0 { guest.name } else { "Former guest" } {
      panic("a pass has the wrong name")
    }
  }

  // On Windows, :term is a kill.
  stopped = exec.stop(server, :term, 10s)
  if stopped is not :exited(0) and Process.system() is not :windows {
    panic("the server didn't stop cleanly")
  }
}
