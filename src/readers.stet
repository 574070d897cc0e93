// The route that door readers call, each with its door's key.
import error
import json { Json }
import tasks
import server/api_keys
import server/http { Request, Response, SignedIn }
import server/rules
import server/saved_state
import server/verbs { Verbs }
import ./doors { Direction, Verdict }
import ./exits { Exits }
import ./floor_plan { Door }
import ./state { database, State }

// How long someone who is leaving may have to wait for the disk.
const longest_wait_at_exit = 2s

// A badge shows where someone is, so its save goes on this long even if the reader stops waiting.
const longest_save = 60s

const longest_answer = 60s

pub fn add_routes(edit router: http.Router<Text>) {
  options = http.Options { caller_kinds: ["team_key"], slow: :finish }
  router.with(options, group => group.write_stream("POST /swipes", swipe))
}

data Swipe is Json { badge: Text, direction: Direction }
data Answer is Json { open: Bool, reason: Verdict, is_saved: Bool }

fn answer(verdict: Verdict, is_saved: Bool) -> Answer {
  Answer { open: verdict.opens, reason: verdict, is_saved }
}

// An entry that can't be saved is refused, or the roll call would miss someone. But nobody is kept
// in by a full, broken or slow disk, or by a panic while saving. A save can't be interrupted, so
// this is a stream, which can answer before its work is done.
fn swipe(reader: SignedIn<Text>, edit out: http.Stream, request: Request, sent: Swipe) {
  // What the reader sent is decided at its own door, and it's sent the reply to that.
  claim never uses doors.swipe except [record_entry, record_exit]
  claim before record_entry(_, _, door_id, swiped) {
    is_reader_of(reader, door_id) and swiped == sent
  }

  claim before record_exit(_, _, door_id, swiped) {
    is_reader_of(reader, door_id) and swiped == sent
  }

  claim before http.Stream.send(_, response) {
    (any record_entry returned reply { identical(response, reply) })
      or any record_exit returned reply { identical(response, reply) }
  }

  // The only other answer opens the door, and is only for the reader's own way out.
  claim never uses network.io except [open_unsaved, http.Stream.send]
  claim before open_unsaved(_) {
    any is_way_out(_, door_id, direction) returned true {
      is_reader_of(reader, door_id) and direction == sent.direction
    }
  }

  // The harm: someone who is leaving never gets an error, or no answer.
  claim is_way_out returned false
    or is_way_out failed
    or api_keys.team_of returned none
    or (succeeds and (http.Stream.send called or open_unsaved called))

  door_id = api_keys.team_of(database.members(), reader) else fail key_revoked()
  if not is_way_out(database.state(), door_id, sent.direction) {
    return out.send(record_entry(reader, request, door_id, sent))
  }

  response = tasks.cancel_when_with(
    edit out,
    () => tasks.isolated(() => record_exit(reader, request, door_id, sent)),
    lent => if tasks.sleep(longest_wait_at_exit) is :woke { open_unsaved(edit lent) },
  ) catch e {
    Log.line("the way out at {door_id} was opened, but that may not have been saved: {e}")
    return open_unsaved(edit out)
  }

  out.send(response)
}

fn is_way_out(state: State, door_id: Str, direction: Direction) -> Bool {
  claim if state.plan.doors.row(door_id) is some(door) {
    succeeds and result == (direction is :outward and not door.is_sideways)
  } else {
    fails
  }

  doors.crossing(door_of(state, door_id), direction).is_toward_exit
}

fn record_entry(reader: SignedIn<Text>, request: Request, door_id: Str, sent: Swipe) -> Response {
  claim before doors.swipe(state, id, door, direction, code, _) {
    id == door_id and is_as_sent(state, id, door, direction, code, sent) and has_caught_up()
  }

  claim if succeeds { is_a_changes_reply(result) }

  unsaved = exits.unsaved()
  tasks.uncanceled(longest_save, () => database.write(request, author(reader), (state, tx) => {
    claim doors.swipe.calls.size <= 1
    claim if succeeds { is_the_decision(result, tx.now) }

    exits.catch_up(edit state, unsaved)
    door = door_of(state, door_id)
    saved_reply(doors.swipe(edit state, door_id, door, sent.direction, sent.badge, tx.now))
  }))
}

// The exit is noted first, so that a later swipe counts it if this change isn't saved.
fn record_exit(reader: SignedIn<Text>, request: Request, door_id: Str, sent: Swipe) -> Response {
  claim before doors.swipe(state, id, door, direction, code, _) {
    id == door_id and is_as_sent(state, id, door, direction, code, sent) and has_caught_up()
  }

  claim if succeeds { is_a_changes_reply(result) }

  saved = database.state()
  noted = exits.note(saved, door_id, door_of(saved, door_id), sent.badge, Clock.now())
  unsaved = exits.unsaved()
  tasks.uncanceled(longest_save, () => database.write(request, author(reader), (state, tx) => {
    // Only an exit that's left to `catch_up` needs no decision.
    claim doors.swipe.calls.size <= 1
    claim if succeeds {
      is_the_decision(result, tx.now)
        or (exits.is_overtaken returned true and identical(result, http.json_of(200, Answer {
          open: true,
          reason: :way_out,
          is_saved: true,
        })))
    }

    tx.allow_when_full()
    is_overtaken = noted is some(exit) and exits.is_overtaken(state, exit, sent.badge)
    exits.catch_up(edit state, unsaved)
    door = door_of(state, door_id)
    if is_overtaken { return saved_reply(:way_out) }
    saved_reply(doors.swipe(edit state, door_id, door, sent.direction, sent.badge, tx.now))
  }))
}

// A repeated idempotency key would get the first answer again, though the host may have left or the
// pass ended since, and nothing would be recorded.
fn author(reader: SignedIn<Text>) -> rules.Actor<Text> {
  rules.caller(reader).ignore_idempotency_key()
}

// A refusal is a 200 too, since the badge is still recorded.
fn saved_reply(verdict: Verdict) -> Response { http.json_of(200, answer(verdict, is_saved: true)) }

// Sends the answer at once, unless it has been sent already. The reader's next badge shouldn't
// queue behind this one, so the connection isn't kept.
fn open_unsaved(edit out: http.Stream) {
  claim before http.Stream.start_sized(_, status, _, _) { status == 200 }
  claim before http.Stream.write(_, body) {
    body.is_empty() or body == json.encode(Answer { open: true, reason: :way_out, is_saved: false })
  }

  // It gives up only if an answer has begun already, or the connection refuses this one.
  claim (any http.Stream.status returned status { status != 0 })
    or http.Stream.start_sized returned false
    or any http.Stream.write(_, body) returned _ { not body.is_empty() }

  if out.status() != 0 { return }
  body = json.encode(answer(:way_out, is_saved: false))
  headers = [("content-type", "application/json"), ("connection", "close")]

  // The save may end meanwhile, which cancels this task.
  _ = tasks.uncanceled(longest_answer, () => {
    out.start_sized(200, headers, body.size) and out.write(body) and out.write("")
  })
}

// A door's key is revoked in the change that removes the door.
fn door_of(state: State, id: Str) -> Door { state.plan.doors.get(id) else fail key_revoked() }

fn key_revoked() -> error.Error { error.new(401, code: "key_revoked") }

// The rest are terms for the claims above.

// The library has said that this reader's key is for this door.
spec fn is_reader_of(reader: SignedIn<Text>, door_id: Str) -> Bool {
  any api_keys.team_of(_, caller) returned some(id) { identical(caller, reader) and id == door_id }
}

// The door is the one in the plan as it stands in that same change.
spec fn is_as_sent(
  state: State,
  id: Str,
  door: Door,
  direction: Direction,
  code: Str,
  sent: Swipe,
) -> Bool {
  state.plan.doors.row(id) == door and direction == sent.direction and code == sent.badge
}

// The exits that came before this swipe have been counted.
spec fn has_caught_up() -> Bool {
  any exits.catch_up(_, counted) returned _ {
    any Exits.all returned listed { identical(counted, listed[..]) }
  }
}

// A swipe was decided for this time, and the reply says just that.
spec fn is_the_decision(reply: Response, time: Moment) -> Bool {
  any doors.swipe(_, _, _, _, _, now) returned verdict {
    said = Answer { open: verdict.opens, reason: verdict, is_saved: true }
    now == time and identical(reply, http.json_of(200, said))
  }
}

spec fn is_a_changes_reply(response: Response) -> Bool {
  any saved_state.Database<State>.write returned reply { identical(response, reply) }
}
