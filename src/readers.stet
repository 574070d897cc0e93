// The route that door readers call, and the keys with which they do. A key belongs to one door.
import error
import json { Json }
import tasks
import server/api_keys
import server/auth
import server/http { Request, Response, SignedIn, Staff }
import server/rules
import server/saved_state
import server/verbs { Verbs }
import ./access { Admin }
import ./doors { Direction, Verdict }
import ./exits { Exits }
import ./floor_plan { Door }
import ./state { database, State }

// How long someone who is leaving may have to wait for the disk.
const longest_wait_at_exit = 2s

const longest_save = 60s
const longest_answer = 60s

pub fn add_routes(edit router: http.Router<Text>) {
  router.write("POST /doors/:id/key", issue_key)
  router.write("DELETE /doors/:id/key", revoke_key)

  options = http.Options { caller_kinds: ["team_key"], slow: :finish }
  router.with(options, group => group.write_stream("POST /swipes", swipe))
}

// This ends the door's old key.
fn issue_key(admin: Admin, request: Request, id: Str) -> Response {
  token = auth.new_token()
  database.write(request, admin.caller, (state, tx) => {
    _ = error.found(state.plan.doors.get(id))
    api_keys.revoke_team_keys(edit tx, id)
    _ = api_keys.add(edit tx, admin.caller, id, token, rights: :team(id))
    http.json(201, json.object().put("door", id).finish()).with_token("key", token)
  })
}

fn revoke_key(admin: Staff<Text>, request: Request, id: Str) -> Response {
  database.write(request, admin, (state, tx) => {
    _ = error.found(state.plan.doors.get(id))
    api_keys.revoke_team_keys(edit tx, id)
    http.empty(204)
  })
}

data Swipe is Json { badge: Text, direction: Direction }
data Answer is Json { open: Bool, reason: Verdict, is_saved: Bool }

// A refusal is a 200 too, since the badge is still recorded.
fn answer(verdict: Verdict, is_saved: Bool) -> Answer {
  Answer { open: verdict.opens, reason: verdict, is_saved }
}

// For claims: the library has said that this reader's key is for this door.
spec fn is_reader_of(reader: SignedIn<Text>, door_id: Str) -> Bool {
  any api_keys.team_of(_, caller) returned some(id) { identical(caller, reader) and id == door_id }
}

// An entry that can't be saved is refused, or the roll call would miss someone. But nobody is kept
// in by a full, broken or slow disk, or by a panic while saving. A save can't be interrupted, so
// this is a stream, which can answer before its work is done.
fn swipe(reader: SignedIn<Text>, edit out: http.Stream, request: Request, sent: Swipe) {
  // What the reader sent is decided at its own door, and it's sent the reply to that.
  claim never uses doors.swipe except [record]
  claim before record(_, _, door_id, swiped, _) { is_reader_of(reader, door_id) and swiped == sent }
  claim before http.Stream.send(_, response) {
    any record returned reply { identical(response, reply) }
  }

  // The only other answer opens the door, and is only for the reader's own way out.
  claim never uses network.io except [open_unsaved, http.Stream.send]
  claim before open_unsaved(_) {
    any is_way_out(_, door_id, direction) returned true {
      is_reader_of(reader, door_id) and direction == sent.direction
    }
  }

  // The harm: someone who is leaving never gets an error, or no answer.
  claim is_way_out returned false
    or is_way_out failed
    or api_keys.team_of returned none
    or (succeeds and (http.Stream.send called or open_unsaved called))

  door_id = api_keys.team_of(database.members(), reader) else fail key_revoked()
  if not is_way_out(database.state(), door_id, sent.direction) {
    return out.send(record(reader, request, door_id, sent, is_leaving: false))
  }

  response = tasks.cancel_when_with(
    edit out,
    () => tasks.isolated(() => record(reader, request, door_id, sent, is_leaving: true)),
    lent => if tasks.sleep(longest_wait_at_exit) is :woke { open_unsaved(edit lent) },
  ) catch e {
    Log.line("the way out at {door_id} was opened, but that may not have been saved: {e}")
    return open_unsaved(edit out)
  }

  out.send(response)
}

fn is_way_out(state: State, door_id: Str, direction: Direction) -> Bool {
  claim if state.plan.doors.row(door_id) is some(door) {
    succeeds and result == (direction is :outward and not door.is_sideways)
  } else {
    fails
  }

  doors.crossing(door_of(state, door_id), direction).is_toward_exit
}

// Sends the answer at once, unless it has been sent already. The reader's next badge shouldn't
// queue behind this one, so the connection isn't kept.
fn open_unsaved(edit out: http.Stream) {
  claim before http.Stream.start_sized(_, status, _, _) { status == 200 }
  claim before http.Stream.write(_, body) {
    body.is_empty() or body == json.encode(Answer { open: true, reason: :way_out, is_saved: false })
  }

  // It gives up only if an answer has begun already, or the connection refuses this one.
  claim (any http.Stream.status returned status { status != 0 })
    or http.Stream.start_sized returned false
    or any http.Stream.write(_, body) returned _ { not body.is_empty() }

  if out.status() != 0 { return }
  body = json.encode(answer(:way_out, is_saved: false))
  headers = [("content-type", "application/json"), ("connection", "close")]

  // The save may end meanwhile, which cancels this task.
  _ = tasks.uncanceled(longest_answer, () => {
    out.start_sized(200, headers, body.size) and out.write(body) and out.write("")
  })
}

fn record(
  reader: SignedIn<Text>,
  request: Request,
  door_id: Str,
  sent: Swipe,
  is_leaving: Bool,
) -> Response {
  // The door is the one in the plan as it stands in that same change.
  claim before doors.swipe(state, id, door, direction, code, _) {
    id == door_id
      and state.plan.doors.row(door_id) == door
      and direction == sent.direction
      and code == sent.badge
  }

  // Nothing is decided until the exits that came before it have been counted.
  claim before doors.swipe(_, _, _, _, _, _) {
    any exits.catch_up(_, counted) returned _ {
      any Exits.all returned listed { identical(counted, listed[..]) }
    }
  }

  claim if succeeds {
    any saved_state.Database<State>.write returned reply { identical(result, reply) }
  }

  saved = database.state()
  noted = if is_leaving {
    exits.note(saved, door_id, door_of(saved, door_id), sent.badge, Clock.now())
  } else {
    none
  }

  unsaved_exits = exits.unsaved()

  // A repeated idempotency key would get the first answer again, though the host may have left or
  // the pass ended since, and nothing would be recorded.
  by = rules.caller(reader).ignore_idempotency_key()

  // A badge shows where someone is, so it's saved even if the reader has stopped waiting.
  tasks.uncanceled(longest_save, () => database.write(request, by, (state, tx) => {
    // The change makes one decision, for its own time, and its reply says just that. Only an exit
    // that's left to `catch_up` needs none.
    claim doors.swipe.calls.size <= 1
    claim if succeeds {
      (any doors.swipe(_, _, _, _, _, now) returned verdict {
        said = Answer { open: verdict.opens, reason: verdict, is_saved: true }
        now == tx.now and identical(result, http.json_of(200, said))
      })
        or (is_leaving
          and exits.is_overtaken returned true
          and identical(result, http.json_of(200, Answer {
            open: true,
            reason: :way_out,
            is_saved: true,
          })))
    }

    if is_leaving { tx.allow_when_full() }
    is_overtaken =
      is_leaving and noted is some(exit) and exits.is_overtaken(state, exit, sent.badge)
    exits.catch_up(edit state, unsaved_exits)
    door = door_of(state, door_id)
    verdict = if is_overtaken {
      :way_out
    } else {
      doors.swipe(edit state, door_id, door, sent.direction, sent.badge, tx.now)
    }

    http.json_of(200, answer(verdict, is_saved: true))
  }))
}

// A door's key is revoked in the change that removes the door.
fn door_of(state: State, id: Str) -> Door { state.plan.doors.get(id) else fail key_revoked() }

fn key_revoked() -> error.Error { error.new(401, code: "key_revoked") }
