// The route that door readers call, and the keys with which they do. A key belongs to one door.
import error
import json { Json }
import tasks
import server/api_keys
import server/auth
import server/http { Request, Response, SignedIn, Staff }
import server/verbs { Verbs }
import ./access { Admin }
import ./doors { Direction, Verdict }
import ./floor_plan { Door }
import ./state { database, State }

// How long someone who is leaving may have to wait for the disk.
const longest_wait_at_exit = 2s

const longest_save = 60s

pub fn add_routes(edit router: http.Router<Text>) {
  router.write("POST /doors/:id/key", issue_key)
  router.write("DELETE /doors/:id/key", revoke_key)

  options = http.Options { caller_kinds: ["team_key"], slow: :finish }
  router.with(options, group => group.write_stream("POST /swipes", swipe))
}

// This ends the door's old key.
fn issue_key(admin: Admin, request: Request, id: Str) -> Response {
  token = auth.new_token()
  database.write(request, admin.caller, (state, tx) => {
    _ = error.found(state.plan.doors.get(id))
    api_keys.revoke_team_keys(edit tx, id)
    _ = api_keys.add(edit tx, admin.caller, id, token, rights: :team(id))
    http.json(201, json.object().put("door", id).finish()).with_token("key", token)
  })
}

fn revoke_key(admin: Staff<Text>, request: Request, id: Str) -> Response {
  database.write(request, admin, (state, tx) => {
    _ = error.found(state.plan.doors.get(id))
    api_keys.revoke_team_keys(edit tx, id)
    http.empty(204)
  })
}

data Swipe is Json { badge: Text, direction: Direction }
data Answer is Json { open: Bool, reason: Verdict, is_saved: Bool }

// A refusal is a 200 too, since the badge is still recorded.
fn answer(verdict: Verdict, is_saved: Bool) -> Answer {
  Answer { open: verdict.opens, reason: verdict, is_saved }
}

// An entry that can't be saved is refused, or the roll call would miss someone. But nobody is kept
// in by a full, broken or slow disk, or by a panic while saving. A save can't be interrupted, so
// this is a stream, which can answer before its work is done.
fn swipe(reader: SignedIn<Text>, edit out: http.Stream, request: Request, sent: Swipe) {
  door_id = api_keys.team_of(database.members(), reader) else fail key_revoked()
  if not doors.crossing(door_of(database.state(), door_id), sent.direction).is_toward_exit {
    return out.send(record(reader, request, door_id, sent, is_leaving: false))
  }

  response = tasks.cancel_when_with(
    edit out,
    () => tasks.isolated(() => record(reader, request, door_id, sent, is_leaving: true)),
    lent => if tasks.sleep(longest_wait_at_exit) is :woke { open_unsaved(edit lent) },
  ) catch e {
    Log.line("the way out at {door_id} was opened, but that may not have been saved: {e}")
    return open_unsaved(edit out)
  }

  out.send(response)
}

// Sends the answer at once, unless it has been sent already. The reader's next badge shouldn't
// queue behind this one, so the connection isn't kept.
fn open_unsaved(edit out: http.Stream) {
  if out.status() != 0 { return }
  body = json.encode(answer(:way_out, is_saved: false))
  headers = [("content-type", "application/json"), ("connection", "close")]
  _ = out.start_sized(200, headers, body.size) and out.write(body) and out.write("")
}

fn record(
  reader: SignedIn<Text>,
  request: Request,
  door_id: Str,
  sent: Swipe,
  is_leaving: Bool,
) -> Response {
  // A badge shows where someone is, so it's saved even if the reader has stopped waiting.
  tasks.uncanceled(longest_save, () => database.write(request, reader, (state, tx) => {
    if is_leaving { tx.allow_when_full() }
    verdict = doors.swipe(edit state, door_of(state, door_id), sent.direction, sent.badge, tx.now)
    http.json_of(200, answer(verdict, is_saved: true))
  }))
}

// A door's key is revoked in the change that removes the door.
fn door_of(state: State, id: Str) -> Door { state.plan.doors.get(id) else fail key_revoked() }

fn key_revoked() -> error.Error { error.new(401, code: "key_revoked") }
