// The routes with which administrators give out the keys of door readers. A key is for one door.
import error
import json
import server/api_keys
import server/auth
import server/http { Request, Response, Staff }
import server/verbs { Verbs }
import ./access { Admin }
import ./state { database }

pub fn add_routes(edit router: http.Router<Text>) {
  router.write("POST /doors/:id/key", issue)
  router.write("DELETE /doors/:id/key", revoke)
}

// This ends the door's old key.
fn issue(admin: Admin, request: Request, id: Str) -> Response {
  token = auth.new_token()
  database.write(request, admin.caller, (state, tx) => {
    _ = error.found(state.plan.doors.get(id))
    api_keys.revoke_team_keys(edit tx, id)
    _ = api_keys.add(edit tx, admin.caller, id, token, rights: :team(id))
    http.json(201, json.object().put("door", id).finish()).with_token("key", token)
  })
}

fn revoke(admin: Staff<Text>, request: Request, id: Str) -> Response {
  database.write(request, admin, (state, tx) => {
    _ = error.found(state.plan.doors.get(id))
    api_keys.revoke_team_keys(edit tx, id)
    http.empty(204)
  })
}
