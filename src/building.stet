// The routes with which administrators describe the building.
import error
import json
import server/api_keys
import server/http { Request, Response, SignedIn, Staff }
import server/verbs { Verbs }
import ./floor_plan { Drawing }
import ./state { database }

// A plan is read with each door's `is_sideways`, which adds up to two thirds to what was sent. So
// this leaves room for any that was sent in 1 MiB.
const max_plan_bytes = 2 << 20

pub fn add_routes(edit router: http.Router<Text>) {
  router.read("GET /plan", show_plan)

  // allow(mass-assignment): an administrator sets every field of an area and a door.
  router.with(
    http.Options { max_body: max_plan_bytes, cpu: 1s },
    group => group.write("PUT /plan", replace_plan),
  )
}

fn show_plan(_: SignedIn<Text>, request: Request) -> Drawing {
  database.read(request, state => state.plan.drawing())
}

fn replace_plan(admin: Staff<Text>, request: Request, drawing: Drawing) -> Response {
  if json.encode(drawing).size > max_plan_bytes {
    fail error.new(413, "That plan would be too large to send back.", code: "too_large")
  }

  database.write(request, admin, (state, tx) => {
    for id in state.plan.doors.all().keys() {
      if not drawing.doors.has(id) { api_keys.revoke_team_keys(edit tx, id) }
    }

    state.plan.replace(drawing)
    http.empty(204)
  })
}
