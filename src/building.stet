// The routes with which administrators describe the building.
import server/api_keys
import server/http { Request, Response, SignedIn, Staff }
import server/verbs { Verbs }
import ./floor_plan { Drawing }
import ./state { database }

pub fn add_routes(edit router: http.Router<Text>) {
  router.read("GET /plan", show_plan)

  // allow(mass-assignment): an administrator sets every field of an area and a door.
  router.with(
    http.Options { max_body: 1 << 20, cpu: 1s },
    group => group.write("PUT /plan", replace_plan),
  )
}

fn show_plan(_: SignedIn<Text>, request: Request) -> Drawing {
  database.read(request, state => state.plan.drawing())
}

fn replace_plan(admin: Staff<Text>, request: Request, drawing: Drawing) -> Response {
  database.write(request, admin, (state, tx) => {
    for id in state.plan.doors.all().keys() {
      if not drawing.doors.has(id) { api_keys.revoke_team_keys(edit tx, id) }
    }

    state.plan.replace(drawing)
    http.empty(204)
  })
}
