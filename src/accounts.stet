// Choosing a password, and logging in and out.
import json { Json }
import server/account { Password }
import server/http { Anyone, NoLimit, Request, Response, SignedIn }
import server/members
import server/password_reset
import server/verbs { Verbs }
import ./access
import ./state { database }

pub fn add_routes(edit router: http.Router<Text>) {
  router.write("POST /logout", log_out)

  // These hash a password, so they get a longer time limit.
  router.with(members.slow, group => {
    group.write("POST /login", log_in)
    group.write("POST /join", join)
    group.write("PUT /password", change_password)
  })
}

// server/members limits the rate of this itself.
fn log_in(_: Anyone<NoLimit>, request: Request) -> Response {
  members.log_in_by_name(request, database)
}

fn log_out(caller: SignedIn<Text>, request: Request) -> Response {
  members.log_out(request, caller, database)
}

data Joining is Json { code: Text, password: Password }

// Nobody can guess a code, and the library limits the passwords that are tried with one.
fn join(_: Anyone<NoLimit>, request: Request, form: Joining) -> Response {
  password_reset.finish(request, form.code, form.password, database, (draft, _) => {
    access.check_invitation(draft.state, draft.tx)
    http.empty(204)
  })
}

data NewPassword is Json { old_password: Password, password: Password }

// This ends the caller's sessions, and replies with the token of a new one.
fn change_password(caller: SignedIn<Text>, request: Request, form: NewPassword) -> Response {
  members.new_password(request, caller, form.old_password, form.password, database, (_, _) => {
    http.json(200, `{}`)
  })
}
