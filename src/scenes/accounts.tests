// Logging in, invitations, roles, dismissals and the named owner.
import random
import tasks
import server/scenarios { Reply, TestClient, as_user, kill, start }
import /src/access { Role }
import /src/main { with_server }
import /src/staff_model { Login }
import ./helpers/calls {
  Colleague, dismiss, hire, id_of, invite, invite_again, join, log_in, reinstate, set_role,
}
import ./helpers/office { open_two_door_office }
import ./helpers/replies { expect_answer, lines_of }
import ./helpers/twins { one_of }

with scenarios

test "the owner is added once, and can log in and out" {
  with_server(() => {
    kill()
    start([])
    olive = log_in("olive")
    staff = olive.get("/staff")
    expect staff.int_at("staff.size") == 1 and staff.text_at("staff.0.role") == "owner"
    expect olive.post("/logout", "").status() == 204
    expect olive.get("/staff").status() == 401
  })
}

test "a password can be changed, or replaced by a new invitation" {
  with_server(() => {
    olive = log_in("olive")
    ann = hire(olive, "ann", "host")
    changed =
      ann.client.put("/password", `{"old_password":"ann password","password":"forgettable"}`)
    session = as_user("ann").with_login(changed)
    expect ann.client.get("/staff").status() == 401 and session.get("/staff").status() == 200
    invitation = invite_again(olive, ann.id)
    expect session.get("/staff").status() == 401
    expect join("ann", invitation).status() == 204
    expect log_in("ann").get("/staff").status() == 200
  })
}

test "an account keeps its latest 20 sessions" {
  (later_logins, status) = each((19, 200), (20, 401))
  with_server(() => {
    first = hire(log_in("olive"), "ann", "host").client
    for _ in 0..later_logins { expect log_in("ann").get("/roll-call").status() == 200 }
    expect first.get("/roll-call").status() == status
  })
}

test "only an administrator manages staff, and only those of a lower role" {
  with_server(() => {
    olive = log_in("olive")
    (ada, abe) = (hire(olive, "ada", "admin"), hire(olive, "abe", "admin"))
    rita = hire(ada.client, "rita", "reception")
    expect invite(rita.client, "ann", "host").status() == 403
    expect invite(ada.client, "oz", "owner").status() == 403
    expect dismiss(ada.client, abe.id).status() == 403
    expect invite_again(ada.client, abe.id).status() == 403
    expect dismiss(ada.client, "nobody").status() == 404
    expect set_role(olive, abe.id, "host").status() == 204
    expect invite(abe.client, "ann", "host").status() == 403
  })
}

test "a dismissal ends someone's sessions and the invitations that they made" {
  with_server(() => {
    olive = log_in("olive")
    ada = hire(olive, "ada", "admin")
    spare = invite(ada.client, "spare", "admin")
    expect dismiss(olive, ada.id).status() == 204
    expect ada.client.get("/staff").status() == 401
    expect olive.get("/staff").json_at("staff.1.is_dismissed") == "true"
    expect join("spare", spare).status() == 403
    expect reinstate(olive, ada.id).status() == 204
    expect log_in("ada").get("/staff").json_at("staff.1.is_dismissed") == "false"
  })
}

test "an invitation works once, and a login belongs to one employee" {
  with_server(() => {
    olive = log_in("olive")
    invitation = invite(olive, "ann", "host")
    expect invite(olive, "ann", "reception").status() == 409
    expect join("ann", invitation).status() == 204
    expect join("thief", invitation).status() == 403
    expect invite(olive, "Ann", "host").status() == 409
    expect log_in("ann").get("/staff").text_at("staff.1.role") == "host"
  })
}

test "an administrator's invitation doesn't open an account that now outranks them" {
  with_server(() => {
    olive = log_in("olive")
    invitation = invite(hire(olive, "ada", "admin").client, "oz", "host")
    expect set_role(olive, invitation.text_at("id"), "owner").status() == 204
    expect join("oz", invitation).status() == 403
  })
}

test "an administrator's new invitation doesn't open an account that's now their equal" {
  with_server(() => {
    olive = log_in("olive")
    (ada, rita) = (hire(olive, "ada", "admin"), hire(olive, "rita", "reception"))
    invitation = invite_again(ada.client, rita.id)
    expect set_role(olive, rita.id, "admin").status() == 204
    expect invite_again(ada.client, rita.id).status() == 403
    expect join("rita", invitation).status() == 403
  })
}

// The server's own answer to a second try says whether the maker could still make it.
test "whatever has become of either person, an invitation works just if it could be made now" {
  is_first = each(true, false)
  (role, makers_role) = (each(Role.all).name, each("reception", "admin", "owner", "dismissed"))
  with_server(() => {
    olive = log_in("olive")
    ada = hire(olive, "ada", "admin")
    var invitation = invite(ada.client, "ann", "host")
    ann = invitation.text_at("id")
    if not is_first { invitation = invite_again(ada.client, ann) }
    expect set_role(olive, ann, role).status() == 204
    changed = if makers_role == "dismissed" {
      dismiss(olive, ada.id)
    } else {
      set_role(olive, ada.id, makers_role)
    }

    expect changed.status() == 204
    joined = join("ann", invitation)
    again = if is_first { invite(ada.client, "bo", role) } else { invite_again(ada.client, ann) }

    expect joined.status() == if again.status() == 201 { 204 } else { 403 }
  })
}

test "a dismissed employee has to be reinstated before they're invited again" {
  with_server(() => {
    olive = log_in("olive")
    bo = hire(olive, "bo", "host").id
    expect dismiss(olive, bo).status() == 204
    refused = invite_again(olive, bo)
    expect refused.status() == 409 and refused.text_at("error") == "dismissed"
    expect refused.text_at("message") == "They've been dismissed. Reinstate them first."

    expect reinstate(olive, bo).status() == 204
    expect log_in("bo").get("/staff").status() == 200
    expect invite_again(olive, bo).status() == 201
  })
}

fn roles(client: TestClient) -> List<Text> { lines_of(client.get("/staff"), "staff", "$role") }

fn restart_naming(name: Str) {
  start(["ADMIN_NAME={name}", "ADMIN_PASSWORD={name} password"])
}

test "the named owner can let another owner in and dismiss them, and nobody can remove her" {
  with_server(() => {
    office = open_two_door_office()
    olive = office.olive
    (olives_id, ritas_id) = (id_of(olive, "olive"), id_of(olive, "rita"))
    expect office.give_badge(ritas_id, "rita").status() == 204
    invitation = invite_again(olive, ritas_id)
    expect set_role(olive, ritas_id, "owner").status() == 204
    expect join("rita", invitation).status() == 204

    rita = log_in("rita")
    for caller in [rita, olive] {
      expect dismiss(caller, olives_id).status() == 403
      expect set_role(caller, olives_id, "admin").status() == 403
      expect invite_again(caller, olives_id).status() == 403
    }

    expect dismiss(olive, ritas_id).status() == 204
    expect rita.get("/staff").status() == 401
    expect office.enter("rita", "north") == "dismissed"
    expect office.leave("rita", "front") == "way_out"
  })
}

test "a new name takes over from the named owner, whose invitations to owners then end" {
  with_server(() => {
    olive = log_in("olive")
    rita = hire(olive, "rita", "reception").id
    expect set_role(olive, rita, "owner").status() == 204
    kept = invite_again(olive, rita)
    expect kept.status() == 201

    restart_naming("nora")
    nora = log_in("nora")
    expect roles(nora) == ["owner", "owner", "owner"]
    refused = join("rita", kept)
    expect refused.status() == 403 and refused.text_at("error") == "bad_code"
    for id in [rita, id_of(nora, "nora")] { expect dismiss(olive, id).status() == 403 }
    expect dismiss(nora, id_of(nora, "olive")).status() == 204
    expect join("rita", invite_again(nora, rita)).status() == 204
  })
}

test "naming someone who isn't an owner promotes nobody, and leaves no named owner" {
  with_server(() => {
    olive = log_in("olive")
    (rita, ann) = (hire(olive, "rita", "reception").id, hire(olive, "ann", "host").client)
    expect set_role(olive, rita, "owner").status() == 204

    restart_naming("ann")
    expect roles(olive) == ["owner", "owner", "host"]
    for caller in [ann, olive] { expect dismiss(caller, rita).status() == 403 }

    restart_naming("olive")
    expect set_role(olive, rita, "host").status() == 204
  })
}

test "someone who is named and only then made an owner has no power until the next start" {
  with_server(() => {
    olive = log_in("olive")
    (olives_id, ann) = (id_of(olive, "olive"), hire(olive, "ann", "host"))
    restart_naming("ann")
    expect set_role(olive, ann.id, "owner").status() == 204
    expect dismiss(ann.client, olives_id).status() == 403
    start([])
    expect dismiss(ann.client, olives_id).status() == 204
  })
}

test "the name is matched as a login is, and may be of an owner who has yet to join" {
  with_server(() => {
    olive = log_in("olive")
    invitation = invite(olive, "nora", "owner")
    restart_naming("NORA")
    expect join("nora", invitation).status() == 204
    expect dismiss(log_in("nora"), id_of(olive, "olive")).status() == 204
  })
}

test "a server whose ADMIN_NAME is empty has no named owner" {
  with_server(() => {
    olive = log_in("olive")
    nora = hire(olive, "nora", "owner")
    restart_naming("")
    expect dismiss(olive, nora.id).status() == 403
  })
}

test "when two owners dismiss each other at once, just the named one succeeds" {
  with_server(() => {
    olive = log_in("olive")
    (olives_id, nora) = (id_of(olive, "olive"), hire(olive, "nora", "owner"))
    statuses = simulate(
      only: [],
      () => tasks.all(
        () => dismiss(olive, nora.id).status(),
        () => dismiss(nora.client, olives_id).status(),
      ),
    )

    expect statuses is (204, 401 | 403)
    expect olive.get("/staff").status() == 200 and nora.client.get("/staff").status() == 401
  })
}

// The server's accounts, beside those of staff_model.tests. The lists are in the order of Login.
data StaffTwins {
  model: staff_model.Model = staff_model.Model {},
  people: List<Colleague>,
  invitations: Map<Login, Reply> = Map(),
}

fn open_staff_twins() -> StaffTwins {
  olive = log_in("olive")
  StaffTwins {
    people: [
      Colleague { id: id_of(olive, "olive"), client: olive },
      hire(olive, "nora", "owner"),
      hire(olive, "rita", "admin"),
      hire(olive, "ann", "host"),
    ],
  }
}

type Action = dismiss | reinstate | set_role | invite_again | join

// Returns what both of them answered.
fn StaffTwins.act(
  edit self,
  action: Action,
  caller: Login,
  target: Login,
  role: staff_model.Role,
) -> Text {
  (client, id) = (@people[Int(caller)].client, @people[Int(target)].id)
  could_log_in = @model.account(target).can_log_in()
  (reply, expected) = match action {
    :dismiss => (dismiss(client, id), @model.dismiss(caller, target))
    :reinstate => (reinstate(client, id), @model.reinstate(caller, target))
    :set_role => (set_role(client, id, role.name), @model.set_role(caller, target, role))
    :invite_again => (invite_again(client, id), @model.invite_again(caller, target))
    :join =>
      (join(target.name, @invitations.get(target) else return "no code"), @model.join(target))
  }

  expect_answer(reply, expected)
  if reply.status() == 201 { @invitations[target] = reply }
  if @model.account(target).can_log_in() and not could_log_in {
    @people[Int(target)].client = log_in(target.name)
  }

  expected
}

fn StaffTwins.compare_accounts(self) {
  for viewer, person in @people {
    listed = person.client.get("/staff")
    expect listed.status() == if @model.accounts[viewer].can_log_in() { 200 } else { 401 }
    if listed.status() != 200 { continue }
    for at, account in @model.accounts {
      expect listed.text_at("staff.{at}.role") == account.role.name
      expect listed.json_at("staff.{at}.is_dismissed") == "{account.is_dismissed}"
    }
  }
}

test "whoever is named at each start, the accounts agree with a plain model of who may change whom" {
  set_time_limit(5m)
  var rng = random.new(each(1, 2)), answers_about_owners = Set<Text>()
  with_server(() => {
    var twins = open_staff_twins()
    for _ in 0..1500 {
      (anyone, target) = (one_of(edit rng, Login.all), one_of(edit rng, Login.all))
      if rng.chance(0.05) {
        restart_naming(anyone.name)
        twins.model.restart(anyone)
      } else {
        caller = if rng.chance(0.4) { twins.model.named else anyone } else { anyone }
        role = if rng.chance(0.4) {
          staff_model.Role.owner
        } else {
          one_of(edit rng, staff_model.Role.all)
        }

        action = one_of(edit rng, Action.all[..] + [Action.reinstate, :join])
        is_owner = twins.model.account(target).role is :owner
        answer = twins.act(action, caller, target, role)
        if is_owner { answers_about_owners.add("{action.name} {answer}") }
      }

      twins.compare_accounts()
    }

    for action in ["dismiss", "reinstate", "set_role", "invite_again"] {
      for answer in ["ok", "401", "403"] { expect answers_about_owners.has("{action} {answer}") }
    }

    for answer in ["join ok", "join bad_code", "invite_again dismissed"] {
      expect answers_about_owners.has(answer)
    }
  })
}
