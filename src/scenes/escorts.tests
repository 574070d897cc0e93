// When a guest may follow their host through a door.
import server/scenarios { day, power_loss, start, wait }
import /src/main { with_server }
import ./helpers/calls { sign_out }
import ./helpers/office { Office, open_office, open_two_door_office }

with scenarios

fn next_second() -> Moment { Moment.from_seconds(Clock.now().seconds() + 1) }

fn Office.enter_at(self, at: Moment, badge: Str, door: Str) -> Text {
  wait(at - Clock.now())
  @enter(badge, door)
}

test "a guest follows their host in, and leaves alone the next day" {
  with_server(() => {
    office = open_office()
    _ = office.issue("gus")
    expect office.enter("gus", "front") == "allowed"
    expect office.swipe("gus", "hall", "inward").body
      == `{"open":false,"reason":"no_escort","is_saved":true}`
    expect office.enter("ann", "hall") == "allowed"
    power_loss()
    start([])
    expect office.swipe("gus", "hall", "inward").body
      == `{"open":true,"reason":"allowed","is_saved":true}`

    expect office.olive.put("/plan", `{"areas":{},"doors":{}}`).status() == 409
    wait(day)
    expect office.leave("gus", "hall") == "way_out"
    expect office.enter("gus", "hall") == "pass_expired"
    expect office.leave("gus", "front") == "way_out"
  })
}

test "one swipe brings in all of a host's guests, and a long meeting strands nobody" {
  with_server(() => {
    office = open_two_door_office()
    _ = (office.issue("gus"), office.issue("hal"))
    began = next_second()
    expect office.enter_at(began, "ann", "north") == "allowed"
    expect office.enter_at(began + 5s, "gus", "north") == "allowed"
    expect office.enter_at(began + 120s, "hal", "north") == "allowed"
    wait(2h)
    expect office.stranded().is_empty()
    expect office.roll_call() == ["ann in lab", "gus in lab", "hal in lab"]
  })
}

test "a guest who comes over two minutes after their host waits for another swipe" {
  with_server(() => {
    office = open_two_door_office()
    _ = office.issue("gus")
    began = next_second()
    expect office.enter_at(began, "ann", "north") == "allowed"
    expect office.enter_at(began + each(120_001ms, 121s, 3m), "gus", "north") == "no_escort"
    expect office.roll_call() == ["ann in lab", "gus in lobby"]
    for badge in ["ann", "gus"] { expect office.enter(badge, "north") == "allowed" }
  })
}

test "a host who went home last week without badging lets nobody in" {
  with_server(() => {
    office = open_two_door_office()
    expect office.enter("ann", "north") == "allowed"
    wait(day * 7)
    _ = office.issue("gus")
    expect office.enter("gus", "north") == "no_escort"
  })
}

test "a host's swipe doesn't count once the clock is set back to over a minute before it" {
  (step, reason) = each((-50s, "allowed"), (-70s, "no_escort"), (-1h, "no_escort"))
  with_server(() => {
    office = open_two_door_office()
    _ = office.issue("gus")
    expect office.enter("ann", "north") == "allowed"
    scenarios.move_clock(step)
    expect office.enter("gus", "north") == reason
  })
}

test "a guest needs the door of their host's latest swipe, which outlasts a restart" {
  with_server(() => {
    office = open_two_door_office()
    _ = (office.issue("gus"), office.issue("hal"))
    began = next_second()
    expect office.enter_at(began, "ann", "north") == "allowed"
    expect office.enter_at(began + 1s, "gus", "south") == "no_escort"
    start([])
    expect office.enter_at(began + 60s, "gus", "north") == "allowed"
    expect office.enter_at(began + 61s, "ann", "south") == "allowed"
    expect office.enter_at(began + 70s, "hal", "north") == "no_escort"
  })
}

test "a host whom reception signs out is off the roll call, and is no escort" {
  with_server(() => {
    office = open_office()
    _ = office.issue("gus")
    expect office.enter("ann", "hall") == "allowed"
    expect sign_out(office.bo.client, office.ann.id).status() == 403
    office.sign_out(office.ann.id)
    expect office.enter("gus", "hall") == "no_escort"
    expect office.roll_call() == ["gus in lobby"]
  })
}
