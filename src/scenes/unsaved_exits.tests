// Exits that are made while the disk can't save them, and how they count afterward.
import random
import tasks
import server/scenarios { kill, set_disk_fault, start, wait }
import /src/main { with_server }
import /src/office_model { Badge, Door, Guest, Host, Who }
import ./helpers/calls { check_out, close, current, force, start_evacuation, take_badge, tick }
import ./helpers/drill { set_up_drill, start_drill }
import ./helpers/office { Office, open_office, open_two_door_office, stall_disk }
import ./helpers/replies { counts_of, expect_answer, statuses_of }
import ./helpers/twins { Twins, likely_steps, one_of, open_twins }

with scenarios

test "a host who badged out while the disk was failing is no escort afterward" {
  with_server(() => {
    office = open_office()
    _ = office.issue("gus")
    expect office.enter("ann", "hall") == "allowed"
    set_disk_fault(each(scenarios.DiskFault.error, :full))
    for door in ["hall", "front"] { expect office.leave("ann", door) == "way_out" }
    set_disk_fault(:ok)
    wait(1m)
    expect office.enter("gus", "hall") == "no_escort"
    expect office.roll_call() == ["gus in lobby"]
  })
}

test "a host's unsaved exit ends their swipe, even if their badge is then taken" {
  with_server(() => {
    office = open_office()
    _ = office.issue("gus")
    expect office.enter("ann", "hall") == "allowed"
    set_disk_fault(:error)
    for door in ["hall", "front"] { expect office.leave("ann", door) == "way_out" }
    set_disk_fault(:ok)
    wait(1m)
    expect take_badge(office.rita, office.ann.id).status() == 204
    expect office.enter("gus", "hall") == "no_escort"
  })
}

test "when swipes race to save an unsaved exit, it doesn't undo a later entry" {
  with_server(() => {
    office = open_office()
    expect office.enter("ann", "front") == "allowed"
    set_disk_fault(each(scenarios.DiskFault.error, :slow(5s)))
    expect office.swipe("ann", "front", "outward").json_at("is_saved") == "false"
    set_disk_fault(:ok)
    expect scenarios.becomes_true(1m, () => office.give_badge(office.bo.id, "bo").status() == 204)
    reasons =
      simulate(only: [], () => tasks.map(["ann", "bo"], badge => office.enter(badge, "hall")))
    expect reasons == ["allowed", "allowed"]
    expect office.roll_call() == ["ann in hall", "bo in hall"]
  })
}

test "an unsaved exit counts though an earlier one to outside was saved after it" {
  with_server(() => {
    office = open_two_door_office()
    expect office.enter("ann", "front") == "allowed"
    set_disk_fault(:slow(10s))
    expect office.swipe("ann", "front", "outward").json_at("is_saved") == "false"
    wait(3s)
    set_disk_fault(:full)
    expect office.swipe("ann", "north", "outward").json_at("is_saved") == "false"
    wait(10s)
    set_disk_fault(:ok)
    office.save_exits()
    expect office.roll_call() == ["ann in lobby"]
    expect statuses_of(start_evacuation(office.rita)) == ["ann missing in lobby"]
    expect close(office.rita).text_at("error") == "still_missing"
  })
}

// As with `save_exits`, but by a way out.
fn Office.catch_up(self) {
  expect @swipe("stranger", "front", "outward").body
    == `{"open":true,"reason":"way_out","is_saved":true}`
}

test "removing the area that an unsaved exit led to drops it" {
  with_server(() => {
    office = open_two_door_office()
    expect office.enter("ann", "front") == "allowed"
    office.leave_unsaved("ann", ["store-door"], :full)
    lobby_alone = `
      {
        "areas": {"lobby": {"name": "Lobby", "is_restricted": false}},
        "doors": {"front": {"inner": "lobby", "outer": "outside"}}
      }
      `
    expect office.olive.put("/plan", lobby_alone).status() == 204
    office.catch_up()
    expect office.roll_call() == ["ann in lobby"]
  })
}

test "a restart loses an unsaved exit, and hides a stranded guest until their host is signed out" {
  with_server(() => {
    office = open_two_door_office()
    _ = office.issue("gus")
    for badge in ["ann", "gus"] { expect office.enter(badge, "north") == "allowed" }
    office.leave_unsaved("ann", ["north"], :full)
    kill()
    start([])
    office.catch_up()
    expect office.roll_call() == ["ann in lab", "gus in lab"] and office.stranded().is_empty()
    office.sign_out(office.ann.id)
    expect office.roll_call() == ["gus in lab"] and office.stranded() == ["gus in lab"]
  })
}

test "a sign-out drops the unsaved exit of someone who wasn't on the roll call" {
  with_server(() => {
    office = open_two_door_office()
    _ = office.issue("gus")
    office.leave_unsaved("ann", ["store-door"])
    office.sign_out(office.ann.id)
    if each("swipe", "evacuation") == "swipe" {
      expect office.leave("gus", "store-door") == "way_out"
      expect office.roll_call() == ["gus in lab"] and office.stranded() == ["gus in lab"]
    } else {
      expect counts_of(start_evacuation(office.rita)) == (0, 0)
      expect close(office.rita).status() == 200
    }
  })
}

test "a sign-out doesn't drop a later unsaved exit, even after a restart" {
  with_server(() => {
    office = open_two_door_office()
    expect office.enter("ann", "front") == "allowed"
    if each(true, false) { office.leave_unsaved("ann", ["store-door"]) }
    office.sign_out(office.ann.id)
    if each(true, false) { start([]) }
    office.leave_unsaved("ann", ["north"])
    office.save_exits()
    expect office.roll_call() == ["ann in lobby"]
  })
}

test "a check-out drops an unsaved exit" {
  with_server(() => {
    office = open_two_door_office()
    gus = office.issue("gus")
    office.leave_unsaved("gus", ["north"])
    office.check_out(gus)
    office.save_exits()
    expect office.roll_call().is_empty()
  })
}

fn Office.hand_badge_to_bo(self) {
  expect take_badge(@rita, @ann.id).status() == 204
  expect @give_badge(@bo.id, "ann").status() == 204
}

test "an unsaved exit counts for whoever held the badge, though it has since changed hands" {
  has_left = each(false, true)
  with_server(() => {
    office = open_two_door_office()
    _ = office.issue("gus")
    for badge in ["ann", "gus"] { expect office.enter(badge, "north") == "allowed" }
    office.leave_unsaved("ann", ["north", "front"].first_items(if has_left { 2 } else { 1 }))
    office.hand_badge_to_bo()
    office.save_exits()
    expect office.roll_call()
      == if has_left { ["gus in lab"] } else { ["gus in lab", "ann in lobby"] }
    expect office.stranded() == ["gus in lab"]
  })
}

test "an exit on a full disk, by a badge that nobody held, doesn't count for its next holder" {
  with_server(() => {
    office = open_two_door_office()
    set_disk_fault(:full, optional: true)  // There's nothing to save.
    expect office.leave("spare", "north") == "way_out"
    set_disk_fault(:ok)
    expect office.give_badge(office.bo.id, "spare").status() == 204
    office.catch_up()
    expect office.roll_call().is_empty()
  })
}

test "an exit moves only the badge's holder, though its next holder is waiting to be saved" {
  with_server(() => {
    office = open_two_door_office()
    expect office.enter("ann", "north") == "allowed"
    _ = tasks.all(
      () => stall_disk(10s),
      () => take_badge(office.rita, office.ann.id),
      () => {
        wait(1s)
        expect office.give_badge(office.bo.id, "ann").status() == 204
      },
      () => {
        wait(5s)
        expect office.leave("ann", "north") == "way_out"
      },
    )

    office.save_exits()
    expect office.roll_call() == ["ann in lobby"]
  })
}

test "an unsaved exit to an area ends an earlier tick at once, whatever follows it" {
  with_server(() => {
    drill = start_drill()
    (office, ann) = (drill.office, drill.office.ann.id)
    drill.tick_off(drill.all_three())
    office.leave_unsaved("ann", ["north"])
    office.leave_unsaved("bo", ["front"])
    sequel = each("nothing", "leaves", "is signed out")
    if sequel == "leaves" { office.leave_unsaved("ann", ["front"]) }
    if sequel == "is signed out" { office.sign_out(ann) }

    expect counts_of(drill.read()) == (1, 2)
    expect office.rita.get("/evacuations").int_at("evacuations.0.missing") == 1
    expect close(office.rita).text_at("error") == "still_missing"
    office.save_exits()
    expect drill.lines() == [
      if sequel == "nothing" { "ann missing in lobby" } else { "ann missing in outside" },
      "gus safe in lab",
      "bo safe in outside",
    ]
  })
}

test "an unsaved exit doesn't end a later tick, even a second one" {
  with_server(() => {
    drill = start_drill()
    (office, ann) = (drill.office, drill.office.ann.id)
    if each(true, false) { drill.tick_off([ann]) }
    office.leave_unsaved("ann", ["north"])
    roll_call = office.roll_call()
    expect tick(office.rita, ann).status() == 204
    expect office.roll_call() == roll_call
    office.save_exits()
    expect drill.lines()[2] == "ann safe in lobby"
    expect drill.read().text_at("people.2.ticked_by.name") == "rita"
  })
}

test "an exit that's waiting for a slow disk doesn't end a later tick" {
  with_server(() => {
    drill = start_drill()
    (office, cy) = (drill.office, drill.cy.client)
    set_disk_fault(:slow(4s))
    statuses = simulate(
      only: [],
      () => tasks.all(
        () => tick(cy, drill.gus).status(),
        () => {
          expect office.swipe("ann", "north", "outward").json_at("is_saved") == "false"
          tick(cy, office.ann.id).status()
        },
      ),
    )

    set_disk_fault(:ok)
    wait(1m)
    expect statuses == (204, 204)
    expect drill.lines() == ["bo missing in lobby", "gus safe in lab", "ann safe in lobby"]
  })
}

test "after a restart has lost an unsaved exit, the next one still ends a tick" {
  with_server(() => {
    drill = start_drill()
    office = drill.office
    office.leave_unsaved("ann", ["north"])
    drill.tick_off([office.ann.id])
    start([])
    office.leave_unsaved("ann", ["north"])
    office.save_exits()
    expect counts_of(drill.read()) == (3, 0)
  })
}

test "a closing leaves on the roll call just those whose unsaved exit came after their tick" {
  with_server(() => {
    drill = start_drill()
    office = drill.office
    drill.tick_off([office.ann.id])

    // Cy has slipped into the lab, so no saved swipe has him inside.
    for badge in ["ann", "gus", "cy"] { office.leave_unsaved(badge, ["north"]) }
    drill.tick_off([drill.gus, drill.cy.id, office.bo.id])
    expect statuses_of(close(office.rita, force))
      == ["ann missing in lab", "gus safe in lab", "bo safe in lobby", "cy safe in outside"]
    expect office.roll_call() == ["ann in lab"]
    office.save_exits()
    expect office.roll_call() == ["ann in lobby"]
    office.leave_unsaved("cy", ["north"])
    office.save_exits()
    expect office.roll_call() == ["ann in lobby", "cy in lobby"]
  })
}

test "an unsaved exit lists whoever it had inside during the evacuation, and nobody else" {
  (is_before, has_left) = (each(true, false), each(true, false))
  with_server(() => {
    drill = set_up_drill()
    if not is_before { expect start_evacuation(drill.cy.client).status() == 201 }
    drill.office.leave_unsaved("cy", ["north", "front"].first_items(if has_left { 2 } else { 1 }))
    if is_before { expect start_evacuation(drill.cy.client).status() == 201 }
    counts = (if is_before and has_left { 3 } else { 4 }, 0)
    expect counts_of(drill.read()) == counts
    drill.office.save_exits()
    expect counts_of(drill.read()) == counts
  })
}

// The model has no disk, so it counts every exit.
fn Twins.leave_unsaved(edit self, badge: Badge, door: Door) {
  if not @model.doors_with_keys.has(door) or @model.plan.is_sideways(door) { return }
  expect @office.leave(badge.name, door.name) == @model.swipe(badge, door, false, Clock.now())
}

test "unsaved exits count from the next swipe on, in their turn, and just once" {
  set_time_limit(5m)
  var rng = random.new(1)
  with_server(() => {
    var twins = open_twins()
    for _ in 0..300 {
      for _ in 0..3 {
        for step in likely_steps(edit rng) { twins.take_step(step) }
      }

      set_disk_fault(one_of(edit rng, [scenarios.DiskFault.error, :full]), optional: true)
      for _ in 0..=rng.below(4) {
        twins.leave_unsaved(one_of(edit rng, Badge.all), one_of(edit rng, Door.all))
      }

      set_disk_fault(:ok)
      wait(1m)

      // Reception may act first, on a roll call that's out of date.
      who = one_of(edit rng, [Who.host(:ann), :host(:bo), :guest(:gus), :guest(:gwen)])
      if rng.chance(0.3) { twins.take_step(:sign_out(who)) }
      if rng.chance(0.3) {
        twins.take_step(:set_badge(who, one_of(edit rng, Badge.all)))
      }

      // An evacuation has to allow for those exits already.
      if twins.model.counts() is some(counts) {
        expect counts_of(twins.office.rita.get(current)) == counts
      }

      for _ in 0..rng.below(4) {
        ticked = one_of(edit rng, [Who.host(:ann), :host(:bo), :guest(:gus), :guest(:gwen)])
        twins.take_step(:set_safe(:reception, ticked, rng.chance(0.9)))
      }

      if rng.chance(0.15) {
        twins.take_step(:close(:reception, is_forced: rng.chance(0.7)))
      }

      for door in [one_of(edit rng, [Door.front, :hall, :lab]), :front] {
        twins.take_step(:go_in(one_of(edit rng, Badge.all), door))
        twins.compare_reports()
      }

      if rng.chance(0.5) { twins.take_step(:start_evacuation(:reception)) }
    }
  })
}

// The server goes by the saved place in refusing a check-out, so the model follows its answer.
fn Twins.try_check_out(edit self, guest: Guest) {
  reply = check_out(@office.rita, @id(:guest(guest)))
  if reply.status() != 204 { return expect_answer(reply, "still_inside") }
  expect @model.sign_out(:guest(guest)) == "ok" and @model.check_out(guest) == "ok"
}

// An exit is answered within 2 seconds, so several steps may come before a slow save ends.
test "whatever the disk does to each exit, people end up where the model has them" {
  set_time_limit(5m)
  var rng = random.new(each(1, 2))
  with_server(() => {
    var twins = open_twins()
    wait(2m)
    for _ in 0..200 {
      (host, guest) = (one_of(edit rng, Host.all), one_of(edit rng, Guest.all))
      people = [Who.host(host), :guest(guest)]
      for _ in 0..=rng.below(7) {
        who = one_of(edit rng, people)
        any_badge = one_of(edit rng, Badge.all)
        badge = twins.model.people[twins.model.find(who)].badge else any_badge
        match rng.below(20) {
          0..=9 => {
            fault = one_of(edit rng, [scenarios.DiskFault.full, :full, :slow(10s)])
            set_disk_fault(fault, optional: true)
            twins.leave_unsaved(badge, one_of(edit rng, [Door.front, :front, :hall, :lab]))
            set_disk_fault(:ok)
          }
          10..=11 => twins.take_step(:sign_out(who))
          12 => twins.try_check_out(guest)
          13..=14 => twins.take_step(:set_safe(:reception, who, true))
          15 => twins.take_step(:set_badge(who, none))
          16..=18 => twins.take_step(:set_badge(who, any_badge))
          else => twins.take_step(:close(:reception, is_forced: true))
        }
      }

      wait(15s)
      twins.take_step(:go_in(one_of(edit rng, Badge.all), :front))
      twins.compare_reports()
      if twins.model.visit(guest).is_checked_out {
        twins.take_step(:issue(guest, one_of(edit rng, Badge.all), host, needs_escort: true))
      }

      // A start lists the roll call as it's saved, so it only agrees once the exits have been.
      if rng.chance(0.5) { twins.take_step(:start_evacuation(:reception)) }
    }
  })
}
