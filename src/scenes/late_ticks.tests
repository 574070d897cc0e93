// Ticks that are held up, which mustn't outlast a later swipe or keep anyone in (turns.stet).
import tasks
import server/scenarios { Reply, anonymous, set_disk_fault, start, wait }
import /src/main { with_server }
import ./helpers/calls { close, current, hire, start_evacuation, tick }
import ./helpers/drill { start_drill }
import ./helpers/office { Office, open_two_door_office, stall_disk }
import ./helpers/replies { counts_of, statuses_of }

with scenarios

// An evacuation of 600 guests and Gus, all in the lobby. Returns their ids, with his last.
fn Office.start_large_evacuation(self) -> List<Text> {
  guests = List.filled_by(600, number => @welcome("guest {number}")) + [@welcome("gus")]
  expect start_evacuation(@rita).status() == 201
  wait(2m)  // The store rewrites its files a minute after the start.
  guests
}

test "with a sound disk, 601 ticks that are sent at once are all taken" {
  set_time_limit(2m)
  with_server(() => {
    office = open_two_door_office()
    guests = office.start_large_evacuation()
    statuses = tasks.map(guests, max_tasks: guests.size, guest => tick(office.rita, guest).status())
    expect statuses.all(status => status == 204)
    expect counts_of(office.rita.get(current)) == (0, 601)
  })
}

test "a tick that waits behind 600 others doesn't outlast a swipe made ten seconds after it" {
  set_time_limit(2m)
  ticker_count = each(1, 5)
  with_server(() => {
    office = open_two_door_office()
    cy = hire(office.olive, "cy", "host").client
    tickers = [office.rita, office.olive, office.ann.client, office.bo.client, cy]
    guests = office.start_large_evacuation()
    _ = tasks.all(
      () => stall_disk(15s),
      () => tasks.map_index(guests.size, max_tasks: guests.size, at => {
        wait(1ms * at)
        tick(tickers[at % ticker_count], guests[at])
      }),
      () => {
        wait(11s)
        began = Clock.now()
        expect office.leave("gus", "store-door") == "way_out" and Clock.now() - began < 3s
      },
    )

    office.save_exits()
    expect statuses_of(office.rita.get(current))[0] == "gus missing in lab"
    expect close(office.rita).text_at("error") == "still_missing"
    expect tick(office.rita, guests[600]).status() == 204
    expect statuses_of(office.rita.get(current)).has("gus safe in lab")
  })
}

test "thousands of waiting ticks hold up neither the way out nor the lists" {
  set_time_limit(2m)
  with_server(() => {
    drill = start_drill()
    office = drill.office
    _ = tasks.all(
      () => stall_disk(15s),
      () => tasks.map_index(3000, max_tasks: 3000, _ => tick(office.rita, office.bo.id)),
      () => {
        wait(5s)
        began = Clock.now()
        expect office.leave("ann", "north") == "way_out"
        expect office.roll_call().size == 3 and drill.lines().size == 3
        expect Clock.now() - began < 3s
      },
    )
  })
}

// The ways in which a tick can be kept waiting. Behind a save that fails, calls are tried again in
// any order, and while the store rewrites its files the server reads no requests.
type HoldUp = stall | crowd | failed_save | rewrite(sync_time: Duration)

fn Office.hold_up(self, how: HoldUp) {
  match how {
    :stall => stall_disk(15s)
    :crowd => _ = tasks.all(
      () => stall_disk(15s),
      () => tasks.map_index(1400, max_tasks: 1400, number => {
        if number % 2 == 0 { tick(@rita, @bo.id) } else { @give_badge(@bo.id, "spare {number}") }
      }),
    )
    :failed_save => {
      set_disk_fault(:slow(10s))
      wait(1s)
      set_disk_fault(:full)
      wait(2s)
      stall_disk(10s)
    }
    :rewrite(sync_time) => {
      set_disk_fault(:slow(sync_time))
      wait(30s)
      set_disk_fault(:ok)
    }
  }
}

// Returns none if the call was never sent. A slow rewrite freezes the simulated clients too, and
// one that's connecting just then can run out of its 10 seconds to do so.
fn status_if_sent(call: fn() -> Reply) -> Int? {
  began = Clock.now()
  reply = call()
  if reply.end is :refused and Clock.now() - began >= 10s { none } else { reply.status() }
}

// One guest is ticked off each half second, and two in three then swipe, just over 2 seconds later.
// Returns the status of each one's tick, and whether they made a swipe that counts.
fn Office.tick_and_swipe(
  self,
  how: HoldUp,
  guests: [Text],
  door: Str,
  direction: Str,
) -> (List<Int?>, List<Bool>) {
  (_, ticks, swipes) = tasks.all(
    () => @hold_up(how),
    () => tasks.map_index(guests.size, max_tasks: guests.size, at => {
      wait(500ms * at + 100ms)
      status_if_sent(() => tick(@rita, guests[at]))
    }),
    () => tasks.map_index(guests.size, max_tasks: guests.size, at => {
      wait(500ms * at + 2200ms)
      at % 3 != 0 and status_if_sent(() => @swipe("guest {at}", door, direction)) == 200
    }),
  )

  (ticks, swipes)
}

test "however ticks are held up, none outlasts a later swipe, and one that's refused does nothing" {
  set_time_limit(5m)
  how = each(HoldUp.stall, :crowd, :failed_save, :rewrite(2s), :rewrite(6s))
  (door, direction) = each(("store-door", "outward"), ("front", "inward"), ("north", "inward"))
  with_server(() => {
    office = open_two_door_office()
    guests = List.filled_by(40, number => office.welcome("guest {number}"))
    expect office.enter("bo", "front") == "allowed"
    expect start_evacuation(office.rita).status() == 201
    start([])
    if how is :rewrite(_) { wait(55s) }

    // A crowd takes too long to try in many orders.
    (ticks, swipes) = if how is :crowd {
      office.tick_and_swipe(how, guests, door, direction)
    } else {
      simulate(only: [], () => office.tick_and_swipe(how, guests, door, direction))
    }

    wait(20s)
    office.save_exits()
    lines = statuses_of(office.rita.get(current))
    for at, has_swiped in swipes {
      is_safe = lines.any(line => line.starts_with("guest {at} safe"))
      if has_swiped { expect not is_safe }

      // A 504 says that the save is taking over 30 seconds, and may yet be made.
      if not has_swiped and ticks[at] != 504 { expect is_safe == (ticks[at] == 204) }
    }

    for guest in guests { expect tick(office.rita, guest).status() == 204 }
    expect tick(office.rita, office.bo.id).status() == 204
    expect counts_of(office.rita.get(current)) == (0, guests.size + 1)
  })
}

test "a tick that lay unread is refused, and can be sent again" {
  with_server(() => {
    drill = start_drill()
    start([])
    wait(55s)
    (_, _, refused) = tasks.all(
      () => drill.office.hold_up(:rewrite(2s)),
      () => drill.tick_off([drill.office.bo.id]),
      () => {
        wait(7s)
        tick(drill.cy.client, drill.gus)
      },
    )

    expect refused.status() == 503 and refused.text_at("error") == "out_of_turn"
    expect counts_of(drill.read()) == (2, 1)
    drill.tick_off([drill.gus])
  })
}

fn raw_call(method: Str, path: Str, token: Str) -> Text {
  head = "host: 127.0.0.1\r\nauthorization: Bearer {token}\r\ncontent-length: 0"
  "{method} {path} HTTP/1.1\r\n{head}\r\n\r\n"
}

test "a tick that's pipelined behind a stalled call doesn't outlast a later swipe" {
  with_server(() => {
    drill = start_drill()
    (office, bo) = (drill.office, drill.office.bo.id)
    token = anonymous().post("/login", "name=rita&password=rita+password", :form).text_at("token")
    first = each(
      raw_call("PUT", "{current}/safe/{bo}", token),
      raw_call("POST", "/people/{bo}/sign-out", token),
      raw_call("POST", "{current}/close", token),  // This one is refused.
    )

    _ = tasks.all(
      () => stall_disk(15s),
      () => office.give_badge(bo, "spare"),
      () => {
        wait(3s)
        scenarios.write("desk", first + raw_call("PUT", "{current}/safe/{drill.gus}", token), 1m)
      },
      () => {
        wait(6s)
        expect office.leave("gus", "store-door") == "way_out"
      },
    )

    wait(1m)
    office.save_exits()
    expect drill.lines().has("gus missing in lab")
  })
}
