// The rules that every change to the State has to pass, by subject. A `guard_rule` is checked as
// the server runs, a `keeps_rule` is also proved of each route, and a spec function is only proved.
part of state

fn is_desk(tx: Tx) -> Bool { tx.role >= Role.reception.rank }

// server/api_keys begins the id of a door's key this way, and no account's.
fn is_reader(tx: Tx) -> Bool { tx.user_id.starts_with("key:") }

fn keep_record_rules(before: State, after: State, edit tx: Tx) {
  nobody_removed = after.people.all_changes(before.people, (_, _, person) => person is not none)
  kept_nobody_removed = tx.keeps_rule("nobody's record is removed", nobody_removed)
  proved require kept_nobody_removed
}

fn keep_host_rules(before: State, after: State, edit tx: Tx) {
  host_is_employed = after.people.all_new_values(
    before.people,
    person => person.pass()?.host,
    host => if host is some(id) { after.is_employed(id) } else { true },
  )

  kept_host_is_employed = tx.keeps_rule("only a current employee becomes a host", host_is_employed)
  proved require kept_host_is_employed

  was_offered = after.people.all_changes(before.people, (_, old_person, new_person) => {
    colleague = new_person?.pass()?.offered_to else return true
    was = old_person?.pass() else return is_desk(tx)
    was.offered_to == colleague or was.host == tx.user_id or is_desk(tx)
  })

  kept_was_offered = tx.keeps_rule("only the host or reception offers a guest", was_offered)
  proved require kept_was_offered

  was_accepted = after.people.all_changes(before.people, (_, old_person, new_person) => {
    old_pass = old_person?.pass() else return true
    new_pass = new_person?.pass() else return false
    new_pass.host == old_pass.host
      or (old_pass.offered_to == new_pass.host and tx.user_id == new_pass.host)
  })

  kept_was_accepted =
    tx.keeps_rule("a guest's host changes only when a colleague accepts an offer", was_accepted)
  proved require kept_was_accepted
}

fn keep_pass_rules(before: State, after: State, edit tx: Tx) {
  same_terms = after.people.all_changes(before.people, (_, old_person, new_person) => {
    was = old_person?.pass() else return true
    now = new_person?.pass() else return false
    now.needs_escort == was.needs_escort and now.starts == was.starts and now.ends == was.ends
  })

  kept_same_terms = tx.keeps_rule("a pass keeps its day and its need for an escort", same_terms)
  proved require kept_same_terms

  stays_ended = after.people.all_changes(before.people, (_, old_person, new_person) => {
    was = old_person?.pass() else return true
    now = new_person?.pass() else return false
    (now.is_canceled or not was.is_canceled) and (now.is_checked_out or not was.is_checked_out)
  })

  kept_stays_ended = tx.keeps_rule("a cancellation or a check-out is final", stays_ended)
  proved require kept_stays_ended

  // Anyone else could get round a pass's terms, with a new pass or an employee's badge.
  given_by_desk = after.people.all_changes(before.people, (_, old_person, new_person) => {
    is_new_pass = new_person?.pass() is not none and old_person?.pass() is none
    is_new_badge = new_person?.badge is some(badge) and old_person?.badge != badge
    is_desk(tx) or not (is_new_pass or is_new_badge)
  })

  tx.guard_rule("only reception gives out a pass or a badge", given_by_desk)
}

fn keep_name_rules(before: State, after: State, edit tx: Tx) {
  only_forgotten = after.people.all_changes(before.people, (_, old_person, new_person) => {
    was = old_person else return true
    now = new_person else return true
    now.name == was.name or (now.name == former_guest and was.pass()?.is_checked_out == true)
  })

  kept_only_forgotten =
    tx.keeps_rule("a name changes only when a checked-out guest is forgotten", only_forgotten)
  proved require kept_only_forgotten

  forgotten_by_desk = after.people.all_changes(before.people, (_, old_person, new_person) => {
    is_desk(tx) or old_person is none or new_person?.name == old_person?.name
  })

  tx.guard_rule("only reception has a name forgotten", forgotten_by_desk)
}

fn keep_place_rules(before: State, after: State, edit tx: Tx) {
  all_known = after.inside.all_changes(before.inside, (id, _, presence) => {
    now = presence else return true
    after.people.has(id) and after.plan.areas.has(now.area)
  })

  tx.guard_rule("whoever is inside is a known person in a known area", all_known)

  seen_by_reader =
    after.inside.all_changes(before.inside, (_, _, presence) => presence is none or is_reader(tx))
  tx.guard_rule("only a door reader records someone as inside", seen_by_reader)

  seen_to_leave = after.inside.all_changes(before.inside, (id, _, presence) => {
    if presence is not none or is_desk(tx) { return true }

    // An unsaved exit was made with a badge, though they may since have handed it in.
    has_badge = before.people.get(id)?.badge is not none
    is_reader(tx) and (has_badge or counts_an_exit_of(id, before, after))
  })

  tx.guard_rule("only a badge or reception takes someone off the roll call", seen_to_leave)
}

// Counting an exit settles it, and moves `exits_counted` past it. Dropping one only settles it.
fn counts_an_exit_of(id: Str, before: State, after: State) -> Bool {
  number = after.last_settled(id)
  is_newly_settled = number > before.last_settled(id)
  is_newly_counted = before.exits_counted < number <= after.exits_counted
  is_newly_settled and is_newly_counted
}

fn keep_plan_rules(before: State, after: State, edit tx: Tx) {
  is_same_plan = after.plan.areas.all_changes(before.plan.areas, (_, _, _) => false)
    and after.plan.doors.all_changes(before.plan.doors, (_, _, _) => false)
  is_admin = tx.role >= Role.admin.rank
  tx.guard_rule("only an administrator changes the plan", is_admin or is_same_plan)

  removed_areas_are_empty = after.plan.areas.all_changes(before.plan.areas, (id, _, area) => {
    area is not none or after.inside.count_by(it => it.area, id) == 0
  })

  tx.guard_rule(
    "an area isn't removed while someone is in it",
    removed_areas_are_empty,
    message: "Someone is still in an area that this would remove.",
  )
}

fn keep_evacuation_rules(before: State, after: State, edit tx: Tx) {
  is_closing = before.muster.open is not none and after.muster.open != before.muster.open
  tx.guard_rule("only reception closes an evacuation", is_desk(tx) or not is_closing)

  missing_stay = not is_closing
    or after.inside.all_changes(before.inside, (id, _, _) => before.muster.is_safe(id))
  tx.guard_rule("closing takes nobody who is missing off the roll call", missing_stay)

  is_log_kept = after.fire_log.all_old_rows(before.fire_log, _ => false)
  tx.guard_rule("a closed evacuation is kept for good", is_log_kept)
}

spec fn every_area_keeps_a_way_out(before: State, after: State) -> Bool {
  if promises.traps_nobody(before.plan) { promises.traps_nobody(after.plan) }
}

pub proof fn new_state_traps_nobody() { claim promises.traps_nobody(State {}.plan) }

spec fn everyone_inside_stays_listed(before: State, after: State) -> Bool {
  if promises.lists_everyone_inside(before) { promises.lists_everyone_inside(after) }
}

pub proof fn new_state_lists_everyone() { claim promises.lists_everyone_inside(State {}) }

spec fn nobody_leaves_an_open_list(before: State, after: State) -> Bool {
  every id: Text {
    if promises.is_listed(before, id) and after.muster.open is not none {
      promises.is_listed(after, id)
    }
  }
}

// Each has the caller's id, and the time of this change.
spec fn new_ticks_are_the_callers(before: State, after: State, tx: Tx) -> Bool {
  every id: Text {
    if after.muster.list.row(id) is some(:safe(tick)) {
      before.muster.list.row(id) == after.muster.list.row(id)
        or (tick.by == tx.user_id and tick.at == tx.now)
    }
  }
}
