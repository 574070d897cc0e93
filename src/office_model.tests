// A plain model of the office, written from NOTES.md and README.md. It shares no code with the
// server, and scenes/helpers/twins.tests compares the two. Each action returns what the server
// should answer: a door's reason, an error's code, or "ok".

pub type Host = ann | bo

// Stands for the latest pass with that name.
pub type Guest = gus | gwen

pub type Who = host(Host) | guest(Guest)
pub type Caller = reception | host(Host)
pub type Badge = ann | bo | gus | gwen | spare

pub table Door | inner: Str | outer: Str {
  front        | "lobby"    | "outside"
  hall         | "hall"     | "lobby"
  lab          | "lab"      | "hall"
  fire         | "lab"      | "outside"
  vault        | "vault"    | "hall"
  side         | "vault"    | "lab"
}

// In the usual plan all but the lobby is restricted, and the side door is sideways. `cut_off` has
// no door from the hall to the lobby.
pub type Plan = usual | open_hall | closed_lobby | side_exit | no_vault | cut_off

pub fn Plan.areas(self) -> List<Text> {
  if self is :no_vault { ["lobby", "hall", "lab"] } else { ["lobby", "hall", "lab", "vault"] }
}

pub fn Plan.doors(self) -> List<Door> {
  Door.all.filter(door => @areas().has(door.inner) and (self, door) is not (:cut_off, :hall))
}

pub fn Plan.is_restricted(self, area: Str) -> Bool {
  match area {
    "outside" => false
    "lobby" => self is :closed_lobby
    "hall" => self is not :open_hall
    else => true
  }
}

pub fn Plan.is_sideways(self, door: Door) -> Bool { door is :side and self is not :side_exit }

pub data Visit {
  guest: Guest,
  host: Host,
  needs_escort: Bool,
  day: Int,
  offered_to: Host? = none,
  is_canceled: Bool = false,
  is_checked_out: Bool = false,
}

pub data Swipe { door: Door, is_inward: Bool, did_open: Bool, at: Moment }

// Everyone's name is different, until it's forgotten. Only a guest has a `visit`.
pub data Person {
  name: Text,
  badge: Badge?,
  place: Text = "outside",
  latest_swipe: Swipe? = none,
  visit: Visit? = none,
}

// `ticks` has the position in `people` of everyone on the list, and the name of whoever ticked
// them.
pub data Evacuation { ticks: Map<Int, Text?> = Map() }

pub data Model {
  people: List<Person> = [Person { name: "ann", badge: :ann }, Person { name: "bo", badge: :bo }],
  dismissed: Set<Host> = Set(),
  plan: Plan = :usual,
  doors_with_keys: Set<Door> = Set.of(Door.all),
  day: Int = 0,
  evacuation: Evacuation? = none,

  // The counts of the missing and the safe in each closed evacuation.
  fire_log: List<(Int, Int)> = [],
}

// Returns their position in `people`.
pub fn Model.find(self, who: Who) -> Int {
  match who {
    :host(host) => Int(host)
    :guest(guest) => @people.find_last_where(person => person.visit?.guest == guest)
      else panic("both guests get a pass at the start")
  }
}

pub fn Model.visit(self, guest: Guest) -> Visit {
  @people[@find(:guest(guest))].visit else panic("a guest has a visit")
}

fn Model.edit_visit(edit self, guest: Guest, change: fn(edit Visit)) {
  var visit = @visit(guest)
  change(edit visit)
  at = @find(:guest(guest))
  @people[at].visit = visit
}

pub fn Model.status(self, visit: Visit) -> Text {
  if visit.is_checked_out { return "checked_out" }
  if visit.is_canceled { "canceled" } else if visit.day == @day { "valid" } else { "expired" }
}

pub fn Model.is_alone(self, visit: Visit, area: Str) -> Bool {
  is_escorted = @people[Int(visit.host)].place == area
    and not @dismissed.has(visit.host)
    and not @is_safe(Int(visit.host))
  visit.needs_escort and @plan.is_restricted(area) and not is_escorted
}

pub fn Model.swipe(edit self, badge: Badge, door: Door, is_inward: Bool, now: Moment) -> Text {
  if not @doors_with_keys.has(door) { return "401" }
  (near, far) = if is_inward { (door.outer, door.inner) } else { (door.inner, door.outer) }
  is_exit = not is_inward and not @plan.is_sideways(door)
  at = @people.find_where(person => person.badge == badge) else {
    return if is_exit { "way_out" } else { "unknown_badge" }
  }

  reason = if is_exit { Text("way_out") } else { @entry(at, far, door, is_inward, now) }
  did_open = reason is "way_out" | "allowed"
  @people[at].place = if did_open { far } else { near }
  @people[at].latest_swipe = Swipe { door, is_inward, did_open, at: now }
  if @people[at].place != "outside" and edit @evacuation is some(open) { open.ticks[at] = none }
  reason
}

fn Model.entry(self, at: Int, area: Str, door: Door, is_inward: Bool, now: Moment) -> Text {
  visit = @people[at].visit else {
    return if @dismissed.has(Host.all[at]) { "dismissed" } else { "allowed" }
  }

  if @status(visit) != "valid" { return "pass_{@status(visit)}" }
  if not (visit.needs_escort and @plan.is_restricted(area)) { return "allowed" }
  is_just_behind = @people[Int(visit.host)].latest_swipe is some(hosts)
    and hosts.did_open
    and (hosts.door, hosts.is_inward) == (door, is_inward)
    and hosts.at <= now <= hosts.at + 2m
  if is_just_behind and not @is_alone(visit, area) { "allowed" } else { "no_escort" }
}

pub fn Model.next_name(self, guest: Guest) -> Text { "{guest.name} {@people.size}" }

pub fn Model.issue(edit self, guest: Guest, badge: Badge, host: Host, needs_escort: Bool) -> Text {
  if @dismissed.has(host) { return "not_a_host" }
  if @people.any(person => person.badge == badge) { return "badge_in_use" }
  visit = Visit { guest, host, needs_escort, day: @day }
  @people.push(Person { name: @next_name(guest), badge, visit })
  "ok"
}

pub fn Model.cancel(edit self, guest: Guest) -> Text {
  @edit_visit(guest, visit => visit.is_canceled = true)
  "ok"
}

pub fn Model.check_out(edit self, guest: Guest) -> Text {
  if @plan.is_restricted(@people[@find(:guest(guest))].place) { return "still_inside" }
  @edit_visit(guest, visit => {
    visit.is_checked_out = true
    visit.offered_to = none
  })

  _ = @set_badge(:guest(guest), none)
  @sign_out(:guest(guest))
}

pub fn Model.forget(edit self, caller: Caller, who: Who) -> Text {
  if @is_logged_out(caller) { return "401" }
  if caller is not :reception { return "403" }
  at = @find(who)
  visit = @people[at].visit else return "404"
  if not visit.is_checked_out { return "not_checked_out" }
  @people[at].name = "Former guest"
  "ok"
}

pub fn Model.sign_out(edit self, who: Who) -> Text {
  at = @find(who)
  @people[at].place = "outside"
  "ok"
}

pub fn Model.set_badge(edit self, who: Who, badge: Badge?) -> Text {
  at = @find(who)
  if badge is not none and @people[at].badge != badge {
    if @people[at].visit?.is_checked_out == true { return "checked_out" }
    if @people.any(person => person.badge == badge) { return "badge_in_use" }
  }

  @people[at].badge = badge
  "ok"
}

// Returns the answer for a caller who can't see this pass.
fn Model.refusal(self, caller: Caller, visit: Visit) -> Text? {
  :host(host) = caller else return none
  if @dismissed.has(host) { return "401" }
  if visit.host == host or visit.offered_to == host { none } else { "404" }
}

pub fn Model.offer(edit self, caller: Caller, guest: Guest, to: Host) -> Text {
  visit = @visit(guest)
  if @refusal(caller, visit) is some(refusal) { return refusal }
  if caller is :host(host) and host != visit.host { return "403" }
  if visit.is_checked_out { return "checked_out" }
  if @dismissed.has(to) { return "not_a_host" }
  if to == visit.host { return "same_host" }
  @edit_visit(guest, edited => edited.offered_to = to)
  "ok"
}

pub fn Model.call_off(edit self, caller: Caller, guest: Guest) -> Text {
  if @refusal(caller, @visit(guest)) is some(refusal) { return refusal }
  @edit_visit(guest, visit => visit.offered_to = none)
  "ok"
}

pub fn Model.accept(edit self, host: Host, guest: Guest) -> Text {
  visit = @visit(guest)
  if @refusal(:host(host), visit) is some(refusal) { return refusal }
  if visit.offered_to != host { return "not_offered" }
  handed_over = Visit { ..visit, host, offered_to: none }
  if @is_alone(handed_over, @people[@find(:guest(guest))].place) { return "not_with_guest" }
  @edit_visit(guest, edited => edited = handed_over)
  "ok"
}

pub fn Model.set_dismissed(edit self, host: Host, is_dismissed: Bool) -> Text {
  if is_dismissed { @dismissed.add(host) } else { _ = @dismissed.swap_remove(host) }
  "ok"
}

pub fn Model.redraw(edit self, plan: Plan) -> Text {
  if plan is :cut_off { return "no_way_out" }
  if @people.any(person => person.place != "outside" and not plan.areas().has(person.place)) {
    return "409"
  }

  @plan = plan
  @doors_with_keys.retain(door => plan.doors().has(door))
  "ok"
}

pub fn Model.issue_key(edit self, door: Door) -> Text {
  if not @plan.doors().has(door) { return "404" }
  @doors_with_keys.add(door)
  "ok"
}

fn Model.is_safe(self, at: Int) -> Bool {
  @evacuation is some(open) and open.ticks.get(at) is some(some(_))
}

fn Model.is_logged_out(self, caller: Caller) -> Bool {
  caller is :host(host) and @dismissed.has(host)
}

pub fn Model.start_evacuation(edit self, caller: Caller) -> Text {
  if @is_logged_out(caller) { return "401" }
  if @evacuation is not none { return "already_open" }
  var started = Evacuation {}
  for at, person in @people {
    if person.place != "outside" { started.ticks[at] = none }
  }

  @evacuation = started
  "ok"
}

pub fn Model.set_safe(edit self, caller: Caller, who: Who, is_safe: Bool) -> Text {
  if @is_logged_out(caller) { return "401" }
  at = @find(who)
  was_safe = @is_safe(at)
  edit open = @evacuation else return "404"
  if not open.ticks.has(at) { return "404" }
  if not is_safe { open.ticks[at] = none }
  if is_safe and not was_safe {
    open.ticks[at] = Text(if caller is :host(host) { host.name } else { "rita" })
  }

  "ok"
}

pub fn Model.close(edit self, caller: Caller, is_forced: Bool) -> Text {
  if @is_logged_out(caller) { return "401" }
  if caller is not :reception { return "403" }
  counts = @counts() else return "404"
  if counts.0 > 0 and not is_forced { return "still_missing" }
  for at in 0..@people.size {
    if @is_safe(at) { @people[at].place = "outside" }
  }

  @fire_log.push(counts)
  @evacuation = none
  "ok"
}

// How many are missing, and how many are safe.
pub fn Model.counts(self) -> (Int, Int)? {
  ticks = (try @evacuation).ticks.values()
  (ticks.count(by => by is none), ticks.count(by => by is not none))
}

// The next four give a line for each person in a report, in that report's order.
pub fn Model.roll_call(self) -> List<Text> { @inside().map(person => person.line()) }

pub fn Model.stranded(self) -> List<Text> {
  @inside().filter_map(person => {
    visit = try person.visit
    if @people.find(person) is some(at) and @is_safe(at) { return none }
    (is_alone, status) = (@is_alone(visit, person.place), @status(visit))
    if is_alone or status != "valid" { "{person.line()} {is_alone} {status}" } else { none }
  })
}

pub fn Model.evacuation_lines(self) -> List<Text>? {
  var inside = List<Text>(), outside = List<Text>(), safe = List<Text>()
  ticks = (try @evacuation).ticks
  for at in ticks.keys().sorted_by(key => (@people[key].place[..], @people[key].name[..], key)) {
    person = @people[at]
    if ticks.get(at) is some(some(by)) {
      safe.push("{person.line()} safe {by}")
    } else {
      edit group = if person.place == "outside" { outside } else { inside }
      group.push("{person.line()} missing -")
    }
  }

  inside + outside + safe
}

pub fn Model.open_visits(self, caller: Caller) -> List<Text> {
  @people.filter_map(person => {
    visit = try person.visit
    if visit.is_checked_out or @refusal(caller, visit) is not none { return none }
    badge = if caller is :reception { person.badge?.name else "-" } else { "-" }
    hosts = "{visit.host.name} {visit.offered_to?.name else "-"}"
    "{person.name} {badge} {hosts} {visit.needs_escort} {@status(visit)}"
  })
}

fn Model.inside(self) -> List<Person> {
  inside = @people.filter(person => person.place != "outside")
  inside.sorted_by(person => (person.place[..], person.name[..]))
}

fn Person.line(self) -> Text { "{@name} {@place} {@visit?.host.name else "-"}" }
