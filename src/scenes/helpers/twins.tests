// Takes the same steps on the server and in office_model.tests, and expects the same answers.
import json
import random
import server/scenarios { Reply, TestClient, day, power_loss, start, wait }
import /src/office_model { Badge, Caller, Door, Guest, Host, Model, Plan, Who }
import ./calls {
  accept, cancel, check_out, close, current, dismiss, force, forget, log_in, offer, reader_with,
  reinstate, sign_out, start_evacuation, take_badge, tick, undo_tick,
}
import ./office { Office, open_office }
import ./replies { counts_of, expect_answer, lines_of }

pub type Step =
  | go_in(Badge, Door)
  | go_out(Badge, Door)
  | escort_in(Guest, Door)
  | straggle(Guest, Way, Delay, Way)
  | issue(Guest, Badge, Host, needs_escort: Bool)
  | cancel(Guest)
  | check_out(Guest)
  | forget(Caller, Who)
  | sign_out(Who)
  | set_badge(Who, Badge?)
  | offer(Caller, Guest, to: Host)
  | call_off(Caller, Guest)
  | accept(Host, Guest)
  | set_dismissed(Host, Bool)
  | redraw(Plan)
  | issue_key(Door)
  | start_evacuation(Caller)
  | set_safe(Caller, Who, Bool)
  | close(Caller, is_forced: Bool)
  | pause(Delay)
  | next_day
  | crash

pub data Way { door: Door, is_inward: Bool }

// These never add up to just under two minutes, where the time that calls take would matter.
pub table Delay | length: Duration {
  moment        | 0s
  short         | 45s
  long          | 90s
  too_long      | 135s
}

// `ids` has the server's id for each of the model's people, and `answers` those given so far.
pub data Twins { office: Office, model: Model, ids: List<Text>, answers: Set<Text> = Set() }

pub fn open_twins() -> Twins {
  office = open_office()
  var twins = Twins { ids: [office.ann.id, office.bo.id], office, model: Model {} }
  twins.take_step(:redraw(:usual))
  twins.take_step(:issue(:gus, :gus, :ann, needs_escort: true))
  twins.take_step(:issue(:gwen, :gwen, :bo, needs_escort: false))
  twins
}

pub fn drawing_of(plan: Plan) -> Text {
  var areas = json.object(), doors = json.object()
  for id in plan.areas() {
    areas =
      areas.object(id, json.object().put("name", id).put("is_restricted", plan.is_restricted(id)))
  }

  for door in plan.doors() {
    sides = json.object().put("inner", door.inner).put("outer", door.outer)
    doors = doors.object(door.name, sides.put("is_sideways", plan.is_sideways(door)))
  }

  json.object().object("areas", areas).object("doors", doors).finish()
}

pub fn Twins.id(self, who: Who) -> Text { @ids[@model.find(who)] }

fn Twins.client(self, caller: Caller) -> TestClient {
  match caller {
    :reception => @office.rita
    :host(:ann) => @office.ann.client
    :host(:bo) => @office.bo.client
  }
}

fn Twins.agree(edit self, reply: Reply, expected: Str) {
  @answers.add(expected)
  expect_answer(reply, expected)
}

fn Twins.swipe(edit self, badge: Badge, way: Way) {
  expected = @model.swipe(badge, way.door, way.is_inward, Clock.now())
  direction = if way.is_inward { "inward" } else { "outward" }
  @agree(@office.swipe(badge.name, way.door.name, direction), expected)
}

fn Twins.swipe_as(edit self, who: Who, way: Way) {
  if @model.people[@model.find(who)].badge is some(badge) { @swipe(badge, way) }
}

pub fn Twins.take_step(edit self, step: Step) {
  (olive, rita) = (@office.olive, @office.rita)
  match step {
    :go_in(badge, door) => @swipe(badge, Way { door, is_inward: true })
    :go_out(badge, door) => @swipe(badge, Way { door, is_inward: false })
    :escort_in(guest, door) => {
      way = Way { door, is_inward: true }
      @take_step(:straggle(guest, way, :moment, way))
    }
    :straggle(guest, hosts_way, delay, guests_way) => {
      @swipe_as(:host(@model.visit(guest).host), hosts_way)
      wait(delay.length)
      @swipe_as(:guest(guest), guests_way)
    }
    :issue(guest, badge, host, needs_escort) => {
      body = json.object().put("name", @model.next_name(guest)).put("badge", badge.name)
      reply = rita.post(
        "/passes",
        body.put("host", @id(:host(host))).put("needs_escort", needs_escort).finish(),
      )
      @agree(reply, @model.issue(guest, badge, host, needs_escort))
      if reply.status() == 201 { @ids.push(reply.text_at("id")) }
    }
    :cancel(guest) => @agree(cancel(rita, @id(:guest(guest))), @model.cancel(guest))
    :check_out(guest) => @agree(check_out(rita, @id(:guest(guest))), @model.check_out(guest))
    :forget(caller, who) => {
      @agree(forget(@client(caller), @id(who)), @model.forget(caller, who))
      for guest in Guest.all {
        at = @model.find(:guest(guest))
        expect @office.name_on(@ids[at]) == @model.people[at].name
      }
    }
    :sign_out(who) => @agree(sign_out(rita, @id(who)), @model.sign_out(who))
    :set_badge(who, badge) => {
      reply = if badge is some(given) {
        @office.give_badge(@id(who), given.name)
      } else {
        take_badge(rita, @id(who))
      }

      @agree(reply, @model.set_badge(who, badge))
    }
    :offer(caller, guest, to) => {
      reply = offer(@client(caller), @id(:guest(guest)), @id(:host(to)))
      @agree(reply, @model.offer(caller, guest, to))
    }
    :call_off(caller, guest) => {
      reply = @client(caller).delete("/passes/{@id(:guest(guest))}/handover")
      @agree(reply, @model.call_off(caller, guest))
    }
    :accept(host, guest) =>
      @agree(accept(@client(:host(host)), @id(:guest(guest))), @model.accept(host, guest))
    :set_dismissed(host, is_dismissed) => {
      id = @id(:host(host))
      reply = if is_dismissed { dismiss(olive, id) } else { reinstate(olive, id) }
      @agree(reply, @model.set_dismissed(host, is_dismissed))
      if not is_dismissed {
        edit colleague = if host is :ann { @office.ann } else { @office.bo }
        colleague.client = log_in(host.name)
      }
    }
    :redraw(plan) => @agree(olive.put("/plan", drawing_of(plan)), @model.redraw(plan))
    :issue_key(door) => {
      reply = olive.post("/doors/{door.name}/key", "")
      @agree(reply, @model.issue_key(door))
      if reply.status() == 201 { @office.readers[door.name] = reader_with(door.name, reply) }
    }
    :start_evacuation(caller) =>
      @agree(start_evacuation(@client(caller)), @model.start_evacuation(caller))
    :set_safe(caller, who, is_safe) => {
      (client, id) = (@client(caller), @id(who))
      reply = if is_safe { tick(client, id) } else { undo_tick(client, id) }
      @agree(reply, @model.set_safe(caller, who, is_safe))
    }
    :close(caller, is_forced) => {
      reply = close(@client(caller), if is_forced { force } else { "" })
      expected = @model.close(caller, is_forced)
      if expected != "ok" { return @agree(reply, expected) }
      expect reply.status() == 200 and counts_of(reply) == @model.fire_log.last()
    }
    :pause(delay) => wait(delay.length)
    // Sessions end after 30 days, which the model leaves out.
    :next_day => if @model.day < 29 {
      wait(day)
      @model.day += 1
    }
    :crash => {
      power_loss()
      start([])
    }
  }
}

// The model has no ids, so this puts each person's name in place of theirs.
fn Twins.with_names(self, lines: [Text]) -> List<Text> {
  lines.map(line => line.words().map(word => @name_for(word)).join(" "))
}

fn Twins.name_for(self, word: Str) -> Text {
  if @ids.find(word) is some(at) { @model.people[at].name } else { word }
}

fn Twins.compare_evacuation(self) {
  open = @office.rita.get(current)
  expected = @model.evacuation_lines() else {
    expect open.status() == 404
    return
  }

  expect lines_of(open, "people", "$name $area $host.name? $status $ticked_by.name?") == expected
  expect counts_of(open) == @model.counts()
}

pub fn Twins.compare_reports(self) {
  @compare_evacuation()
  (roll_call, stranded) = (@office.rita.get("/roll-call"), @office.rita.get("/stranded"))
  for line in ["$name $area $host.name?", "$id $area $host.id?"] {
    expect @with_names(lines_of(roll_call, "people", line)) == @model.roll_call()
    expect @with_names(lines_of(stranded, "people", "{line} $lacks_escort $pass"))
      == @model.stranded()
  }

  expect roll_call.int_at("count") == @model.roll_call().size
  expect stranded.int_at("count") == @model.stranded().size
  for caller in [Caller.reception, :host(:ann), :host(:bo)] {
    listed = @client(caller).get("/passes")
    if caller is :host(host) and @model.dismissed.has(host) {
      expect listed.status() == 401
    } else {
      line = "$name $badge? $host $offered_to? $needs_escort $status"
      expect @with_names(lines_of(listed, "passes", line)) == @model.open_visits(caller)
    }
  }
}

pub fn one_of<T: Copy>(edit rng: random.Rng, items: [T]) -> T {
  rng.choice(items) else panic("there's something to choose")
}

// Most of these are swipes and handovers, and what has been ended is soon replaced.
pub fn likely_steps(edit rng: random.Rng) -> List<Step> {
  (guest, host) = (one_of(edit rng, Guest.all), one_of(edit rng, Host.all))
  (badge, door) = (one_of(edit rng, Badge.all), one_of(edit rng, Door.all))
  who = one_of(edit rng, [Who.host(host), :guest(guest)])
  caller = one_of(edit rng, [Caller.reception, :host(:ann), :host(:bo)])
  (way, delay) = (Way { door, is_inward: rng.chance(0.7) }, one_of(edit rng, Delay.all))
  match rng.below(146) {
    0..=14 => [:go_in(badge, door)]
    15..=29 => [:go_out(badge, door)]
    30..=44 => [:escort_in(guest, door)]
    45..=49 => [:offer(:reception, guest, host), :offer(caller, guest, one_of(edit rng, Host.all))]
    50..=54 => [:offer(caller, guest, host), :accept(host, guest)]
    55..=58 => [:accept(host, guest)]
    59..=60 => [:call_off(caller, guest)]
    61..=62 => [:check_out(guest)]
    63..=70 => [
      :sign_out(:guest(guest)),
      :check_out(guest),
      :issue(guest, badge, host, needs_escort: rng.chance(0.7)),
    ]
    71..=72 => [:cancel(guest)]
    73..=76 => [:sign_out(who)]
    77..=82 => [:set_badge(who, badge)]
    83 => [:set_badge(who, none)]
    84..=88 => [:set_dismissed(host, rng.chance(0.3))]
    89..=91 => [:redraw(one_of(edit rng, Plan.all))]
    92..=95 => [:redraw(one_of(edit rng, Plan.all)), :issue_key(:vault), :issue_key(:side)]
    96 => [:escort_in(guest, :vault), :redraw(:no_vault)]
    97 => [:issue_key(door)]
    98 => [:next_day]
    99..=104 => [:straggle(guest, way, delay, way)]
    105..=108 => {
      other_way = Way { door: one_of(edit rng, Door.all), is_inward: rng.chance(0.7) }
      [:straggle(guest, way, :moment, other_way)]
    }
    109..=111 => [
      :escort_in(guest, door),
      :go_in(badge, one_of(edit rng, Door.all)),
      :go_in(badge, door),
    ]
    112..=113 => [:pause(delay)]
    114..=116 => [:start_evacuation(caller)]
    117..=128 => [:set_safe(caller, who, rng.chance(0.8))]
    129..=132 => [
      :escort_in(guest, door),
      :set_safe(caller, :host(host), true),
      :go_in(badge, door),
    ]
    133..=134 => [
      :offer(:reception, guest, host),
      :set_safe(caller, who, true),
      :accept(host, guest),
    ]
    135..=138 => [:close(if rng.chance(0.8) { :reception } else { caller }, rng.chance(0.5))]
    139..=141 => [:forget(caller, who)]
    142..=144 => [
      :check_out(guest),
      :forget(:reception, :guest(guest)),
      :issue(guest, badge, host, needs_escort: rng.chance(0.7)),
    ]
    else => [:crash]
  }
}
