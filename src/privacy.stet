// Proves that what a host is shown doesn't depend on anyone's badge, whose code opens doors.
// Nothing calls this code. Each function makes a view, changes a badge, and makes the view again.
import error
import server/members
import ./access { Role }
import ./fire_log
import ./muster { Start }
import ./passes { PassView }
import ./people { Badge, Person }
import ./reports
import ./staff
import ./state { State }

fn change_badge(edit state: State, holder: Str, badge: Badge?) {
  if state.people.get(holder) is some(person) {
    state.people.put(holder, Person { ..person, badge })
  }
}

type Outcome = shown(PassView) | refused(error.Error)

fn ask_for_pass(state: State, host: Str, id: Str, now: Moment) -> Outcome {
  :shown(passes.view_for(state, host, Role.host.rank, id, now) catch refusal {
    return :refused(refusal)
  })
}

// `fails nothing` makes sure that refusals are compared too.
pub fn pass_hides_badges(
  edit state: State,
  holder: Str,
  badge: Badge?,
  host: Str,
  id: Str,
  now: Moment,
) -> ProofOnly<Bool> fails nothing {
  claim result

  before = ask_for_pass(state, host, id, now)
  change_badge(edit state, holder, badge)
  after = ask_for_pass(state, host, id, now)
  proof_only(identical(before, after))
}

pub fn staff_list_hides_badges(
  edit state: State,
  holder: Str,
  badge: Badge?,
  account: members.Member,
) -> Bool fails nothing {
  claim result

  before = staff.view(state, account, Role.host.rank)
  change_badge(edit state, holder, badge)
  before == staff.view(state, account, Role.host.rank)
}

pub fn roll_call_hides_badges(edit state: State, holder: Str, badge: Badge?) -> Bool fails nothing {
  claim result

  before = reports.roll_call(state)
  change_badge(edit state, holder, badge)
  before == reports.roll_call(state)
}

// The stranded list is made by passing each line of the roll call to this function.
pub fn stranded_line_hides_badges(
  edit state: State,
  holder: Str,
  badge: Badge?,
  line: reports.Occupant,
  now: Moment,
) -> Bool fails nothing {
  claim result

  before = reports.as_stranded(state, line, now)
  change_badge(edit state, holder, badge)
  before == reports.as_stranded(state, line, now)
}

pub fn evacuation_hides_badges(edit state: State, holder: Str, badge: Badge?, open: Start) -> Bool
    fails nothing {
  claim result

  before = fire_log.report(state, open)
  change_badge(edit state, holder, badge)
  before == fire_log.report(state, open)
}
