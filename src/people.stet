// The people whom the doors know: employees, and guests with their passes.
import json { Json }

pub type Name = Text where 1 <= it.size <= 200 and not it.is_blank(), "must have 1 to 200 bytes"

// The name of a guest who has asked for theirs to be forgotten.
pub const former_guest = "Former guest"

// The code that a door reader reads from a badge.
pub type Badge = Text where 1 <= it.size <= 200, "must have 1 to 200 bytes"

pub data Person { name: Name, badge: Badge? = none, kind: Kind }
pub type Kind = employee(Employee) | guest(Pass)

// `invited_by` is who made their latest invitation, and is none for an owner who was added from
// ADMIN_NAME and has never been invited. `was_invited_again` says that the invitation was made for
// an account that existed already.
pub data Employee { invited_by: Text?, is_dismissed: Bool = false, was_invited_again: Bool = false }

// A guest's record is for one visit. `host` is the employee who is responsible for them now, and
// stays so until the colleague in `offered_to` accepts.
pub data Pass {
  host: Text,
  offered_to: Text? = none,
  needs_escort: Bool,
  starts: Moment,
  ends: Moment,
  is_canceled: Bool = false,
  is_checked_out: Bool = false,
}

pub type PassStatus = valid | expired | canceled | checked_out
pub PassStatus is Json

// A pass that starts in the future was issued while the clock was wrong, and counts as expired.
pub fn Pass.status(self, now: Moment) -> PassStatus {
  if @is_checked_out { return :checked_out }
  if @is_canceled { :canceled } else if @starts <= now < @ends { :valid } else { :expired }
}

pub fn Person.pass(self) -> Pass? {
  // The rules in state_rules.stet call this too, so a slip here would leave them true and empty.
  claim if @kind is :guest(pass) { result == pass } else { result is none }

  match @kind {
    :employee(_) => none
    :guest(pass) => pass
  }
}
