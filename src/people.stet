// The people whom the doors know.

pub type Name = Text where 1 <= it.size <= 200 and not it.is_blank(), "must have 1 to 200 bytes"

pub data Person { name: Name, kind: Kind }
pub type Kind = employee(Employee)

// `invited_by` is who made their latest invitation, and is none for the owner.
pub data Employee { invited_by: Text?, is_dismissed: Bool = false }
