// The people whom the doors know.

pub type Name = Text where 1 <= it.size <= 200 and not it.is_blank(), "must have 1 to 200 bytes"

pub data Person { name: Name }
