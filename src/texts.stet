// The text that callers may send. What's already stored is read as plain Text, since it may be from
// before these rules.

// Postgres can't store a NUL, or search for one.
pub type Storable = Text where not it.contains("\u{0}"), "can't have a NUL"

type Filled = Storable where not it.is_blank(), "can't be blank"

pub type Name = Filled where 1 <= it.char_count() <= 100
pub type Reason = Filled where 1 <= it.char_count() <= 4000
pub type Note = Storable where it.char_count() <= 4000
