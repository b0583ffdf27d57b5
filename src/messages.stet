// What the two sides of a session send each other. Each limit is part of a type, so it's checked
// once, where a value is read from a connection or from the disk.

pub const max_number = 1_000_000_000_000_000

// Each side of a session numbers its own messages from 1.
pub type Number = Int where 1 <= it <= max_number

// The number that comes next, which is past the end once they've all been used.
pub type NextNumber = Int where 1 <= it <= max_number + 1
