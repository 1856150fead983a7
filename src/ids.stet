// Ids for the rows that a manager can add at will. With a counter, the gap between two of their own
// would tell them how much the other venues had added in between.

// It has 15 digits, which any JSON reader keeps exactly.
pub fn new_id() -> Int { 100_000_000_000_000 + Random.below(900_000_000_000_000) }
