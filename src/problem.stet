// The ways that a command can fail, apart from the disk's own errors.

// What was asked for can't be done, and nothing has changed.
pub data Refused { why: Text }

// The store's files don't hold what this program would have written.
pub data Damaged { what: Text }
