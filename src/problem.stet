// The ways that a command can fail, apart from the disk's own errors.
import io

// What was asked for can't be done, and nothing has changed.
pub data Refused { why: Text }

// The store that a command began with is no longer in its folder.
pub data Replaced {}

// The store's files don't hold what this program would have written.
pub data Damaged { what: Text }

// Runs `work` on a path that the user typed. If that leads to nothing, or to the wrong kind of
// thing, it's their mistake and not the disk's.
pub fn refusing_wrong_path<T>(work: fn() -> T fails io.Error) -> T {
  work() catch e {
    if e.reason is :missing | :is_folder | :not_folder { fail Refused { why: e.unquoted() } }
    fail e
  }
}
