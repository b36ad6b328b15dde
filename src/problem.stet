// The ways that a command can fail, apart from the disk's own errors, and the words for them all.
import io

// What was asked for can't be done, and nothing has changed.
pub data Refused { why: Text }

// The store that a command began with is no longer in its folder.
pub data Replaced {}

// The store's files don't hold what this program would have written.
pub data Damaged { what: Text }

// Runs `work` on a path that the user typed. If that leads to nothing, or to the wrong kind of
// thing, it's their mistake and not the disk's.
pub fn refusing_wrong_path<T>(work: fn() -> T fails io.Error) -> T {
  work() catch e {
    if e.reason is :missing | :is_folder | :not_folder { fail Refused { why: e.unquoted() } }
    fail e
  }
}

// Runs a command that refuses the user's wrong paths, so anything else that's missing was taken
// away with its store. A save fails as busy if its draft was.
pub fn noticing_replacement<E>(work: fn() fails E | io.Error) {
  work() catch io.Error { reason: :missing | :busy, .. } { fail Replaced {} }
}

pub table Cause | exit_code: u8 | preface: Str {
  disk          | 1             | ""
  user          | 2             | ""
  damage        | 3             | "the store is damaged: "
}

pub data Complaint { cause: Cause, detail: Text }

// Runs `work`, and puts its failure into words. Returns none if it succeeds.
pub fn complaint_from(work: fn() fails Refused | Replaced | Damaged | io.Error) -> Complaint? {
  work() catch e {
    return match e {
      Refused(refused) => Complaint { cause: :user, detail: refused.why }
      Replaced(_) => Complaint {
        cause: :user,
        detail: "the store was replaced or removed while this command ran",
      }
      Damaged(damaged) => Complaint { cause: :damage, detail: damaged.what }
      io.Error(failure) => Complaint { cause: :disk, detail: failure.unquoted() }
    }
  }

  none
}
