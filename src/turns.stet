// How commands take turns at a store. Readers share theirs, and a writer is alone.
//
// A turn is a lock on the file of pages. Locks keep no queue, and a waiter only looks now and then,
// so a run takes others while it waits. They're on folders, which any user who can read may lock.
//
// - The store's own: readers share it until they're in. No writer goes ahead until it's free, so a
//   reader waits for one writer's turn at most.
// - .gate: a writer that has gone ahead holds it until it's in. Later readers wait behind that, so
//   a stream of them can't keep it out.
// - .next-writer: all the writers but one wait here, out of the readers' way.
import io

pub type Access = reading | writing

// Waits for a turn, and returns the file of pages. The turn lasts until that's dropped.
pub fn open_locked(files: io.Folder, access: Access) -> io.File {
  match access {
    :reading => open_shared(files)
    :writing => open_alone(files)
  }
}

fn open_shared(files: io.Folder) -> io.File {
  file = files.open("pages")
  _waiting = files.lock(shared: true)

  // The disk may be read-only, so it's left to the first writer to make the gate.
  if files.exists(".gate") { _passing = files.subfolder(".gate").lock(shared: true) }
  file.lock(shared: true)
  file
}

fn open_alone(files: io.Folder) -> io.File {
  file = files.open_to_write("pages", create: false)
  files.make_folders(".gate", durable: false)
  files.make_folders(".next-writer", durable: false)
  _next_writer = files.subfolder(".next-writer").lock()

  // Sit out the last writer's turn, and then let in the readers that came during it.
  file.lock(shared: true)
  file.unlock()
  no_reader_waits = files.lock()
  _gate = files.subfolder(".gate").lock()
  _ = take no_reader_waits

  file.lock()
  file
}
