// The folder of the store that a command works on. Its path is looked up just once, so the command
// keeps to that store even if the folder is moved and another takes its name.
import io
import ./problem { Refused, Replaced }

// `pages` is kept open so that no other file can take its identity.
pub type StoreFolder { pub readonly files: io.Folder, pages: io.File }

pub fn StoreFolder.open(path: Path) -> StoreFolder {
  files = io.Folder.open_to_edit(path) catch e { fail_to_find(path, e) }
  pages = files.open("pages") catch e {
    if not is_same(io.stat(path), files.stat()) { fail Replaced {} }
    fail_to_find(path, e)
  }

  StoreFolder { files, pages }
}

// Fails unless the folder still has the store that it had when it was opened.
pub fn StoreFolder.confirm(self) {
  if not is_same(@files.stat("pages"), @pages.stat()) { fail Replaced {} }
}

fn is_same(first: io.Stat?, second: io.Stat?) -> Bool {
  first is some(one) and second is some(other) and one.is_same_file(other)
}

fn fail_to_find(path: Path, failure: io.Error) -> never {
  if failure.reason is :missing | :not_folder | :is_folder | :not_file {
    fail Refused { why: "there's no store in {path.display()}" }
  }

  fail failure
}
