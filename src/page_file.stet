// A file of pages that change in place, all together or not at all.
//
// A commit saves the new pages in a journal, writes them in place, and then removes the journal.
// Saving the journal is the moment at which the change happens. If a run finds one, a reader looks
// at its pages in place of the file's, and a writer writes them again.
import bytes
import io
import ./journal { Changes, Doubt, Fingerprints, Journal, fingerprint, journal_name }
import ./page { Image, Page, PageNumber, Unpadded, padded, page_size }
import ./problem { Damaged, Refused, refusing_wrong_path }
import ./store_folder { StoreFolder }
import ./turns { Access }

// Holds a turn until it's dropped.
pub type PageFile {
  folder: read StoreFolder,
  file: io.File,
  access: Access,
  unfinished: Journal?,
  pub readonly doubt: Doubt?,  // About whether `unfinished` is for this file.
  changes: Changes = Map(),
}

// Makes the file, in a folder that's new or has nothing in it. It appears whole or not at all.
pub fn create(path: Path, count: PageNumber, image_of: fn(PageNumber) -> Image) {
  files = refusing_wrong_path(() => io.Folder.open_or_create(path))
  _gate = files.lock()

  // An earlier try that was killed may have left a hidden file.
  if files.list_names().any(name => not name.starts_with(".")) {
    fail Refused { why: "{path.display()} isn't empty" }
  }

  files.save_with("pages", add => for number in 0..count { add(image_of(number)) })
}

// Changes nothing, so a writer has to call `recover` before it writes.
pub fn PageFile.open(folder: StoreFolder, access: Access) -> PageFile {
  file = turns.open_locked(folder.files, access)
  unfinished = journal.load(folder.files)
  folder.confirm()
  doubt = if unfinished is some(left) {
    left.check_fit(number => image_in(file, number))
  } else {
    none
  }

  PageFile { folder, file, access, unfinished, doubt }
}

// Finishes the commit that an earlier run left in a journal.
pub fn PageFile.recover(edit self) {
  require @access is :writing

  if @unfinished.take() is some(journal) { overwrite(@folder.files, @file, journal) }
}

// A page as the file has it, whatever a journal says. Returns none if it's past the end.
fn image_in(file: io.File, number: PageNumber) -> Image? {
  try file.read_exact(offset_of(number), page_size)
}

fn missing(number: PageNumber) -> Damaged { Damaged { what: "page {number} is missing" } }

// Appends a page's payload to `contents`, and returns the number of the next page in its chain.
pub fn PageFile.read(self, number: PageNumber, edit contents: List<u8>) -> PageNumber {
  image: Image = if @changes.get(number) is some(changed) {
    padded(changed)
  } else if @unfinished is some(journal) and journal.pages.get(number) is some(saved) {
    padded(saved)
  } else {
    image_in(@file, number) else fail missing(number)
  }

  found = Page.read(number, image) else fail Damaged { what: "page {number} fails its checksum" }
  contents.extend(found.payload)
  found.next
}

// The change stays in memory until `commit`.
pub fn PageFile.write(edit self, number: PageNumber, contents: Page) {
  require @access is :writing, @unfinished is none

  @changes[number] = contents.unpadded(number)
}

// Frees the space past the first `count` pages, which a commit that didn't finish may have taken.
pub fn PageFile.trim(self, count: PageNumber) {
  require @access is :writing

  if @file.size() > offset_of(count) { @file.resize(offset_of(count)) }
}

// Makes every write since the last commit durable. If it fails, they've all happened or none has.
pub fn PageFile.commit(edit self) {
  require @access is :writing

  // No change is left out, and only a page past the end of the file goes without the journal.
  claim if succeeds {
    every number, changed in old @changes {
      (any overwrite(_, _, journal) returned _ { journal.pages.get(number) == changed })
        or (any extend(_, end, pages) returned _ {
          offset_of(number) >= end and pages.get(number) == changed
        })
    }
  }

  claim before extend(_, end, _) { last io.File.size returned size and end == size }
  claim before extend(_, _, _) { not overwrite called }
  claim overwrite.calls.size <= 1
  claim never uses io.File.write_at except [extend, overwrite]

  if @changes.is_empty() { return }
  var changes = replace(edit @changes, Map())
  var fingerprints = Fingerprints()
  fingerprints[0] = fingerprint(image_in(@file, 0) else fail missing(0))

  // Nothing leads to a page past the end yet, so those need no journal. Writing them first also
  // means that a disk with no room for them refuses the change before it has happened.
  end = @file.size()
  if changes.any((number, _) => offset_of(number) >= end) {
    extend(@file, end, changes)
    for number, added in changes {
      if offset_of(number) >= end { fingerprints[number] = fingerprint(padded(added)) }
    }

    changes.retain((number, _) => offset_of(number) < end)
  }

  @folder.confirm()
  overwrite(@folder.files, @file, Journal(changes, fingerprints))
}

// Writes those of the pages that lie past the end of the file, and makes them durable.
fn extend(file: io.File, end: Size, pages: Changes) {
  claim before io.File.write_at(_, at, _) { at >= end and not io.File.sync called }
  claim if succeeds {
    io.File.sync(file) returned _ and every number, changed in pages {
      if offset_of(number) >= end { was_written(file, number, changed) }
    }
  }

  for number, changed in pages {
    if offset_of(number) >= end { file.write_at(offset_of(number), padded(changed)) }
  }

  file.sync()
}

fn overwrite(files: io.Folder, file: io.File, journal: Journal) {
  // A page is only overwritten once a journal that has its new contents is on the disk.
  claim before io.File.write_at(_, at, image) {
    any io.Folder.save(_, _, saved, _, durable) returned _ {
      durable and saved == bytes.encode(journal)
    }
      and any number, changed in journal.pages {
        at == offset_of(number) and image == padded(changed)
      }
  }

  // The journal is only removed once all its pages have been written, and then synced.
  claim before io.Folder.remove(_, removed, _) {
    io.Folder.save(_, removed) returned _
      and io.File.sync(file) returned _
      and every number, changed in journal.pages { was_written(file, number, changed) }
  }

  claim before io.File.write_at(_, _, _) { not io.File.sync called }
  claim if succeeds { io.Folder.remove returned _ }

  files.save(journal_name, bytes.encode(journal))
  for number, changed in journal.pages { file.write_at(offset_of(number), padded(changed)) }
  file.sync()

  // If a power cut brings the journal back, it only repeats what the file has. The next commit
  // replaces it for good before it overwrites anything.
  files.remove(journal_name, durable: false)
}

spec fn was_written(file: io.File, number: PageNumber, changed: Unpadded) -> Bool {
  io.File.write_at(file, offset_of(number), padded(changed)) returned _
}

fn offset_of(number: PageNumber) -> Int { Int(number) * page_size }
