import file_details
import system { FakeDisk }
import ./store_folder { find_store }

with Fs, Disk, FileInfo, FileControl = FakeDisk.new()

pub fn create_old() {
  create("store", 3, number => Page { payload: "old" }.image(number))
}

// Changes two pages, and adds a third.
fn change() {
  folder = find_store()
  var pages = PageFile.open(folder, :writing)
  for number in [u32(0), 2, 3] { pages.write(number, Page { payload: "new" }) }
  pages.commit()
}

fn text_of(number: PageNumber, access: Access = :reading) -> Text {
  folder = find_store()
  var pages = PageFile.open(folder, access), contents = List<u8>()
  if access is :writing { pages.recover() }
  _ = pages.read(number, edit contents)
  contents.utf8_lossy()
}

test "a commit changes the pages that were written, and leaves no journal" {
  create_old()
  change()
  expect [text_of(0), text_of(1), text_of(2), text_of(3)] == ["new", "old", "new", "new"]
  expect io.list_names("store") == [".gate", ".next-writer", "pages"]
  expect text_of(4) fails Damaged { what: "page 4 is missing" }
}

test "writes that aren't committed are dropped" {
  create_old()
  folder = find_store()
  var pages = PageFile.open(folder, :writing)
  pages.write(1, Page { payload: "new" })
  _ = take pages
  expect text_of(1) == "old"
}

test "after a power cut, readers and writers see all of a commit or none of it" {
  create_old()
  Disk.power_loss_after = each(0..16)
  is_reported = {
    change()
    true
  } catch _ {
    false
  }

  Disk.restart(each(0..10))

  state = text_of(0)
  expect state == "new" or (state == "old" and not is_reported)
  for access in Access.all {
    expect text_of(0, access) == state and text_of(2, access) == state
    expect text_of(1, access) == "old"
    if state == "new" { expect text_of(3, access) == "new" }
  }
}

test "a damaged journal is reported, and isn't written over the pages" {
  create_old()
  before = io.read("store/pages")
  var saved = bytes.encode(Journal {
    pages: Map.of_pairs([(u32(1), Page { payload: List.filled(4000, u8(7)) }.unpadded(1))]),
  })

  saved[each(0, 2000)] ^= 1
  io.save("store/journal", saved)
  expect text_of(0, each(Access.all)) fails Damaged { what: "the journal can't be read" }
  expect io.read("store/pages") == before
}

test "a store is only made in an empty folder, and only opened where there is one" {
  expect text_of(0, each(Access.all)) fails Refused { why: "there's no store in store" }
  create_old()
  expect create_old() fails Refused { why: "store isn't empty" }
}

test "a reader makes no locks, and a writer can use those that it may only read" {
  create_old()
  expect text_of(0) == "old" and io.list_names("store") == ["pages"]
  expect text_of(0, :writing) == "old"
  for name in [".gate", ".next-writer"] { file_details.chmod("store/{name}", 0o555) }
  change()
  expect text_of(0) == "new"
}
