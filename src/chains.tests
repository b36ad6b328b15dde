import io
import system { FakeDisk }
import ./store_folder { find_store }

with Fs, Disk, FileInfo, FileControl = FakeDisk.new()

table Length | bytes: Size {
  empty      | 0
  short      | 5
  one_page   | payload_room
  just_over  | payload_room + 1
  long       | 3 * payload_room
}

type FewChains = Chain where it < 3
type Step = write(FewChains, Length, u8) | commit | abandon

fn pattern(length: Length, seed: u8) -> List<u8> {
  List.filled_by(length.bytes, at => u8.wrap(at / 1000) +% seed)
}

test "chains agree with a list of byte strings" (first: Length, steps: List<Step>) {
  create("store", 3, pattern(first, 0))
  var saved: List<List<u8>> = [pattern(first, 0), [], []]
  folder = find_store()
  var model = copy saved, chains = Chains.open(folder, :writing)
  for step in steps {
    match step {
      :write(chain, length, seed) => {
        chains.write(chain, pattern(length, seed))
        model[chain] = pattern(length, seed)
      }
      :commit => {
        chains.commit()
        chains = Chains.open(folder, :writing)
        saved = model
      }
      :abandon => {
        _ = take chains
        chains = Chains.open(folder, :writing)
        model = saved
      }
    }

    for chain in 0..chains.count() { expect chains.read(chain) == model[chain] }
    chains.check()
  }
}

test "pages that one chain gives up are used by the next" {
  create("store", 2, pattern(:long, 0))
  folder = find_store()
  var chains = Chains.open(folder, :writing)
  expect chains.header.page_count == 5
  chains.write(0, [])
  chains.write(1, pattern(:long, 1))
  expect chains.header.page_count == 5
}

test "check finds a page that's shared or lost, and a chain that doesn't end" {
  create("store", 2, pattern(:just_over, 0))  // Chain 0 has pages 1 and 3, and chain 1 has page 2.
  folder = find_store()
  var chains = Chains.open(folder, :writing)
  chains.pages.write(2, Page { next: 3 })
  expect chains.check() fails Damaged { what: "page 3 is in two chains" }

  chains.pages.write(2, Page { next: each(2, 4) })
  expect chains.read(1) fails Damaged { what: "the chain at page 2 doesn't end in the file" }

  chains.pages.write(1, Page {})
  chains.pages.write(2, Page {})
  expect chains.check() fails Damaged { what: "page 3 is in no chain" }
}

type Change = List<(FewChains, Length, u8)> where 1 <= it.size <= 3
type History = List<Change> where it.size <= 3
data Backup { pages: List<u8>, contents: List<List<u8>> }

fn commit(change: Change) {
  folder = find_store()
  var chains = Chains.open(folder, :writing)
  chains.recover()
  for (chain, length, seed) in change { chains.write(chain, pattern(length, seed)) }
  chains.commit()
}

fn contents(access: Access = :reading) -> List<List<u8>> {
  folder = find_store()
  var chains = Chains.open(folder, access)
  if access is :writing { chains.recover() }
  chains.check()
  List.filled_by(3, chain => chains.read(u32(chain)))
}

fn back_up() -> Backup {
  Backup { pages: io.read("store/pages"), contents: contents() }
}

// Leaves the header as an earlier build would have written it.
fn remove_stamp() {
  folder = find_store()
  header = Header { ..Chains.open(folder, :reading).header, stamp: [] }
  io.open_to_write("store/pages").write_at(0, Page { payload: bytes.encode(header) }.image(0))
}

// Makes a new store, and returns a backup of each state that it passes through. An earlier build
// writes the first `early_states` of those.
fn live_through(history: History, early_states: Int) -> List<Backup> {
  io.remove_tree("store")
  create("store", 3, [])
  if early_states > 0 { remove_stamp() }
  var backups: List<Backup> = [back_up()]
  for change in history {
    commit(change)
    if early_states > backups.size { remove_stamp() }
    backups.push(back_up())
  }

  backups
}

// Stops a commit with its journal saved. Returns the contents that it was heading for.
fn leave_journal(change: Change) -> List<List<u8>> {
  before = io.read("store/pages")
  for changes_allowed in 0..100 {
    Fs.failing_changes = [changes_allowed]
    commit(change) catch _ {}
    Fs.failing_changes = []
    if io.exists("store/journal") { return contents() }
    io.save("store/pages", before)
  }

  panic("some failure leaves a journal")
}

test "a journal is refused beside any backup, unless it finishes its own change there" (
  elsewhere: History,
  history: History,
  change: Change,
) {
  early_states = each(0, 2, 4)
  others = live_through(elsewhere, early_states)
  own = live_through(history, early_states)
  changed = leave_journal(change)
  journal = io.read("store/journal")
  for at, backup in (others + own) {
    io.save("store/pages", backup.pages)
    io.save("store/journal", journal)
    for access in Access.all {
      before = copy Fs.files
      found = contents(access) catch Damaged(damage) {
        expect damage.what.contains("removing the journal") and Fs.files == before
        continue
      }

      expect at == others.size + own.size - 1 and found == changed
    }
  }
}
