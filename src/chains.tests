import system { FakeDisk }

with Fs, Disk, FileInfo, FileControl = FakeDisk.new()

fn find_store() -> StoreFolder { StoreFolder.open("store") }

table Length | bytes: Size {
  empty      | 0
  short      | 5
  one_page   | payload_room
  just_over  | payload_room + 1
  long       | 3 * payload_room
}

type FewChains = Chain where it < 3
type Step = write(FewChains, Length, u8) | commit | abandon

fn pattern(length: Length, seed: u8) -> List<u8> {
  List.filled_by(length.bytes, at => u8.wrap(at / 1000) +% seed)
}

test "chains agree with a list of byte strings" (first: Length, steps: List<Step>) {
  create("store", 3, pattern(first, 0))
  var saved: List<List<u8>> = [pattern(first, 0), [], []]
  folder = find_store()
  var model = copy saved, chains = Chains.open(folder, :writing)
  for step in steps {
    match step {
      :write(chain, length, seed) => {
        chains.write(chain, pattern(length, seed))
        model[chain] = pattern(length, seed)
      }
      :commit => {
        chains.commit()
        chains = Chains.open(folder, :writing)
        saved = model
      }
      :abandon => {
        _ = take chains
        chains = Chains.open(folder, :writing)
        model = saved
      }
    }

    for chain in 0..chains.count() { expect chains.read(chain) == model[chain] }
    chains.check()
  }
}

test "pages that one chain gives up are used by the next" {
  create("store", 2, pattern(:long, 0))
  folder = find_store()
  var chains = Chains.open(folder, :writing)
  expect chains.page_count() == 5
  chains.write(0, [])
  chains.write(1, pattern(:long, 1))
  expect chains.page_count() == 5
}

test "check finds a page that's shared or lost, and a chain that doesn't end" {
  create("store", 2, pattern(:just_over, 0))  // Chain 0 has pages 1 and 3, and chain 1 has page 2.
  folder = find_store()
  var chains = Chains.open(folder, :writing)
  chains.pages.write(2, Page { next: 3 })
  expect chains.check() fails Damaged { what: "page 3 is in two chains" }

  chains.pages.write(2, Page { next: each(2, 4) })
  expect chains.read(1) fails Damaged { what: "the chain at page 2 doesn't end in the file" }

  chains.pages.write(1, Page {})
  chains.pages.write(2, Page {})
  expect chains.check() fails Damaged { what: "page 3 is in no chain" }
}
