import sim
import system { FakeDisk }
import ./catalog { Catalog }
import ./layout { Known }
import ./tally { Search }

with Fs, Disk, FileInfo, FileControl = FakeDisk.new()

// Makes a store of 32 pairs that has begun to give a bit from attribute 0 to attribute 1.
fn begin_reshuffle(path: Path) -> StoreFolder {
  store.create(path, Catalog.parse(["a=2", "b=1", "c=3"], []))
  folder = StoreFolder.open(path)
  opened = Store.open(folder, :writing)
  target = opened.catalog.placement.layout.handing_over(0, 1) else panic("a has a bit to spare")
  opened.start_reshuffle(target, 0)
  folder
}

// What 20 more groups allocate, which stands in for their time since it's the same in every run.
fn work_of_groups(path: Path, known: Known, searches: Size) -> Int {
  folder = begin_reshuffle(path)
  for _ in 0..searches { tally_file.save_search(folder, 3, Search.of(known)) }
  sim.bytes_allocated(() => tune(folder, 1, 22)) - sim.bytes_allocated(() => tune(folder, 1, 2))
}

test "however many values the tally has, a group does at most twice the work" {
  values = List.filled_by(each(177, 500), n => u32(n))
  known: Known = [[], [7], values]
  expect work_of_groups("spans", known, 300) <= 2 * work_of_groups("plain", [[], [7], [7]], 300)
}
