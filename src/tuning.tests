import io
import sim
import system { FakeDisk }
import ./catalog { Catalog }
import ./layout { Known }
import ./problem { Damaged }
import ./tally { Search }

with Fs, Disk, FileInfo, FileControl = FakeDisk.new()

// Makes a store of 32 pairs that has begun to give a bit from attribute 0 to attribute 1.
fn begin_reshuffle(path: Path) -> StoreFolder {
  store.create(path, Catalog.parse(["a=2", "b=1", "c=3"], []))
  folder = StoreFolder.open(path)
  opened = Store.open(folder, :writing)
  target = opened.catalog.placement.layout.handing_over(0, 1) else panic("a has a bit to spare")
  opened.start_reshuffle(target, 0)
  folder
}

// What 20 more groups allocate, which stands in for their time since it's the same in every run.
fn work_of_groups(path: Path, known: Known, searches: Size) -> Int {
  folder = begin_reshuffle(path)
  for _ in 0..searches { tally.save_search(folder, 3, Search.of(known)) }
  sim.bytes_allocated(() => tune(folder, 1, 22)) - sim.bytes_allocated(() => tune(folder, 1, 2))
}

test "however many values the tally has, a group does at most twice the work" {
  values = List.filled_by(each(177, 500), n => u32(n))
  known: Known = [[], [7], values]
  expect work_of_groups("spans", known, 300) <= 2 * work_of_groups("plain", [[], [7], [7]], 300)
}

type Place = Int where 0 <= it < 100  // A percentage of the way through the file.
type Event = nothing | search(Bool) | flip(Place) | cut(Place) | grow | remove | put_back
type Events = List<Event> where it.size <= 8

// Makes a tally that's read in several pieces, and returns its file.
fn long_tally(folder: StoreFolder) -> List<u8> {
  for n in 0..3 {
    tally.save_search(folder, 3, Search.of([[], [7], List.filled_by(15_000, at => u32(at + n))]))
  }

  io.read("s/tally")
}

test "a tally that's loaded again is the one that a new run would load" (events: Events) {
  folder = begin_reshuffle("s")
  layout = Catalog.parse(["a=2", "b=1", "c=3"], []).placement.layout
  first = long_tally(folder)
  var loaded = tally.reload(folder, 3, Loaded.new())
  for event in events {
    var saved = copy Fs.files.get("s/tally") else first
    match event {
      :nothing => {}
      :search(by_a) => {
        _ = tally.save_search(folder, 3, Search { named: [Int(by_a)] }) catch Damaged(_) {}
      }
      :flip(place) => {
        if not saved.is_empty() { saved[(saved.size - 1) * place / 99] ^= 1 }
        Fs.files["s/tally"] = saved
      }
      :cut(place) => Fs.files["s/tally"] = saved[..saved.size * place / 100]
      :grow => Fs.files["s/tally"] = saved + [0]
      :remove => io.remove("s/tally")
      :put_back => Fs.files["s/tally"] = first
    }

    fresh = tally.load(folder, 3) catch Damaged(_) {
      expect tally.reload(folder, 3, loaded) fails Damaged { .. }
      continue
    }

    loaded = tally.reload(folder, 3, loaded)
    expect loaded.tally == fresh and loaded.reads(layout) == fresh.reads(layout)
  }
}
