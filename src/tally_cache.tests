import system { FakeDisk }
import ./catalog { Catalog }
import ./problem { Damaged }
import ./store
import ./store_folder { find_store }
import ./tally { Search }

with Fs, Disk, FileInfo, FileControl = FakeDisk.new()

type Place = Int where 0 <= it < 100  // A percentage of the way through the file.
type Event = nothing | search(Bool) | flip(Place) | cut(Place) | grow | remove | put_back
type Events = List<Event> where it.size <= 8

// Makes a tally that's read in several pieces, and returns its file.
fn long_tally(folder: StoreFolder) -> List<u8> {
  for n in 0..3 {
    tally_file.save_search(folder, 3, Search.of([
      [],
      [7],
      List.filled_by(15_000, at => u32(at + n)),
    ]))
  }

  io.read("store/tally")
}

test "a tally that's loaded again is the one that a new run would load" (events: Events) {
  catalog = Catalog.parse(["a=2", "b=1", "c=3"], [])
  store.create("store", catalog)
  folder = find_store()
  layout = catalog.placement.layout
  first = long_tally(folder)
  var cache = TallyCache.new().refreshed(folder, 3)
  for event in events {
    var saved = copy Fs.files.get("store/tally") else first
    match event {
      :nothing => {}
      :search(by_a) => {
        _ = tally_file.save_search(folder, 3, Search { named: [Int(by_a)] }) catch Damaged(_) {}
      }
      :flip(place) => {
        if not saved.is_empty() { saved[(saved.size - 1) * place / 99] ^= 1 }
        Fs.files["store/tally"] = saved
      }
      :cut(place) => Fs.files["store/tally"] = saved[..saved.size * place / 100]
      :grow => Fs.files["store/tally"] = saved + [0]
      :remove => io.remove("store/tally")
      :put_back => Fs.files["store/tally"] = first
    }

    fresh = tally_file.load(folder, 3) catch Damaged(_) {
      expect cache.refreshed(folder, 3) fails Damaged { .. }
      continue
    }

    cache = cache.refreshed(folder, 3)
    expect cache.tally == fresh and cache.reads(layout) == fresh.reads(layout)
  }
}
