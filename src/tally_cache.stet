// Decoding a tally and working out its reads can take far longer than a group of a reshuffle. So
// `tune` keeps both from one group to the next, for as long as the file is the same.
import io
import ./layout { Layout }
import ./store_folder { StoreFolder }
import ./tally { Tally }
import ./tally_file { was_decoded }

const piece_size = 65_536

pub type TallyCache {
  saved: List<u8>? = none,  // The file that the tally came from.
  pub readonly tally: Tally = Tally {},
  charges: List<(Layout, Int)> = [],  // The reads that have been worked out so far.
}
  claim every (layout, reads) in @charges { reads == @tally.reads(layout) }

// As if there were no file.
pub fn TallyCache.new() -> TallyCache { TallyCache {} }

pub fn TallyCache.reads(edit self, layout: Layout) -> Int {
  claim result == @tally.reads(layout) and identical(@tally, old @tally)

  for (charged, reads) in @charges {
    if charged == layout { return reads }
  }

  reads = @tally.reads(layout)
  @charges.push((layout, reads))
  reads
}

// Brings the cache up to date with the file. It compares every byte, as damage needn't change a
// size or time.
pub fn TallyCache.refreshed(take self, folder: StoreFolder, attribute_count: Size) -> TallyCache {
  // An earlier tally is only kept if the file still has the bytes that it came from.
  claim if succeeds {
    if result.saved is some(saved) {
      (identical(result, old self) and file_equals(_, saved) returned true)
        or (io.File.read_all returned saved and was_decoded(saved, result.tally))
    } else {
      not io.Folder.open returned _ and result.tally.searches.is_empty()
    }
  }

  file = tally_file.open(folder) else return TallyCache.new()
  if @saved is some(before) and file_equals(file, before) { return self }
  saved = file.read_all()
  TallyCache { tally: tally_file.decode(saved, attribute_count), saved }
}

// Reading in pieces is quicker than making room for the whole file.
fn file_equals(file: io.File, expected: [u8]) -> Bool {
  claim never uses files except [files.read]
  claim every contents: List<u8> {
    if succeeds and result and io.holds(file.name, contents) { contents == expected }
  }

  if file.size() != expected.size { return false }
  var buffer = List.filled(min(expected.size, piece_size), u8(0))
  for at in 0..expected.size by piece_size {
    invariant every contents: List<u8> {
      if io.holds(file.name, contents) {
        contents.size == expected.size and contents.first_items(at) == expected.first_items(at)
      }
    }

    size = file.read_at(at, edit buffer)
    if buffer[..size] != expected[at..].first_items(piece_size) { return false }
  }

  true
}
