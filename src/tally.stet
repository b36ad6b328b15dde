// What the latest searches knew of the address. It has a file of its own, so that searches can
// share the pages and never write to them. That file has a marker, the encoded tally, and a CRC-32
// of both.
import bytes { Bytes }
import crc
import io
import ./catalog { Catalog }
import ./layout { Attribute, Known, Layout, one_value_each_is_one_way }
import ./placement { Placement }
import ./problem { Damaged }
import ./query { Query }
import ./store_folder { StoreFolder }

pub const remembered_searches = 1000

const marker = "tally\n"
const checksum_size = 4
const piece_size = 65_536

pub type Named = List<Attribute>  // The attributes that one search named, in rising order.

// With one value for each attribute, any values cost the same. So a search only keeps its hashes if
// it gave some attribute several.
pub data Search { named: Named, known: Known = [] }

pub Search is Bytes {
  version = 2
  fn upgrade(take named: Named) -> Search { Search { named } }
}

pub fn Search.of(take known: Known) -> Search {
  claim every attribute, hashes in old known {
    result.named.has(attribute) == not hashes.is_empty()
  }

  claim result.has_several_values() == (old known).any(hashes => hashes.size > 1)
  claim if result.has_several_values() { identical(result.known, old known) }

  var named = List<Attribute>()
  for attribute, hashes in known {
    if not hashes.is_empty() { named.push(attribute) }
  }

  if known.any(hashes => hashes.size > 1) { Search { named, known } } else { Search { named } }
}

pub fn Search.has_several_values(self) -> Bool { not @known.is_empty() }

// How many buckets it would read, with this layout.
pub fn Search.reads(self, layout: Layout) -> Int {
  layout.reads(@named) * layout.combinations(@known)
}

fn Search.suits(self, attribute_count: Size) -> Bool {
  @named.all(attribute => attribute < attribute_count)
    and (@known.is_empty() or @known.size == attribute_count)
}

pub data Tally { searches: List<Search> = [] }  // The oldest is first.
  where searches.size <= remembered_searches

pub Tally is Bytes { is_saved = true }

pub fn Tally.record(edit self, take search: Search) {
  claim @searches == (old @searches).last_items(remembered_searches - 1) + [old search]

  if @searches.size == remembered_searches { _ = @searches.remove(0) }
  @searches.push(search)
}

// How many buckets all the recorded searches would read, with this layout.
pub fn Tally.reads(self, layout: Layout) -> Int {
  // Every search counts once. It doubles its reads for each bit that it doesn't know, and makes
  // them for each way that its values set the other bits.
  claim result == @searches.sum(search => {
    (1 << layout.owners.count(owner => not search.named.has(owner)))
      * layout.combinations(search.known)
  })

  @searches.sum(search => search.reads(layout))
}

// The reads to expect, times the number of pairs. Each pair counts for the layout that it follows.
pub spec fn Tally.weighted_reads(self, placement: Placement) -> Int {
  pairs = Int(placement.layout.bucket_count() / 2)
  under_way = placement.reshuffle else return pairs * @reads(placement.layout)
  done = Int(under_way.pairs_done)
  done * @reads(under_way.target) + (pairs - done) * @reads(placement.layout)
}

// Between reshuffles, the tally charges a search with just as many reads as it really makes.
proof fn reads_are_counted_truly(catalog: Catalog, query: Query) {
  require query.values.size == catalog.columns.size, catalog.placement.reshuffle is none
  claim catalog.buckets_for(query).size
    == Search.of(catalog.known_to(query)).reads(catalog.placement.layout)

  spec known = catalog.known_to(query)
  spec layout = catalog.placement.layout
  spec search = Search.of(known)
  prove layout.owners.count(owner => known[owner].is_empty())
    == layout.owners.count(owner => not search.named.has(owner))
  if known.all(hashes => hashes.size <= 1) { one_value_each_is_one_way(layout, known, known.size) }
}

// If these are the recorded searches, that's the number of buckets they'd read if they were made
// again, in any store that isn't reshuffling.
pub proof fn reads_are_real(tally: Tally, catalog: Catalog, queries: [Query]) {
  require catalog.placement.reshuffle is none, queries.size == tally.searches.size
  require every at, query in queries {
    query.values.size == catalog.columns.size
      and Search.of(catalog.known_to(query)) == tally.searches[at]
      and catalog.buckets_for(query) returns _
  }

  claim tally.reads(catalog.placement.layout)
    == queries.sum(query => catalog.buckets_for(query).size)

  prove every at, query in queries {
    catalog.buckets_for(query).size == tally.searches[at].reads(catalog.placement.layout)
  } by {
    reads_are_counted_truly(catalog, query)
  }
}

// The searches that named the same attributes, with several values or without.
pub data Habit { named: Named, has_several_values: Bool, tally: Tally }

// The commonest is first. Of two that differ in nothing else, the one with several values is last.
pub fn Tally.habits(self) -> List<Habit> {
  @searches
    .group_by(search => (copy search.named, search.has_several_values()))
    .map(((named, has_several_values), searches) => {
      Habit { named, has_several_values, tally: Tally { searches } }
    })
    .sorted_by(habit => (-habit.tally.searches.size, habit.named[..], habit.has_several_values))
}

// A tally, with the file that it came from and the reads that have been worked out for it.
pub type Loaded {
  saved: List<u8>? = none,
  pub readonly tally: Tally = Tally {},
  charges: List<(Layout, Int)> = [],
}
  claim every (layout, reads) in @charges { reads == @tally.reads(layout) }

// As if there were no file.
pub fn Loaded.new() -> Loaded { Loaded {} }

pub fn Loaded.reads(edit self, layout: Layout) -> Int {
  claim result == @tally.reads(layout) and identical(@tally, old @tally)

  for (charged, reads) in @charges {
    if charged == layout { return reads }
  }

  reads = @tally.reads(layout)
  @charges.push((layout, reads))
  reads
}

pub fn load(folder: StoreFolder, attribute_count: Size) -> Tally {
  reload(folder, attribute_count, Loaded.new()).tally
}

// Decoding and charging a tally can take far longer than a group of a reshuffle, so it keeps
// `earlier` if the file is the same. It compares every byte, as damage needn't change a size or
// time.
pub fn reload(folder: StoreFolder, attribute_count: Size, take earlier: Loaded) -> Loaded {
  // An earlier tally is only kept if the file still has the bytes that it came from.
  claim if succeeds {
    if result.saved is some(saved) {
      (identical(result, old earlier) and has_just(_, saved) returned true)
        or (io.File.read_all returned saved and any decode(from, _) returned decoded {
          from == saved and identical(decoded, result.tally)
        })
    } else {
      not io.Folder.open returned _ and result.tally.searches.is_empty()
    }
  }

  file = folder.files.open("tally") catch io.Error { reason: :missing, .. } {
    folder.confirm()  // It may have been removed with its store.
    return Loaded.new()
  }

  if earlier.saved is some(before) and has_just(file, before) { return earlier }
  saved = file.read_all()
  Loaded { tally: decode(saved, attribute_count), saved }
}

// Reading in pieces is quicker than making room for the whole file.
fn has_just(file: io.File, expected: [u8]) -> Bool {
  claim never uses files except [files.read]
  claim every contents: List<u8> {
    if succeeds and result and io.holds(file.name, contents) { contents == expected }
  }

  if file.size() != expected.size { return false }
  var buffer = List.filled(min(expected.size, piece_size), u8(0))
  for at in 0..expected.size by piece_size {
    invariant every contents: List<u8> {
      if io.holds(file.name, contents) {
        contents.size == expected.size and contents.first_items(at) == expected.first_items(at)
      }
    }

    size = file.read_at(at, edit buffer)
    if buffer[..size] != expected[at..].first_items(piece_size) { return false }
  }

  true
}

// A search that names no attribute reads every bucket whatever the layout, so it isn't recorded,
// and doesn't push out one that matters.
pub fn save_search(folder: StoreFolder, attribute_count: Size, search: Search) {
  if search.named.is_empty() { return }

  // Searches share their turn at the store, so they take turns here.
  folder.files.make_folders(".tallying", durable: false)
  _tallying = folder.files.subfolder(".tallying").lock()
  var tally = load(folder, attribute_count)
  tally.record(search)
  saved = with_checksum(bytes.encode(tally))
  folder.confirm()
  folder.files.save("tally", saved)
}

fn decode(saved: [u8], attribute_count: Size) -> Tally {
  // No file is believed unless it ends with the checksum of all the rest.
  spec end = saved.size - checksum_size
  claim if succeeds { end >= 0 and saved.le32(end) == crc.crc32(0, saved[..end]) }

  if checked_contents(saved) is some(encoded)
      and bytes.try_decode<Tally>(encoded) is some(tally)
      and tally.searches.all(search => search.suits(attribute_count)) {
    return tally
  }

  fail Damaged { what: "the file tally can't be read. Remove it to start a new one" }
}

fn with_checksum(encoded: [u8]) -> List<u8> {
  var saved = concat([marker, encoded])
  saved.put_le32(crc.crc32(0, saved))
  saved
}

// Returns none if the marker or the checksum is missing or wrong.
fn checked_contents(saved: [u8]) -> [u8]? {
  claim never panics

  if not saved.starts_with(marker) { return none }
  end = saved.size - checksum_size
  if saved.le32(end) != crc.crc32(0, saved[..end]) { return none }
  saved.slice(marker.size, end)
}
