// The tally has a file of its own, so that searches can share the pages and never write to them.
// That file has a marker, the encoded tally, and a CRC-32 of both.
import bytes
import crc
import io
import ./problem { Damaged }
import ./store_folder { StoreFolder }
import ./tally { Search, Tally }

const file_name = "tally"
const marker = "tally\n"
const checksum_size = 4

// Returns none if the store has no such file, which stands for an empty tally.
pub fn open(folder: StoreFolder) -> io.File? {
  folder.files.open(file_name) catch io.Error { reason: :missing, .. } {
    folder.confirm()  // It may have been removed with its store.
    return none
  }
}

pub fn load(folder: StoreFolder, attribute_count: Size) -> Tally {
  // It's what the file decodes to, or else there's no file.
  claim if succeeds {
    (any io.File.read_all returned saved { was_decoded(saved, result) })
      or (not io.Folder.open returned _ and result.searches.is_empty())
  }

  file = open(folder) else return Tally {}
  decode(file.read_all(), attribute_count)
}

pub spec fn was_decoded(saved: [u8], tally: Tally) -> Bool {
  any decode(from, _) returned decoded { from == saved and identical(decoded, tally) }
}

// A search that names no attribute reads every bucket whatever the layout, so it isn't recorded,
// and doesn't push out one that matters.
pub fn save_search(folder: StoreFolder, attribute_count: Size, search: Search) {
  if search.named.is_empty() { return }

  // Searches share their turn at the store, so they take turns here.
  folder.files.make_folders(".tallying", durable: false)
  _tallying = folder.files.subfolder(".tallying").lock()
  var tally = load(folder, attribute_count)
  tally.record(search)
  saved = with_checksum(bytes.encode(tally))
  folder.confirm()
  folder.files.save(file_name, saved)
}

pub fn decode(saved: [u8], attribute_count: Size) -> Tally {
  // No file is believed unless it ends with the checksum of all the rest.
  spec end = saved.size - checksum_size
  claim if succeeds { end >= 0 and saved.le32(end) == crc.crc32(0, saved[..end]) }

  if checked_contents(saved) is some(encoded)
      and bytes.try_decode<Tally>(encoded) is some(tally)
      and tally.searches.all(search => suits(search, attribute_count)) {
    return tally
  }

  fail Damaged { what: "the file tally can't be read. Remove it to start a new one" }
}

// Whether a search could have been made in a store with this many attributes.
fn suits(search: Search, attribute_count: Size) -> Bool {
  search.named.all(attribute => attribute < attribute_count)
    and (search.known.is_empty() or search.known.size == attribute_count)
}

fn with_checksum(encoded: [u8]) -> List<u8> {
  var saved = concat([marker, encoded])
  saved.put_le32(crc.crc32(0, saved))
  saved
}

// Returns none if the marker or the checksum is missing or wrong.
fn checked_contents(saved: [u8]) -> [u8]? {
  claim never panics

  if not saved.starts_with(marker) { return none }
  end = saved.size - checksum_size
  if saved.le32(end) != crc.crc32(0, saved[..end]) { return none }
  saved.slice(marker.size, end)
}
