// A journal has the pages that a commit is about to write in place.
//
// It only makes sense beside the file that it was written for, which a restored backup may have
// replaced. So it has fingerprints of that file's header, which each commit stamps afresh, and of
// the pages that its commit added, which it has no copy of. This module decides whether it fits.
import bytes { Bytes }
import crc
import io
import xxh
import ./header { Header }
import ./page { Image, Page, PageNumber, Unpadded, padded }
import ./problem { Damaged }

pub const journal_name = "journal"

pub type Changes = Map<PageNumber, Unpadded>

pub type Fingerprints = Map<PageNumber, u64>

pub data Journal {
  pages: Changes,
  fingerprints: Fingerprints = Map(),  // Earlier builds saved none.
  checksum: u32 = 0,  // It only covers the fingerprints, since each page has its own.
}

pub Journal is Bytes { is_saved = true }

pub fn Journal.new(take pages: Changes, take fingerprints: Fingerprints) -> Journal {
  Journal { pages, checksum: checksum_of(fingerprints), fingerprints }
}

// Returns none if no commit has left one.
pub fn load(files: io.Folder) -> Journal? {
  saved = files.read(journal_name) catch io.Error { reason: :missing, .. } { return none }
  if bytes.try_decode<Journal>(saved) is some(journal)
      and journal.checksum == checksum_of(journal.fingerprints)
      and journal.pages.all(
        (number, saved_page) => Page.read(number, padded(saved_page)) is not none
      ) {
    return journal
  }

  fail Damaged { what: "the journal can't be read" }
}

// Why a journal's fingerprints can't show whether it's for the file beside it.
pub type Doubt =
  | earlier_build  // An earlier build wrote both, so there are none.
  | torn_header    // The header is damaged, as by a power cut while the commit was writing it.

// Fails if the journal is for another file, or another state of this one. Returns none if it's sure
// to fit. Otherwise the doubt has to be settled before anything is answered or written.
pub fn Journal.check_fit(self, image_in_file: fn(PageNumber) -> Image? fails io.Error) -> Doubt? {
  image = image_in_file(0) else fail foreign()
  first = Page.read(0, image) else return :torn_header
  if @fingerprints.is_empty() {
    // An earlier build can't write to a file that has a stamp.
    if bytes.try_decode<Header>(first.payload) is some(header) and header.has_stamp() {
      fail foreign()
    }

    return :earlier_build
  }

  // The commit got as far as writing its own header.
  if @pages.get(0) is some(written) and padded(written) == image { return none }
  for number, expected in @fingerprints {
    if image_in_file(number).map(found => fingerprint(found)) != expected { fail foreign() }
  }

  none
}

// Pages from two states seldom make a sound store. So a journal that's in doubt, for either reason,
// is trusted if the store that's read through it passes a whole check.
pub fn settle(doubt: Doubt?, check_store: fn() fails Damaged | io.Error) {
  if doubt is none { return }
  check_store() catch Damaged(damage) { fail misfit("doesn't fit the pages, since {damage.what}") }
}

fn foreign() -> Damaged {
  misfit("was written for another store, or another state of this one")
}

fn misfit(how: Str) -> Damaged {
  Damaged {
    what: "the file journal {how}. "
      + "If you restored a backup, removing the journal gives back what was restored",
  }
}

pub fn fingerprint(image: [u8]) -> u64 { xxh.xxh64(image) }

fn checksum_of(fingerprints: Fingerprints) -> u32 {
  var checksum: u32 = 0
  for number, value in fingerprints {
    checksum = crc.crc32(crc.crc32(checksum, number.le_bytes()), value.le_bytes())
  }

  checksum
}
