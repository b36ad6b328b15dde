// The format of one page:
//
//   4 bytes   a CRC-32 of the page's number and the rest of the page
//   4 bytes   the number of the next page in its chain, or 0 for the last
//   2 bytes   the size of the payload
//   the rest  the payload, padded with zeros
//
// Numbers are little-endian. Since the checksum covers the page's number, a sound page that was
// written in the wrong place counts as damaged.
import crc

pub const page_size = 4096
const checksum_size = 4
const header_size = 10
pub const payload_room = page_size - header_size

pub type PageNumber = u32
pub type Image = List<u8> where it.size == page_size  // A page as the disk holds it.

// Page 0 is the file's header, so no chain leads to it and its number can end one.
pub const end_of_chain: PageNumber = 0

pub data Page { next: PageNumber = end_of_chain, payload: [u8] = [] }
  where payload.size <= payload_room

pub fn Page.image(self, number: PageNumber) -> Image {
  var image = List.filled(page_size, u8(0))
  image.store_le32(4, @next)
  image.store_le16(8, u16(@payload.size))
  image[header_size..header_size + @payload.size].copy_from(@payload)
  image.store_le32(0, checksum(number, image))
  image
}

// Returns none if the page is damaged.
pub fn Page.read(number: PageNumber, image: Image) -> Page? {
  claim never panics

  size = Int(image.load_le16(8))
  if image.load_le32(0) != checksum(number, image) or size > payload_room { return none }
  Page { next: image.load_le32(4), payload: image[header_size..header_size + size] }
}

// An image without its padding, which is how it's held in memory and in the journal.
pub type Unpadded = List<u8> where it.size <= page_size

pub fn Page.unpadded(self, number: PageNumber) -> Unpadded {
  copy @image(number)[..header_size + @payload.size]
}

pub fn padded(unpadded: Unpadded) -> Image {
  var image = List.filled(page_size, u8(0))
  image[..unpadded.size].copy_from(unpadded)
  image
}

fn checksum(number: PageNumber, image: [u8]) -> u32 {
  require image.size == page_size

  crc.crc32(crc.crc32(0, number.le_bytes()), image[checksum_size..])
}
