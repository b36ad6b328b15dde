// What page 0 says about the rest of the file.
import bytes { Bytes }
import ./page { PageNumber, end_of_chain }

pub type Chain = u32

const stamp_size = 16

pub data Header {
  chain_count: Chain,
  page_count: PageNumber,
  first_free: PageNumber = end_of_chain,
  // Tells this state of the file from every other. Earlier builds wrote none.
  stamp: List<u8> = [],
} where chain_count < page_count

pub Header is Bytes { is_saved = true }

pub fn Header.has_stamp(self) -> Bool { not @stamp.is_empty() }

pub fn new_stamp() -> List<u8> { Random.bytes(stamp_size) }
