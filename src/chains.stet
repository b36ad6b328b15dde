// A fixed number of byte strings of any length, each kept in a chain of pages.
//
// Page 0 is the header, and chain n starts at page n + 1, so a chain is found with no directory.
// Overflow pages come after those. The ones that aren't in use make a chain of their own.
import bytes
import ./header { Chain, Header, new_stamp }
import ./journal { Doubt }
import ./page { Page, PageNumber, end_of_chain, payload_room }
import ./page_file { PageFile }
import ./problem { Damaged, Refused }
import ./store_folder { StoreFolder }
import ./turns { Access }

pub type Chains { pages: PageFile, header: Header }

data Links { numbers: List<PageNumber> = [], contents: List<u8> = [] }

// Chain 0 starts with `first`, and the others are empty.
pub fn create(folder: Path, chain_count: Chain, first: [u8]) {
  require chain_count > 0

  var numbers: List<PageNumber> = [first_page(0)]
  for extra in 1..pages_for(first) { numbers.push(chain_count + u32(extra)) }
  header = Header { chain_count, page_count: chain_count + u32(numbers.size), stamp: new_stamp() }

  encoded = bytes.encode(header)

  page_file.create(folder, header.page_count, number => {
    if number == 0 { return Page { payload: encoded }.image(0) }
    index = numbers.find(number) else return Page {}.image(number)
    page_of(first, numbers, index).image(number)
  })
}

// Changes nothing, so a writer has to call `recover` before it writes.
pub fn Chains.open(folder: StoreFolder, access: Access) -> Chains {
  pages = PageFile.open(folder, access)
  var encoded = List<u8>()
  _ = pages.read(0, edit encoded)
  header = bytes.try_decode<Header>(encoded) else fail Damaged { what: "the header can't be read" }
  Chains { pages, header }
}

pub fn Chains.journal_doubt(self) -> Doubt? { @pages.doubt }

// Finishes or clears away what an earlier run's commit left.
pub fn Chains.recover(edit self) {
  @pages.recover()
  @pages.trim(@header.page_count)
}

pub fn Chains.count(self) -> Chain { @header.chain_count }

pub fn Chains.read(self, chain: Chain) -> List<u8> {
  require chain < @count()

  @follow(first_page(chain)).contents
}

// The change stays in memory until `commit`. Pages that come out the same aren't written.
pub fn Chains.write(edit self, chain: Chain, contents: [u8]) {
  require chain < @count()

  before = @follow(first_page(chain))
  var numbers = copy before.numbers
  while numbers.size < pages_for(contents) { numbers.push(@allocate()) }
  for spare in numbers.split_off(pages_for(contents)) { @release(spare) }

  for index, number in numbers {
    wanted = page_of(contents, numbers, index)
    if index >= pages_for(before.contents)
        or wanted != page_of(before.contents, before.numbers, index) {
      @pages.write(number, wanted)
    }
  }
}

// Makes all the writes durable together, and gives up the lock.
pub fn Chains.commit(take self) {
  if @header.has_stamp() {
    @commit_with_stamp(new_stamp())
  } else {
    @commit_with_first_stamp(new_stamp())
  }
}

fn Chains.commit_with_stamp(edit self, take stamp: List<u8>) {
  @header.stamp = stamp
  @pages.write(0, Page { payload: bytes.encode(@header) })
  @pages.commit()
}

// An earlier build's header has no stamp, so the journal couldn't tell this file from its backups
// by that. A stamped page past the end stands in for it, for as long as the journal needs it.
fn Chains.commit_with_first_stamp(edit self, take stamp: List<u8>) {
  @pages.write(@header.page_count, Page { payload: stamp })
  @commit_with_stamp(stamp)
  @pages.trim(@header.page_count)
}

// Fails unless each page after the header is in exactly one chain, or else is free.
pub fn Chains.check(self) {
  var is_used = List.filled(@header.page_count, false)
  for chain in 0..=@count() {
    start = if chain < @count() { first_page(chain) } else { @header.first_free }
    for number in @follow(start).numbers {
      if is_used[number] { fail Damaged { what: "page {number} is in two chains" } }
      is_used[number] = true
    }
  }

  for number in 1..is_used.size {
    if not is_used[number] { fail Damaged { what: "page {number} is in no chain" } }
  }
}

fn Chains.follow(self, start: PageNumber) -> Links {
  var links = Links {}, number = start
  while number != end_of_chain {
    if number >= @header.page_count or links.numbers.size >= @header.page_count {
      fail Damaged { what: "the chain at page {start} doesn't end in the file" }
    }

    links.numbers.push(number)
    number = @pages.read(number, edit links.contents)
  }

  links
}

fn Chains.allocate(edit self) -> PageNumber {
  if @header.first_free != end_of_chain {
    number = @header.first_free
    var payload = List<u8>()
    @header.first_free = @pages.read(number, edit payload)
    return number
  }

  @header.page_count = @header.page_count.checked_add(1)
    else fail Refused { why: "the store has as many pages as it can number" }
  @header.page_count - 1
}

fn Chains.release(edit self, number: PageNumber) {
  @pages.write(number, Page { next: @header.first_free })
  @header.first_free = number
}

fn first_page(chain: Chain) -> PageNumber { chain + 1 }

// Even an empty chain keeps its first page.
fn pages_for(contents: [u8]) -> Int { max(contents.size.ceil_div(payload_room), 1) }

// What belongs at this position in a chain that has these contents and these pages.
fn page_of(contents: [u8], numbers: [PageNumber], index: Size) -> Page {
  Page {
    next: numbers.get(index + 1) else end_of_chain,
    payload: contents[index * payload_room..].first_items(payload_room),
  }
}
