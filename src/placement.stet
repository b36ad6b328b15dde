// Where records live, whether or not a bit is changing hands.
//
// When a bit gets a new owner, only that bit of a record's address can change. So the buckets fall
// into pairs that differ in just that bit, and no record leaves its pair. A reshuffle deals the
// pairs again in order: those that it has done follow the new layout, and the rest the old one.
// It can also go backwards, and deal the pairs that are done back to the old layout, latest first.
import bytes { Bytes }
import ./layout { Bucket, Known, Layout, Slot, address_is_read, agrees, bit_at, max_bits }

pub data Reshuffle { target: Layout, slot: Slot, pairs_done: u32 = 0 }

pub type Direction = forwards | backwards

pub type Placement { pub readonly layout: Layout, pub readonly reshuffle: Reshuffle? = none }
  claim if @reshuffle is some(under_way) {
    @layout.differs_only_at(under_way.target, under_way.slot)
      and under_way.pairs_done < @layout.bucket_count() / 2
  }

pub Placement is Bytes

pub fn Placement.settled(take layout: Layout) -> Placement { Placement { layout } }

// Starts a reshuffle, which has yet to move any record.
pub fn Placement.starting(take self, take target: Layout, slot: Slot) -> Placement {
  require @reshuffle is none
  proved require @layout.differs_only_at(target, slot)

  Placement { layout: @layout, reshuffle: Reshuffle { target, slot } }
}

// The layout that every bucket will follow, once any reshuffle has gone all the way.
pub spec fn Placement.destination(self, direction: Direction) -> Layout {
  if @reshuffle is some(under_way) and direction is :forwards { under_way.target } else { @layout }
}

// The bucket of a record whose attributes have these hashes.
pub fn Placement.home(self, hashes: [u32]) -> Bucket {
  require hashes.size == @layout.attribute_count
  claim result < @layout.bucket_count()

  address = @layout.address(hashes)
  if @reshuffle is some(under_way) and under_way.has_done(address) {
    return under_way.target.address(hashes)
  }

  address
}

// The buckets that a search has to read: those that fit under the layout that they follow.
pub fn Placement.buckets(self, known: Known) -> List<Bucket> {
  require known.size == @layout.attribute_count
  claim every bucket in result { @should_read(known, bucket) }
  claim every bucket in 0..@layout.bucket_count() {
    if @should_read(known, bucket) { result.has(bucket) }
  }

  claim every i in 0..result.size {
    every j in 0..i { result[j] != result[i] }
  }

  claim if @reshuffle is none { result == @layout.buckets(known) }

  under_way = @reshuffle else return @layout.buckets(known)
  under_way.target.buckets(known).filter(bucket => under_way.has_done(bucket))
    + @layout.buckets(known).filter(bucket => not under_way.has_done(bucket))
}

pub spec fn Placement.should_read(self, known: Known, bucket: Bucket) -> Bool {
  followed = if @reshuffle is some(move) and move.has_done(bucket) { move.target } else { @layout }
  bucket < @layout.bucket_count() and followed.fits(known, bucket)
}

// The reads to expect, given those of each layout. A search is as likely to read one bucket as
// another, so each layout counts for the share of the buckets that follow it.
pub fn Placement.expected(self, reads: fn(Layout) -> Int) -> F64 {
  under_way = @reshuffle else return F64(reads(@layout))
  done = F64(under_way.pairs_done) / F64(@layout.bucket_count() / 2)
  done * F64(reads(under_way.target)) + (1.0 - done) * F64(reads(@layout))
}

// The two buckets to deal again next, or none if no reshuffle is under way.
pub fn Placement.next_pair(self, direction: Direction) -> (Bucket, Bucket)? {
  under_way = try @reshuffle
  buckets_of(under_way.next_number(direction), under_way.slot)
}

// With no pair done, a step back takes the first. That moves no record, but ends the reshuffle.
fn Reshuffle.next_number(self, direction: Direction) -> u32 {
  if direction is :backwards and @pairs_done > 0 { @pairs_done - 1 } else { @pairs_done }
}

// The placement once the next pair has been dealt again. At either end, the reshuffle is over.
pub fn Placement.advanced(take self, direction: Direction) -> Placement {
  require @reshuffle is not none

  under_way = take @reshuffle else panic("a reshuffle is under way")
  pairs_done = Int(under_way.pairs_done) + if direction is :forwards { 1 } else { -1 }
  if pairs_done <= 0 { return Placement.settled(@layout) }
  if pairs_done == @layout.bucket_count() / 2 { return Placement.settled(under_way.target) }
  Placement { layout: @layout, reshuffle: Reshuffle { ..under_way, pairs_done: u32(pairs_done) } }
}

pub fn Reshuffle.has_done(self, bucket: Bucket) -> Bool { pair_of(bucket, @slot) < @pairs_done }

// A pair's number is its buckets' address, with the bit at `slot` taken out.
fn pair_of(bucket: Bucket, slot: Slot) -> u32 {
  below = (u32(1) << slot) - 1
  (bucket & below) | ((bucket >> 1) & ~below)
}

fn buckets_of(pair: u32, slot: Slot) -> (Bucket, Bucket) {
  require pair < 1 << max_bits

  below = (u32(1) << slot) - 1
  low = (pair & below) | ((pair & ~below) << 1)
  (low, low | (u32(1) << slot))
}

// A search reads the home of every record that it could match, at every point of a reshuffle.
pub proof fn home_is_read(placement: Placement, known: Known, hashes: [u32]) {
  require hashes.size == placement.layout.attribute_count, agrees(known, hashes)
  claim placement.buckets(known).has(placement.home(hashes))

  address_is_read(placement.layout, known, hashes)
  if placement.reshuffle is some(under_way) {
    address_is_read(under_way.target, known, hashes)
    record_stays_in_its_pair(placement.layout, under_way.target, under_way.slot, hashes)
  }
}

// A step only changes the homes of the records in its pair, and those stay in that pair.
pub proof fn a_step_stays_in_its_pair(
  before: Placement,
  direction: Direction,
  low: Bucket,
  high: Bucket,
  hashes: [u32],
) {
  require before.next_pair(direction) == (low, high), hashes.size == before.layout.attribute_count

  spec was = before.home(hashes)
  spec now = before.advanced(direction).home(hashes)
  claim low < high < before.layout.bucket_count()
  claim if was == low or was == high { now == low or now == high } else { now == was }

  if before.reshuffle is some(under_way) {
    spec size = before.layout.owners.size
    record_stays_in_its_pair(before.layout, under_way.target, under_way.slot, hashes)
    spec pair = under_way.next_number(direction)
    pairs_are_numbered(before.layout.address(hashes), pair, under_way.slot, size)
    pairs_are_numbered(under_way.target.address(hashes), pair, under_way.slot, size)
  }
}

proof fn record_stays_in_its_pair(before: Layout, after: Layout, slot: Slot, hashes: [u32]) {
  require before.differs_only_at(after, slot), hashes.size == before.attribute_count
  claim pair_of(before.address(hashes), slot) == pair_of(after.address(hashes), slot)

  other_bits_decide_the_pair(
    before.address(hashes),
    after.address(hashes),
    slot,
    before.owners.size,
  )
}

proof fn other_bits_decide_the_pair(a: Bucket, b: Bucket, slot: Slot, size: Size) {
  require size <= max_bits, a < u32(1) << size, b < u32(1) << size
  require every at in 0..max_bits {
    if at < size and at != slot { bit_at(a, at) == bit_at(b, at) }
  }

  claim pair_of(a, slot) == pair_of(b, slot) by bits
}

proof fn pairs_are_numbered(bucket: Bucket, pair: u32, slot: Slot, size: Size) {
  require slot < size <= max_bits, bucket < u32(1) << size, pair < (u32(1) << size) / 2

  spec buckets = buckets_of(pair, slot)
  claim pair_of(bucket, slot) < (u32(1) << size) / 2 by bits
  claim buckets.0 < buckets.1 < u32(1) << size by bits
  claim (pair_of(bucket, slot) == pair) == (bucket == buckets.0 or bucket == buckets.1) by bits
}
