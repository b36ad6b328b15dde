// A layout says which attribute owns each bit of a bucket's address. Bit n of a record's address is
// bit n of the hash of its owner's value, so a search knows the bits of the attributes it names.
import bytes { Bytes }

pub const max_bits = 20  // A bucket has a page to itself, so this makes an empty store 4 GiB.

pub type Attribute = Size                     // A position among the store's attributes.
pub type Slot = Int where 0 <= it < max_bits  // A position among the address's bits.
pub type Bucket = u32

// For each attribute, the hash of each value that a search gives it, if it names it at all.
pub type Known = List<List<u32>>

pub type Layout { pub readonly attribute_count: Size, pub readonly owners: List<Attribute> }
  claim 1 <= @attribute_count <= @owners.size <= max_bits
  claim every owner in @owners { owner < @attribute_count }

  // Every attribute has a part in the address.
  claim every attribute in 0..@attribute_count { @owners.has(attribute) }

pub Layout is Bytes

// Gives each attribute its share of the bits. Returns none if a share or their total is too large
// or too small.
pub fn Layout.of_shares(shares: [Int]) -> Layout? {
  var owners = List<Attribute>()
  for attribute, share in shares {
    if not (1 <= share <= max_bits - owners.size) { return none }
    owners.grow_by(share, attribute)
  }

  if owners.is_empty() { return none }
  Layout { attribute_count: shares.size, owners }
}

pub fn Layout.bucket_count(self) -> Bucket { u32(1) << @owners.size }

pub fn Layout.share_of(self, attribute: Attribute) -> Size {
  @owners.count(owner => owner == attribute)
}

// The bits of an address that an attribute owns.
pub fn Layout.mask_of(self, attribute: Attribute) -> u32 {
  claim result < @bucket_count()
  claim every slot, owner in @owners { bit_at(result, slot) == (owner == attribute) }

  var mask: u32 = 0
  for slot, owner in @owners { mask = extended(mask, slot, owner == attribute) }
  mask
}

// The layout in which `taker` owns the bit at `slot`. Returns none if it does already, or if that's
// its owner's last bit.
pub fn Layout.handing_over(self, slot: Slot, taker: Attribute) -> Layout? {
  require slot < @owners.size, taker < @attribute_count
  claim (result is none) == (@owners[slot] == taker or @share_of(@owners[slot]) == 1)
  claim if result is some(next) { @differs_only_at(next, slot) and next.owners[slot] == taker }

  if @owners[slot] == taker or @share_of(@owners[slot]) == 1 { return none }
  var owners = copy @owners
  owners[slot] = taker
  Layout { attribute_count: @attribute_count, owners }
}

pub fn Layout.differs_only_at(self, other: Layout, slot: Slot) -> Bool {
  @attribute_count == other.attribute_count
    and slot < @owners.size
    and @owners.size == other.owners.size
    and every at in 0..@owners.size { at == slot or @owners[at] == other.owners[at] }
}

pub fn bit_at(word: u32, slot: Slot) -> Bool { ((word >> slot) & 1) == 1 }

// The address of a record whose attributes have these hashes.
pub fn Layout.address(self, hashes: [u32]) -> Bucket {
  require hashes.size == @attribute_count
  claim result < @bucket_count()
  claim every slot, owner in @owners { bit_at(result, slot) == bit_at(hashes[owner], slot) }

  var address: Bucket = 0
  for slot, owner in @owners {
    address = extended(address, slot, bit_at(hashes[owner], slot))
  }

  address
}

// Puts one more bit on top of the `slot` bits that an address has so far.
fn extended(start: Bucket, slot: Slot, is_set: Bool) -> Bucket {
  proved require start < u32(1) << slot
  claim result == start + if is_set { u32(1) << slot } else { 0 }
  claim bit_at(result, slot) == is_set
  claim every lower in 0..max_bits {
    if lower < slot { bit_at(result, lower) == bit_at(start, lower) }
  }

  if is_set { start | (u32(1) << slot) } else { start }
}

// Whether two words agree in all the bits that an attribute owns.
pub spec fn Layout.same_bits(self, attribute: Int, a: u32, b: u32) -> Bool {
  every slot, owner in @owners {
    if owner == attribute { bit_at(a, slot) == bit_at(b, slot) }
  }
}

// Whether a bucket's address agrees with some one hash of each attribute that a search names.
pub spec fn Layout.fits(self, known: Known, bucket: Bucket) -> Bool {
  every attribute, hashes in known {
    hashes.is_empty() or any hash in hashes { @same_bits(attribute, bucket, hash) }
  }
}

// The buckets that a search has to read, in rising order. Values that lead to the same bits are
// merged before they're combined, so the work is bounded by the buckets and not by the values.
pub fn Layout.buckets(self, known: Known) -> List<Bucket> {
  require known.size == @attribute_count
  claim every bucket in result { bucket < @bucket_count() and @fits(known, bucket) }
  claim every bucket in 0..@bucket_count() {
    if @fits(known, bucket) { result.has(bucket) }
  }

  claim every i in 0..result.size {
    every j in 0..i { result[j] < result[i] }
  }

  claim result.size
    == (1 << @owners.count(owner => known[owner].is_empty())) * @ways(known, known.size)

  var buckets = @starts(known)
  spec unknown_ways = buckets.size
  for attribute, hashes in known {
    invariant every bucket: Bucket {
      buckets.has(bucket) == @fits_so_far(known, bucket, attribute)
    }

    // Each attribute multiplies the buckets by its patterns, which is what the tally charges.
    invariant buckets.size == unknown_ways * @ways(known, attribute)

    if not hashes.is_empty() {
      proof one_more_attribute(self, known, attribute)
      buckets = spread(buckets, hashes, @mask_of(attribute))
    }
  }

  buckets.sort()
  buckets
}

// Whether an address fits the first `done` attributes, and has no bit set for a later one that's
// named.
spec fn Layout.fits_so_far(self, known: Known, bucket: Bucket, done: Int) -> Bool {
  bucket < @bucket_count() and every attribute, hashes in known {
    hashes.is_empty()
      or if attribute < done {
        any hash in hashes { @same_bits(attribute, bucket, hash) }
      } else {
        @same_bits(attribute, bucket, 0)
      }
  }
}

// Each way of setting the bits that a search doesn't know.
fn Layout.starts(self, known: Known) -> List<Bucket> {
  require known.size == @attribute_count
  claim result.all_distinct(bucket => bucket)
  claim every bucket: Bucket { result.has(bucket) == @fits_so_far(known, bucket, 0) }
  claim result.size == 1 << @owners.count(owner => known[owner].is_empty())

  var buckets: List<Bucket> = [0]
  for slot, owner in @owners {
    invariant every bucket in buckets { bucket < u32(1) << slot and @is_start(known, bucket, slot) }
    invariant every bucket in 0..u32(1) << slot {
      if @is_start(known, bucket, slot) { buckets.has(bucket) }
    }

    invariant every i in 0..buckets.size {
      every j in 0..i { buckets[j] < buckets[i] }
    }

    invariant buckets.size == 1 << @owners[..slot].count(each => known[each].is_empty())

    spec shorter = buckets
    if known[owner].is_empty() {
      buckets = buckets + buckets.map(start => extended(start, slot, true))
    }

    // A start for one more slot is the extension of an earlier one.
    prove every bucket in 0..u32(1) << (slot + 1) {
      if @is_start(known, bucket, slot + 1) { buckets.has(bucket) }
    } by {
      spec start = if bucket < u32(1) << slot { bucket } else { bucket - (u32(1) << slot) }
      prove bucket == extended(start, slot, bucket != start)
      prove @is_start(known, start, slot)
      prove shorter.has(start)
    }
  }

  buckets
}

// Whether none of the lowest `slots` bits is set for an attribute that's named.
spec fn Layout.is_start(self, known: Known, bucket: Bucket, slots: Int) -> Bool {
  every slot, owner in @owners {
    if slot < slots and known.get(owner) is some(hashes) and not hashes.is_empty() {
      not bit_at(bucket, slot)
    }
  }
}

// Sets the bits of a mask in each of the starts, in each way that the hashes do.
fn spread(starts: [u32], hashes: [u32], mask: u32) -> List<u32> {
  proved require starts.all_distinct(start => start), every start in starts { start & mask == 0 }
  claim result.all_distinct(bucket => bucket)
  claim every bucket: u32 {
    result.has(bucket)
      == (starts.has(bucket & ~mask) and any hash in hashes { hash & mask == bucket & mask })
  }

  claim result.size == starts.size * pattern_count(hashes, mask)

  var buckets = List<u32>()
  endings = patterns(hashes, mask)
  for at, ending in endings {
    invariant buckets.all_distinct(bucket => bucket)
    invariant every bucket: u32 {
      buckets.has(bucket) == (starts.has(bucket & ~mask) and endings[..at].has(bucket & mask))
    }

    invariant buckets.size == starts.size * at

    more = starts.map(start => start | ending)
    prove ending & ~mask == 0
    prove every i in 0..more.size { more[i] & ~mask == starts[i] and more[i] & mask == ending }
    prove every bucket: u32 {
      more.has(bucket) == (starts.has(bucket & ~mask) and bucket & mask == ending)
    }

    buckets.append(more)
  }

  buckets
}

// The different ways in which these hashes set the bits of a mask. Looking through the list for
// each hash is affordable because a search gives an attribute at most 500 values.
fn patterns(hashes: [u32], mask: u32) -> List<u32> {
  claim result.all_distinct(pattern => pattern)
  claim every pattern: u32 {
    result.has(pattern) == any hash in hashes { hash & mask == pattern }
  }

  claim result.size == pattern_count(hashes, mask)

  var found = List<u32>()
  found.reserve(hashes.size)
  for hash in hashes { found.push_unique(hash & mask) }
  found
}

// How many of the hashes differ, within a mask, from all the earlier ones.
pub spec fn pattern_count(hashes: [u32], mask: u32) -> Int {
  claim if hashes.size == 1 { result == 1 }

  last = hashes.last() else return 0
  rest = hashes[..hashes.size - 1]
  pattern_count(rest, mask) + Int(not any hash in rest { hash & mask == last & mask })
}

// In how many ways a search's hashes can set the bits that it knows.
pub fn Layout.combinations(self, known: Known) -> Int {
  claim result == @ways(known, known.size)

  var count = 1
  for attribute, hashes in known {
    if hashes.size > 1 { count *= patterns(hashes, @mask_of(attribute)).size }
  }

  count
}

// In how many ways the first `done` attributes' hashes can set their bits.
pub spec fn Layout.ways(self, known: Known, done: Int) -> Int {
  decreases max(done, 0)

  attribute = Attribute.of(done - 1) else return 1
  hashes = known.get(attribute) else return 1
  @ways(known, attribute)
    * if hashes.is_empty() { 1 } else { pattern_count(hashes, @mask_of(attribute)) }
}

// How many buckets a search reads if it gives one value to each of these attributes.
pub fn Layout.reads(self, named: [Attribute]) -> Int {
  claim 1 <= result <= 1 << max_bits

  1 << @owners.count(owner => not named.has(owner))
}

// Whether a record's hashes are among those that a search knows.
pub spec fn agrees(known: Known, hashes: [u32]) -> Bool {
  known.size == hashes.size
    and every i in 0..known.size { known[i].is_empty() or known[i].has(hashes[i]) }
}

pub proof fn address_is_read(layout: Layout, known: Known, hashes: [u32]) {
  require hashes.size == layout.attribute_count, agrees(known, hashes)
  claim layout.buckets(known).has(layout.address(hashes))
}

pub proof fn one_value_each_is_one_way(layout: Layout, known: Known, done: Int) {
  require every hashes in known { hashes.size <= 1 }
  claim layout.ways(known, done) == 1
}

// An address that fits one more attribute is one that fitted before, with one hash's bits added.
proof fn one_more_attribute(layout: Layout, known: Known, attribute: Attribute) {
  require attribute < known.size, not known[attribute].is_empty()

  spec mask = layout.mask_of(attribute)
  claim every bucket: Bucket {
    if layout.fits_so_far(known, bucket, attribute) { bucket & mask == 0 }
  } by {
    mask_picks_the_bits(layout, attribute, bucket, 0)
  }

  claim every bucket: Bucket {
    layout.fits_so_far(known, bucket, attribute + 1)
      == (layout.fits_so_far(known, bucket & ~mask, attribute)
        and any hash in known[attribute] { hash & mask == bucket & mask })
  } by {
    clearing_a_mask(bucket, mask, layout.owners.size)
  }
}

proof fn mask_picks_the_bits(layout: Layout, attribute: Attribute, a: u32, b: u32) {
  spec mask = layout.mask_of(attribute)
  claim layout.same_bits(attribute, a, b) == (a & mask == b & mask)

  masking(a, b, mask, layout.owners.size)
}

proof fn masking(a: u32, b: u32, mask: u32, size: Size) {
  require size <= max_bits, mask < u32(1) << size
  claim (a & mask == b & mask) == every slot in 0..max_bits {
    if slot < size and bit_at(mask, slot) { bit_at(a, slot) == bit_at(b, slot) }
  } by bits
}

proof fn clearing_a_mask(word: u32, mask: u32, size: Size) {
  require size <= max_bits, mask < u32(1) << size
  claim (word & ~mask < u32(1) << size) == (word < u32(1) << size) by bits
  claim every slot in 0..max_bits {
    bit_at(word & ~mask, slot) == (bit_at(word, slot) and not bit_at(mask, slot))
  } by bits
}
