// A layout says which attribute owns each bit of a bucket's address. Bit n of a record's address is
// bit n of the hash of its owner's value, so a search knows the bits of the attributes it names.
import bytes { Bytes }

pub const max_bits = 20  // A bucket has a page to itself, so this makes an empty store 4 GiB.

pub type Attribute = Size                     // A position among the store's attributes.
pub type Slot = Int where 0 <= it < max_bits  // A position among the address's bits.
pub type Bucket = u32

// For each attribute, the hash of each value that a search gives it: none, if it isn't named.
pub type Known = List<List<u32>>

pub type Layout { pub readonly attribute_count: Size, pub readonly owners: List<Attribute> }
  claim 1 <= @attribute_count <= @owners.size <= max_bits
  claim every owner in @owners { owner < @attribute_count }

  // Every attribute has a part in the address.
  claim every attribute in 0..@attribute_count { @owners.has(attribute) }

pub Layout is Bytes

// Gives each attribute its share of the bits. Returns none if a share or their total is too large
// or too small.
pub fn Layout.of_shares(shares: [Int]) -> Layout? {
  var owners = List<Attribute>()
  for attribute, share in shares {
    if not (1 <= share <= max_bits - owners.size) { return none }
    owners.grow_by(share, attribute)
  }

  if owners.is_empty() { return none }
  Layout { attribute_count: shares.size, owners }
}

pub fn Layout.bucket_count(self) -> Bucket { u32(1) << @owners.size }

pub fn Layout.share_of(self, attribute: Attribute) -> Size {
  @owners.count(owner => owner == attribute)
}

// The bits of an address that an attribute owns.
pub fn Layout.mask_of(self, attribute: Attribute) -> u32 {
  claim result < @bucket_count()
  claim every slot, owner in @owners { bit_at(result, slot) == (owner == attribute) }

  var mask: u32 = 0
  for slot, owner in @owners { mask = extended(mask, slot, owner == attribute) }
  mask
}

// The layout in which `taker` owns the bit at `slot`. Returns none if it does already, or if that's
// its owner's last bit.
pub fn Layout.handing_over(self, slot: Slot, taker: Attribute) -> Layout? {
  require slot < @owners.size, taker < @attribute_count
  claim (result is none) == (@owners[slot] == taker or @share_of(@owners[slot]) == 1)
  claim if result is some(next) { @differs_only_at(next, slot) and next.owners[slot] == taker }

  if @owners[slot] == taker or @share_of(@owners[slot]) == 1 { return none }
  var owners = copy @owners
  owners[slot] = taker
  Layout { attribute_count: @attribute_count, owners }
}

pub fn Layout.differs_only_at(self, other: Layout, slot: Slot) -> Bool {
  @attribute_count == other.attribute_count
    and slot < @owners.size
    and @owners.size == other.owners.size
    and every at in 0..@owners.size { at == slot or @owners[at] == other.owners[at] }
}

pub fn bit_at(word: u32, slot: Slot) -> Bool { ((word >> slot) & 1) == 1 }

// The address of a record whose attributes have these hashes.
pub fn Layout.address(self, hashes: [u32]) -> Bucket {
  require hashes.size == @attribute_count
  claim result < @bucket_count()
  claim every slot, owner in @owners { bit_at(result, slot) == bit_at(hashes[owner], slot) }

  var address: Bucket = 0
  for slot, owner in @owners {
    address = extended(address, slot, bit_at(hashes[owner], slot))
  }

  address
}

// Puts one more bit on top of the `slot` bits that an address has so far.
fn extended(start: Bucket, slot: Slot, is_set: Bool) -> Bucket {
  proved require start < u32(1) << slot
  claim result == start + if is_set { u32(1) << slot } else { 0 }
  claim bit_at(result, slot) == is_set
  claim every lower in 0..max_bits {
    if lower < slot { bit_at(result, lower) == bit_at(start, lower) }
  }

  if is_set { start | (u32(1) << slot) } else { start }
}

// Whether, for each attribute that a search names, one of its hashes has all that attribute's bits
// of a bucket's address.
pub spec fn Layout.fits(self, known: Known, bucket: Bucket) -> Bool {
  every attribute, hashes in known {
    hashes.is_empty() or any hash in hashes {
      every slot, owner in @owners {
        if owner == attribute { bit_at(bucket, slot) == bit_at(hash, slot) }
      }
    }
  }
}

// The buckets that a search has to read, in rising order. Values that lead to the same bits are
// merged before they're combined, so the work is bounded by the buckets and not by the values.
pub fn Layout.buckets(self, known: Known) -> List<Bucket> {
  require known.size == @attribute_count
  claim every bucket in result { bucket < @bucket_count() and @fits(known, bucket) }
  claim every bucket in 0..@bucket_count() {
    if @fits(known, bucket) { result.has(bucket) }
  }

  claim every i in 0..result.size {
    every j in 0..i { result[j] < result[i] }
  }

  claim result.size == (1 << @owners.count(owner => known[owner].is_empty())) * @combinations(known)

  var buckets: List<Bucket> = [0]
  for slot, owner in @owners {
    if known[owner].is_empty() { buckets = crossed(buckets, [0, u32(1) << slot]) }
  }

  for attribute, hashes in known {
    if not hashes.is_empty() {
      buckets = crossed(buckets, patterns(hashes, @mask_of(attribute)))
    }
  }

  buckets.sort()
  buckets
}

// Each way of adding one of the endings' bits to one of the starts.
fn crossed(starts: [u32], endings: [u32]) -> List<u32> {
  endings.flat_map(ending => starts.map(start => start | ending))
}

// The different ways in which these hashes set the bits of a mask. Each group of `tune` runs this
// twice for each recorded search, and for a few dozen hashes a list is quicker than a Set or a
// sort.
fn patterns(hashes: [u32], mask: u32) -> List<u32> {
  var found = List<u32>()
  found.reserve(hashes.size)
  for hash in hashes { found.push_unique(hash & mask) }
  found
}

// In how many ways a search's hashes can set the bits that it knows.
pub fn Layout.combinations(self, known: Known) -> Int {
  var count = 1
  for attribute, hashes in known {
    if hashes.size > 1 { count *= patterns(hashes, @mask_of(attribute)).size }
  }

  count
}

// How many buckets a search reads if it gives one value to each of these attributes.
pub fn Layout.reads(self, named: [Attribute]) -> Int {
  claim 1 <= result <= 1 << max_bits

  1 << @owners.count(owner => not named.has(owner))
}

// Whether a record's hashes are among those that a search knows.
pub spec fn agrees(known: Known, hashes: [u32]) -> Bool {
  known.size == hashes.size
    and every i in 0..known.size { known[i].is_empty() or known[i].has(hashes[i]) }
}

pub proof fn address_is_read(layout: Layout, known: Known, hashes: [u32]) {
  require hashes.size == layout.attribute_count, agrees(known, hashes)
  claim layout.buckets(known).has(layout.address(hashes))
}
