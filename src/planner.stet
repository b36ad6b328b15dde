// Works out which attribute should give a bit to another.
import ./layout { Attribute, Layout, Slot }
import ./placement { Direction, Reshuffle }
import ./tally { Tally }

pub data Handover { slot: Slot, donor: Attribute, taker: Attribute, target: Layout }

// For each attribute, the hashes of its stored values, cut to the width of an address.
pub type Census { address_mask: u32, hashes: List<Set<u32>> }

pub fn Census.new(layout: Layout) -> Census {
  Census {
    address_mask: layout.bucket_count() - 1,
    hashes: List.filled(layout.attribute_count, Set<u32>()),
  }
}

pub fn Census.count(edit self, record_hashes: [u32]) {
  for attribute, hash in record_hashes { @hashes[attribute].add(hash & @address_mask) }
}

// The taker's present bits sort its values into groups, and the new bit has to split at least half
// of those. If not, searches would read fewer buckets, but much the same records crowded into them.
pub fn Census.can_use(self, handover: Handover) -> Bool {
  owned = handover.target.mask_of(handover.taker)
  before = @groups(handover.taker, owned & ~(u32(1) << handover.slot))
  split = @groups(handover.taker, owned) - before
  split > 0 and split * 2 >= before
}

fn Census.groups(self, attribute: Attribute, bits: u32) -> Size {
  var patterns = Set<u32>()
  for hash in @hashes[attribute] { patterns.add(hash & bits) }
  patterns.size
}

// Every handover that would lower the reads for the recorded searches.
pub fn savings(layout: Layout, tally: Tally) -> List<Handover> {
  claim every handover in result { saves_reads(handover, layout, tally) }
  claim every slot in 0..layout.owners.size {
    every taker in 0..layout.attribute_count {
      is_listed_if_it_saves(result, layout, tally, slot, taker)
    }
  }

  reads_now = tally.reads(layout)
  var found = List<Handover>()
  for slot, donor in layout.owners {
    // Every saving at an earlier slot has been listed.
    invariant every done in 0..slot {
      every taker in 0..layout.attribute_count {
        is_listed_if_it_saves(found, layout, tally, done, taker)
      }
    }

    for taker in 0..layout.attribute_count {
      // And they stay listed while this slot is tried.
      invariant every done in 0..slot {
        every each in 0..layout.attribute_count {
          is_listed_if_it_saves(found, layout, tally, done, each)
        }
      }

      target = layout.handing_over(slot, taker) else continue
      if tally.reads(target) < reads_now { found.push(Handover { slot, donor, taker, target }) }
    }
  }

  found
}

pub spec fn saves_reads(handover: Handover, layout: Layout, tally: Tally) -> Bool {
  layout.differs_only_at(handover.target, handover.slot)
    and tally.reads(handover.target) < tally.reads(layout)
}

spec fn is_listed_if_it_saves(
  listed: [Handover],
  layout: Layout,
  tally: Tally,
  slot: Slot,
  taker: Attribute,
) -> Bool {
  if layout.handing_over(slot, taker) returns some(target)
      and tally.reads(target) < tally.reads(layout) {
    listed.has(Handover { slot, donor: layout.owners[slot], taker, target })
  }
}

// The handover that saves the most reads, among those whose taker can use the bit.
pub fn best_handover(layout: Layout, tally: Tally, census: Census) -> Handover? {
  claim if result is some(handover) {
    saves_reads(handover, layout, tally) and census.can_use(handover)
  }

  claim every other in savings(layout, tally) {
    if census.can_use(other) {
      result is some(handover) and tally.reads(handover.target) <= tally.reads(other.target)
    }
  }

  var candidates = savings(layout, tally)
  candidates.sort_by_int(handover => tally.reads(handover.target))
  candidates.first_where(handover => census.can_use(handover))
}

// Which way a reshuffle that's under way should go now. The taker's values aren't judged again.
pub fn direction(layout: Layout, under_way: Reshuffle, reads: fn(Layout) -> Int) -> Direction {
  if reads(under_way.target) < reads(layout) { :forwards } else { :backwards }
}
