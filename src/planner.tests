import ./catalog { hash }
import ./layout { layout_of }
import ./tally { Search }

// A census of records whose attributes have this many different values.
fn census_of(layout: Layout, value_counts: [Int]) -> Census {
  var census = Census.new(layout)
  for n in 0..1000 { census.count(value_counts.map(count => hash("{n % count}"))) }
  census
}

fn settled_shares(
  shares: [Int],
  searches: List<List<Attribute>>,
  value_counts: [Int],
) -> List<Int> {
  var layout = layout_of(shares)
  census = census_of(layout, value_counts)
  tally = Tally { searches: searches.map(named => Search { named }) }
  while best_handover(layout, tally, census) is some(handover) { layout = handover.target }

  List.filled_by(shares.size, attribute => layout.share_of(attribute))
}

test "bits go to what people search by, but each attribute keeps one" {
  expect settled_shares([2, 2, 2], [[1]], [1000, 1000, 1000]) == [1, 4, 1]
  expect settled_shares([4, 1, 2], [[0], [1]], [1000, 1000, 1000]) == [3, 3, 1]
  expect settled_shares([3, 3], [[0], [0], [0], [0], [1]], [1000, 1000]) == [4, 2]
}

test "no bit moves on a tie, or with no searches" {
  expect settled_shares([3, 2], [[0], [1]], [1000, 1000]) == [3, 2]
  expect settled_shares([4, 1], [[0, 1]], [1000, 1000]) == [4, 1]
  expect settled_shares([4, 1], [], [1000, 1000]) == [4, 1]
}

test "several values can rule out one of the donor's bits, or all of them" {
  layout = layout_of([2, 1])
  census = census_of(layout, [1000, 1000])
  tally = Tally { searches: [Search { named: [1], known: [[], [0b000, each(0b001, 0b011)]] }] }
  differ_in_both = tally.searches[0].known[1].has(0b011)
  expect best_handover(layout, tally, census)?.slot == if differ_in_both { none } else { 1 }
}

test "an attribute only takes a bit that tells its values apart" {
  layout = layout_of([3, 1])
  tally = Tally { searches: [Search { named: [1] }] }
  var census = Census.new(layout)
  expect best_handover(layout, tally, census) is none

  // The bit that it has is the same in both of these, and only bit 1 differs.
  census.count([0, 0b0000])
  census.count([0, 0b0010])
  expect best_handover(layout, tally, census)?.slot == 1

  // Now the bit that it has tells them apart.
  census = Census.new(layout)
  census.count([0, 0b0000])
  census.count([0, 0b1111])
  expect best_handover(layout, tally, census) is none
}

test "a few values don't take all the bits, however often people search by them" {
  expect settled_shares([9, 1], [[1]], [1000, 3]) == [8, 2]
  expect settled_shares([9, 1], [[1]], [1000, 1]) == [9, 1]
}

// Attribute 1 owns bits 2 to 4, and is offered bit 0.
fn can_use_lowest_bit(hashes: [u32]) -> Bool {
  layout = layout_of([2, 3])
  target = layout.handing_over(0, 1) else panic("attribute 0 has a bit to spare")
  var census = Census.new(layout)
  for hash in hashes { census.count([0, hash]) }
  census.can_use(Handover { slot: 0, donor: 0, taker: 1, target })
}

// Whether a bit is taken that splits `split` of the taker's `groups` groups.
fn takes_bit(split: u32, groups: u32) -> Bool {
  var hashes = List<u32>()
  for group in 0..groups { hashes.push(group << 2) }
  for group in 0..split { hashes.push((group << 2) | 1) }
  can_use_lowest_bit(hashes)
}

test takes_bit {
  0, 0 => false
  0, 1 => false
  1, 1 => true
  1, 2 => true
  1, 3 => false
  2, 3 => true
  3, 7 => false
  4, 7 => true
  3, 8 => false
  4, 8 => true
}

test "a bit is taken if it splits at least half of the groups" (hashes: List<u32>) {
  var groups = Map<u32, Set<u32>>()
  for hash in hashes { groups.get_or_insert(hash / 4 % 8, Set()).add(hash % 2) }
  split = groups.count((_, lowest_bits) => lowest_bits.size == 2)
  expect can_use_lowest_bit(hashes) == (not hashes.is_empty() and split >= groups.size - split)
}

type Share = Int where 1 <= it <= 2
type Searches = List<[Bool; 3]> where it.size <= 50

fn model_reads(shares: [Int], searches: Searches) -> Int {
  searches.sum(named => {
    var reads = 1
    for attribute in 0..3 {
      if not named[attribute] { reads *= 2.pow(shares[attribute]) }
    }

    reads
  })
}

test "the handover is the best there is" (shares: [Share; 3], searches: Searches) {
  start: List<Int> = shares.map(share => Int(share))
  var fewest = model_reads(start, searches)
  for donor in 0..3 {
    for taker in 0..3 {
      var changed = copy start
      changed[donor] -= 1
      changed[taker] += 1
      if changed[donor] > 0 { fewest = min(fewest, model_reads(changed, searches)) }
    }
  }

  layout = layout_of(start)
  attributes: List<Attribute> = [0, 1, 2]
  tally = Tally {
    searches: searches.map(named => Search { named: attributes.filter(each => named[each]) }),
  }

  chosen = best_handover(layout, tally, census_of(layout, [1000, 1000, 1000]))
  expect (chosen is none) == (fewest == model_reads(start, searches))
  if chosen is some(handover) { expect tally.reads(handover.target) == fewest }
}

type FewHashes = List<u32> where it.size <= 4
type Knowns = List<[FewHashes; 3]> where it.size <= 6

// The buckets that some combination of each search's hashes leads to, found by trying every bucket.
fn counted_reads(owners: [Attribute], searches: Knowns) -> Int {
  searches.sum(known => {
    List.filled_by(1 << owners.size, bucket => u32(bucket)).count(bucket => {
      owners.all(
        owner => known[owner].is_empty() or known[owner].any(hash => {
          every slot in 0..owners.size {
            owners[slot] != owner or (hash >> slot) % 2 == (bucket >> slot) % 2
          }
        })
      )
    })
  })
}

test "with several values too, the handover is the first of the best" (
  shares: [Share; 3],
  searches: Knowns,
) {
  layout = layout_of(shares.map(share => Int(share)))
  var best = copy layout.owners
  for slot, donor in layout.owners {
    for taker in 0..3 {
      var owners = copy layout.owners
      owners[slot] = taker
      if owners.has(donor) and counted_reads(owners, searches) < counted_reads(best, searches) {
        best = owners
      }
    }
  }

  attributes: List<Attribute> = [0, 1, 2]
  tally = Tally {
    searches: searches.map(known => Search {
      named: attributes.filter(each => not known[each].is_empty()),
      known: known.map(hashes => copy hashes[..]),
    }),
  }

  chosen = best_handover(layout, tally, census_of(layout, [1000, 1000, 1000]))?.target else layout
  expect chosen.owners == best and tally.reads(chosen) == counted_reads(best, searches)
}
