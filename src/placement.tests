import ./layout { layout_of }

// Attribute 0 owns bits 0 and 1, and is about to give bit 1 to attribute 1, which owns bit 2.
fn started() -> Placement {
  layout = layout_of([2, 1])
  target = layout.handing_over(1, 1) else panic("attribute 0 has a bit to spare")
  Placement.settled(layout).starting(target, 1)
}

test "a reshuffle takes each pair once, and ends on the new layout" {
  var placement = started(), pairs = List<(Bucket, Bucket)>()
  while placement.next_pair(:forwards) is some(pair) {
    pairs.push(pair)
    placement = placement.advanced(:forwards)
  }

  expect pairs == [(0b000, 0b010), (0b001, 0b011), (0b100, 0b110), (0b101, 0b111)]
  expect placement.layout.owners == [0, 1, 1]
}

test "going backwards takes the pairs that are done, latest first, and ends on the old layout" {
  var placement = started(), pairs = List<(Bucket, Bucket)>()
  for _ in 0..3 { placement = placement.advanced(:forwards) }
  while placement.next_pair(:backwards) is some(pair) {
    pairs.push(pair)
    placement = placement.advanced(:backwards)
  }

  expect pairs == [(0b100, 0b110), (0b001, 0b011), (0b000, 0b010)]
  expect placement == Placement.settled(started().layout)
}

test "a step back ends a reshuffle that has done no pair" {
  expect started().advanced(:backwards) == Placement.settled(started().layout)
}

test "a record changes home when its pair is done" {
  hashes: List<u32> = [0b001, 0b010]
  expect started().advanced(:forwards).home(hashes) == 0b001
  expect started().advanced(:forwards).advanced(:forwards).home(hashes) == 0b011
}

test "halfway, a search uses the new layout for the pairs that are done" {
  expect started().buckets([[0b001], []]) == [0b001, 0b101]
  expect started().advanced(:forwards).advanced(:forwards).buckets([[0b001], []])
    == [0b001, 0b011, 0b101]
}

type FewHashes = List<u32> where it.size <= 4

// What each of the one-value searches knows of an attribute.
fn one_at_a_time(hashes: [u32]) -> List<List<u32>> {
  if hashes.is_empty() { [[]] } else { hashes.map(hash => [hash]) }
}

test "a search reads what its one-value searches would, each bucket once" (
  firsts: FewHashes,
  seconds: FewHashes,
) {
  var placement = started()
  for _ in 0..each(0..=4) { placement = placement.advanced(:forwards) }
  var expected = Set<Bucket>()
  for first in one_at_a_time(firsts) {
    for second in one_at_a_time(seconds) { expected.extend(placement.buckets([first, second])) }
  }

  expect placement.buckets([firsts, seconds]).sorted() == expected.keys().sorted()
}
