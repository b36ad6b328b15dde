import ./layout { Attribute }
import ./placement { Placement }
import ./tally { Named, Search }

const attributes: List<Attribute> = [0, 1, 2]
const hash_count = 16  // An address has four bits, so that's all of a hash that matters.

type Choice = Int where 0 <= it < 3
type SmallSlot = Int where 0 <= it < 4
type Pairs = Int where 0 <= it <= 8
type Searches = List<[Bool; 3]> where 1 <= it.size <= 3

// The buckets that searches by these attributes read, averaged over every hash that they could
// have.
fn real_reads(placement: Placement, named: Named) -> F64 {
  cases = hash_count.pow(named.size)
  var total = 0
  for case in 0..cases {
    var known = List.filled(attributes.size, List<u32>())
    for at, attribute in named {
      known[attribute] = [u32(case / hash_count.pow(at) % hash_count)]
    }

    total += placement.buckets(known).size
  }

  F64(total) / F64(cases)
}

test "the reads that status gives are those that searches make, at any point of a reshuffle" (
  widest: Choice,
  slot: SmallSlot,
  taker: Choice,
  pairs: Pairs,
  choices: Searches,
) {
  shares = List.filled_by(3, at => "a{at}={if at == widest { 2 } else { 1 }}")
  var catalog = Catalog.parse(shares, [])
  if catalog.placement.layout.handing_over(slot, taker) is some(target) {
    catalog.placement = catalog.placement.starting(target, slot)
    for _ in 0..pairs { catalog.placement = catalog.placement.advanced(:forwards) }
  }

  tally = Tally {
    searches: choices.map(chosen => Search { named: attributes.filter(each => chosen[each]) }),
  }

  lines = status(catalog, tally)
  var total = 0.0
  for at, habit in tally.habits() {
    reads = real_reads(catalog.placement, habit.named)
    expect lines[2 + at].cut(':').1?.words().first()?.to_float() == reads.to_fixed(2).to_float()
    total += reads * F64(habit.tally.searches.size)
  }

  average = total / F64(tally.searches.size)
  expect lines.has("expected reads: {average.to_fixed(2)} buckets a search")
}

fn by_years(take hashes: List<u32>) -> Search { Search { named: [1], known: [[], hashes] } }

test "searches with several values have a line of their own, after its one-value twin" {
  searches: List<Search> = [
    by_years([0b0000, 0b0100]),
    Search { named: [0, 1], known: [[0b00, 0b01, 0b10], [0]] },
    by_years([0b0000, 0b0001]),
    by_years([0b0000, 0b0010]),
    Search { named: [0, 1] },
    Search { named: [0], known: [[0, 0], []] },
    Search { named: [1] },
  ]

  expect status(Catalog.parse(["country=2", "year=2"], []), Tally { searches })[2..] == [
    "3 searches by year, with several values: 5.33 buckets on average",
    "1 search by country, with several values: 4.00 buckets on average",
    "1 search by country and year: 1 bucket each",
    "1 search by country and year, with several values: 3.00 buckets on average",
    "1 search by year: 4 buckets each",
    "expected reads: 4.00 buckets a search",
  ]
}

test "halfway, several values count for each layout's share of the pairs" {
  var catalog = Catalog.parse(["country=2", "year=2"], [])
  target = catalog.placement.layout.handing_over(0, 1) else panic("country has a bit to spare")
  catalog.placement = catalog.placement.starting(target, 0).advanced(:forwards)

  // It reads 8 buckets under the old layout, and 6 under the new one.
  expect status(catalog, Tally { searches: [by_years([0b0000, 0b0001, 0b0100])] })[2]
    == "1 search by year, with several values: 7.75 buckets on average"
}
