import ./layout { layout_of }

pub fn tally_of(habits: [Named]) -> Tally {
  Tally { searches: habits.map(named => Search { named }) }
}

test "old searches give way to new ones" {
  var tally = Tally {}
  for _ in 0..1000 { tally.record(Search { named: [0] }) }
  for _ in 0..600 { tally.record(Search { named: [1, 2] }) }
  expect tally.habits().map(habit => (copy habit.named, habit.tally.searches.size))
    == [([1, 2], 600), ([0], 400)]
}

test "a search reads twice the buckets for each bit that it doesn't know" {
  layout = layout_of([3, 2, 1])
  expect tally_of([[0], [0], [1, 2], [0, 1, 2]]).reads(layout) == 8 + 8 + 8 + 1
  expect Tally {}.reads(layout) == 0
}

test "a search with several values is charged for each pattern that they make" {
  layout = layout_of([2, 1])
  tally = Tally { searches: [Search { named: [1], known: [[], [0b000, 0b001, 0b100]] }] }
  expect tally.reads(layout) == 4 * 2
  expect layout.handing_over(0, 1).map(target => tally.reads(target)) == 2 * 3
  expect layout.handing_over(1, 1).map(target => tally.reads(target)) == 2 * 2
}
