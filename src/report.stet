// Describes a store and its searches for people.
import ./catalog { Catalog }
import ./layout { Layout }
import ./placement { Placement, Reshuffle }
import ./planner { Handover }
import ./tally { Habit, Tally }

pub fn status(catalog: Catalog, tally: Tally) -> List<Text> {
  placement = catalog.placement
  var lines: List<Text> = [
    "{records(catalog.record_count)} in {catalog.bucket_count()} buckets",
    "bits: {shares(catalog, placement.layout)}",
  ]

  for habit in tally.habits() { lines.push(habit_line(catalog, habit)) }
  lines.push(expected_reads(tally, placement))
  if placement.reshuffle is some(under_way) {
    lines.push(
      "reshuffling to {shares(catalog, under_way.target)}: "
        + "{under_way.pairs_done} of {catalog.bucket_count() / 2} pairs done"
    )
    lines.push(match planner.direction(placement.layout, under_way, layout => tally.reads(layout)) {
      :forwards => "then {expected_reads(tally, Placement.settled(under_way.target))}"
      :backwards => "that no longer saves reads, so tune will undo it"
    })
  }

  lines
}

pub fn handover(catalog: Catalog, tally: Tally, chosen: Handover) -> Text {
  before = average_reads(tally, catalog.placement)
  after = average_reads(tally, Placement.settled(chosen.target))
  "{catalog.columns[chosen.donor]} gives a bit to {catalog.columns[chosen.taker]}: "
    + "expected reads fall from {before} to {after}"
}

pub fn undone(catalog: Catalog, reshuffle: Reshuffle) -> Text {
  donor = catalog.columns[catalog.placement.layout.owners[reshuffle.slot]]
  taker = catalog.columns[reshuffle.target.owners[reshuffle.slot]]
  "{donor} keeps its bit: giving it to {taker} no longer saves reads"
}

pub fn no_handover(catalog: Catalog, tally: Tally) -> Text {
  var takers = List<Text>()
  for saving in planner.savings(catalog.placement.layout, tally) {
    takers.push_unique(catalog.columns[saving.taker])
  }

  if takers.is_empty() { return "no move would lower the reads" }
  "no spare bit would tell enough values of {takers.join(" or ")} apart"
}

pub fn records(count: Size) -> Text { count.with_noun("record", "records") }

fn habit_line(catalog: Catalog, habit: Habit) -> Text {
  names = habit.named.map(attribute => copy catalog.columns[attribute]).join(" and ")
  kind = if habit.has_several_values { ", with several values" } else { "" }
  "{habit.tally.searches.size.with_noun("search", "searches")} by {names}{kind}: "
    + reads_of(habit, catalog.placement)
}

// During a reshuffle, or with several values, searches by the same attributes differ in how many
// buckets they read.
fn reads_of(habit: Habit, placement: Placement) -> Text {
  if placement.reshuffle is none and not habit.has_several_values {
    return "{placement.layout.reads(habit.named).with_noun("bucket", "buckets")} each"
  }

  "{average_reads(habit.tally, placement)} buckets on average"
}

fn shares(catalog: Catalog, layout: Layout) -> Text {
  names = catalog.attributes()
  List.filled_by(names.size, at => "{names[at]}={layout.share_of(at)}").join(" ")
}

fn expected_reads(tally: Tally, placement: Placement) -> Text {
  if tally.searches.is_empty() { return "no searches are recorded" }
  "expected reads: {average_reads(tally, placement)} buckets a search"
}

fn average_reads(tally: Tally, placement: Placement) -> Text {
  require not tally.searches.is_empty()

  (placement.expected(layout => tally.reads(layout)) / F64(tally.searches.size)).to_fixed(2)
}
