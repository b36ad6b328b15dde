// Describes a store and its searches for people.
import ./catalog { Catalog }
import ./layout { Layout }
import ./planner { Handover }
import ./tally { Tally }

pub fn status(catalog: Catalog, tally: Tally) -> List<Text> {
  layout = catalog.placement.layout
  var lines: List<Text> = [
    "{records(catalog.record_count)} in {catalog.bucket_count()} buckets",
    "bits: {shares(catalog, layout)}",
  ]

  for (named, count) in tally.habits() {
    names = named.map(attribute => copy catalog.columns[attribute]).join(" and ")
    lines.push(
      "{count.with_noun("search", "searches")} by {names}: {buckets(layout.reads(named))} each"
    )
  }

  lines.push(expected_reads(tally, layout))
  if catalog.placement.reshuffle is some(under_way) {
    lines.push(
      "reshuffling to {shares(catalog, under_way.target)}: "
        + "{under_way.pairs_done} of {catalog.bucket_count() / 2} pairs done"
    )
    if not tally.searches.is_empty() {
      lines.push("then {expected_reads(tally, under_way.target)}")
    }
  }

  lines
}

pub fn handover(catalog: Catalog, tally: Tally, chosen: Handover) -> Text {
  before = average_reads(tally, catalog.placement.layout)
  "{catalog.columns[chosen.donor]} gives a bit to {catalog.columns[chosen.taker]}: "
    + "expected reads fall from {before} to {average_reads(tally, chosen.target)}"
}

pub fn no_handover(catalog: Catalog, tally: Tally) -> Text {
  var takers = List<Text>()
  for saving in planner.savings(catalog.placement.layout, tally) {
    takers.push_unique(catalog.columns[saving.taker])
  }

  if takers.is_empty() { return "no move would lower the reads" }
  "no spare bit would tell enough values of {takers.join(" or ")} apart"
}

pub fn records(count: Size) -> Text { count.with_noun("record", "records") }

fn buckets(count: Int) -> Text { count.with_noun("bucket", "buckets") }

fn shares(catalog: Catalog, layout: Layout) -> Text {
  names = catalog.attributes()
  List.filled_by(names.size, at => "{names[at]}={layout.share_of(at)}").join(" ")
}

fn expected_reads(tally: Tally, layout: Layout) -> Text {
  if tally.searches.is_empty() { return "no searches are recorded" }
  "expected reads: {average_reads(tally, layout)} buckets a search"
}

fn average_reads(tally: Tally, layout: Layout) -> Text {
  require not tally.searches.is_empty()

  (F64(tally.reads(layout)) / F64(tally.searches.size)).to_fixed(2)
}
