// Moves bits until no move saves reads. Each group of buckets is a turn of its own at the store, so
// other commands carry on in between, and a later run can finish what this one began.
import ./output { print_line }
import ./planner { Census }
import ./report
import ./store { Store }
import ./tally

// Stops early, perhaps halfway through a reshuffle, once it has done `max_groups` groups.
pub fn tune(folder: Path, pairs_per_group: Int, max_groups: Int?) {
  var groups_done = 0, census: Census? = none
  while groups_done != max_groups {
    opened = Store.open(folder, :writing)
    if opened.catalog.placement.reshuffle is not none {
      opened.reshuffle(:forwards, pairs_per_group)
      groups_done += 1
    } else if census is some(counted) {
      decision = start_best_handover(opened, folder, counted)
      print_line(decision.explanation)
      if not decision.has_started { return }
    } else {
      // This reads every bucket, so it shares its turn with searches.
      _ = take opened
      census = take_census(folder)
    }
  }
}

data Decision { has_started: Bool, explanation: Text }

fn start_best_handover(take opened: Store, folder: Path, census: Census) -> Decision {
  catalog = copy opened.catalog
  searches = tally.load(folder, catalog.attribute_count())
  handover = planner.best_handover(catalog.placement.layout, searches, census)
    else return Decision { has_started: false, explanation: report.no_handover(catalog, searches) }

  opened.start_reshuffle(handover.target, handover.slot)
  Decision { has_started: true, explanation: report.handover(catalog, searches, handover) }
}

fn take_census(folder: Path) -> Census {
  claim before Store.open(_, access) { access is :reading }

  opened = Store.open(folder, :reading)
  var census = Census.new(opened.catalog.placement.layout)
  opened.each_record(record => census.count(opened.catalog.hashes_of(record)))
  census
}
