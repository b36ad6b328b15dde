// Moves bits until no move saves reads. Each group of buckets is a turn of its own at the store, so
// other commands carry on in between, and a later run can finish or undo what this one began.
import ./output { print_line }
import ./placement { Reshuffle }
import ./planner { Census }
import ./report
import ./store { Store }
import ./store_folder { StoreFolder }
import ./tally_cache { TallyCache }
import ./tally_file

// Stops early, perhaps halfway through a reshuffle, once it has done `max_groups` groups.
pub fn tune(folder: StoreFolder, pairs_per_group: Int, max_groups: Int?) {
  var groups_done = 0, census: Census? = none, cache = TallyCache.new()
  while groups_done != max_groups {
    opened = Store.open(folder, :writing)
    reshuffle = copy opened.catalog.placement.reshuffle
    if reshuffle is some(under_way) {
      cache = cache.refreshed(folder, opened.catalog.attribute_count())
      news = deal_group(opened, edit cache, under_way, pairs_per_group)
      if news is some(line) { print_line(line) }
      groups_done += 1
    } else if census is some(counted) {
      decision = start_best_handover(opened, folder, counted)
      print_line(decision.explanation)
      if not decision.has_started { return }
    } else {
      // This reads every bucket, so it shares its turn with searches.
      _ = take opened
      census = take_census(folder)
    }
  }
}

// Deals a group whichever way suits the searches that are recorded now. If that undoes the last of
// the reshuffle, it returns the line that says so.
fn deal_group(
  take opened: Store,
  edit cache: TallyCache,
  under_way: Reshuffle,
  pairs: Int,
) -> Text? {
  catalog = copy opened.catalog
  direction = planner.direction(catalog.placement.layout, under_way, layout => cache.reads(layout))
  opened.reshuffle(direction, pairs)
  if direction is :forwards or under_way.pairs_done > pairs { return none }
  report.undone(catalog, under_way)
}

data Decision { has_started: Bool, explanation: Text }

fn start_best_handover(take opened: Store, folder: StoreFolder, census: Census) -> Decision {
  catalog = copy opened.catalog
  tally = tally_file.load(folder, catalog.attribute_count())
  handover = planner.best_handover(catalog.placement.layout, tally, census)
    else return Decision { has_started: false, explanation: report.no_handover(catalog, tally) }

  opened.start_reshuffle(handover.target, handover.slot)
  Decision { has_started: true, explanation: report.handover(catalog, tally, handover) }
}

fn take_census(folder: StoreFolder) -> Census {
  claim before Store.open(_, access) { access is :reading }

  opened = Store.open(folder, :reading)
  var census = Census.new(opened.catalog.placement.layout)
  opened.each_record(record => census.count(opened.catalog.hashes_of(record)))
  census
}
