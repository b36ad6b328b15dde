// The latest searches, and how many buckets they would read with any layout.
import bytes { Bytes }
import ./catalog { Catalog }
import ./layout { Attribute, Known, Layout, one_value_each_is_one_way }
import ./placement { Placement }
import ./query { Query }

pub const remembered_searches = 1000

pub type Named = List<Attribute>  // The attributes that one search named, in rising order.

// With one value for each attribute, any values cost the same. So a search only keeps its hashes if
// it gave some attribute several.
pub data Search { named: Named, known: Known = [] }

pub Search is Bytes {
  version = 2
  fn upgrade(take named: Named) -> Search { Search { named } }
}

pub fn Search.of(take known: Known) -> Search {
  claim every attribute, hashes in old known {
    result.named.has(attribute) == not hashes.is_empty()
  }

  claim result.has_several_values() == (old known).any(hashes => hashes.size > 1)
  claim if result.has_several_values() { identical(result.known, old known) }

  var named = List<Attribute>()
  for attribute, hashes in known {
    if not hashes.is_empty() { named.push(attribute) }
  }

  if known.any(hashes => hashes.size > 1) { Search { named, known } } else { Search { named } }
}

pub fn Search.has_several_values(self) -> Bool { not @known.is_empty() }

// How many buckets it would read, with this layout.
pub fn Search.reads(self, layout: Layout) -> Int {
  layout.reads(@named) * layout.combinations(@known)
}

pub data Tally { searches: List<Search> = [] }  // The oldest is first.
  where searches.size <= remembered_searches

pub Tally is Bytes { is_saved = true }

pub fn Tally.record(edit self, take search: Search) {
  claim @searches == (old @searches).last_items(remembered_searches - 1) + [old search]

  if @searches.size == remembered_searches { _ = @searches.remove(0) }
  @searches.push(search)
}

// How many buckets all the recorded searches would read, with this layout.
pub fn Tally.reads(self, layout: Layout) -> Int {
  // Every search counts once. It doubles its reads for each bit that it doesn't know, and makes
  // them for each way that its values set the other bits.
  claim result == @searches.sum(search => {
    (1 << layout.owners.count(owner => not search.named.has(owner)))
      * layout.combinations(search.known)
  })

  @searches.sum(search => search.reads(layout))
}

// The reads to expect, times the number of pairs. Each pair counts for the layout that it follows.
pub spec fn Tally.weighted_reads(self, placement: Placement) -> Int {
  pairs = Int(placement.layout.bucket_count() / 2)
  under_way = placement.reshuffle else return pairs * @reads(placement.layout)
  done = Int(under_way.pairs_done)
  done * @reads(under_way.target) + (pairs - done) * @reads(placement.layout)
}

// Between reshuffles, the tally charges a search with just as many reads as it really makes.
proof fn reads_are_counted_truly(catalog: Catalog, query: Query) {
  require query.values.size == catalog.columns.size, catalog.placement.reshuffle is none
  claim catalog.buckets_for(query).size
    == Search.of(catalog.known_to(query)).reads(catalog.placement.layout)

  spec known = catalog.known_to(query)
  spec layout = catalog.placement.layout
  spec search = Search.of(known)
  prove layout.owners.count(owner => known[owner].is_empty())
    == layout.owners.count(owner => not search.named.has(owner))
  if known.all(hashes => hashes.size <= 1) { one_value_each_is_one_way(layout, known, known.size) }
}

// If these are the recorded searches, that's the number of buckets they'd read if they were made
// again, in any store that isn't reshuffling.
pub proof fn reads_are_real(tally: Tally, catalog: Catalog, queries: [Query]) {
  require catalog.placement.reshuffle is none, queries.size == tally.searches.size
  require every at, query in queries {
    query.values.size == catalog.columns.size
      and Search.of(catalog.known_to(query)) == tally.searches[at]
      and catalog.buckets_for(query) returns _
  }

  claim tally.reads(catalog.placement.layout)
    == queries.sum(query => catalog.buckets_for(query).size)

  prove every at, query in queries {
    catalog.buckets_for(query).size == tally.searches[at].reads(catalog.placement.layout)
  } by {
    reads_are_counted_truly(catalog, query)
  }
}

// The searches that named the same attributes, with several values or without.
pub data Habit { named: Named, has_several_values: Bool, tally: Tally }

// The commonest is first. Of two that differ in nothing else, the one with several values is last.
pub fn Tally.habits(self) -> List<Habit> {
  @searches
    .group_by(search => (copy search.named, search.has_several_values()))
    .map(((named, has_several_values), searches) => {
      Habit { named, has_several_values, tally: Tally { searches } }
    })
    .sorted_by(habit => (-habit.tally.searches.size, habit.named[..], habit.has_several_values))
}
