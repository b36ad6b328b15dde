// Records in buckets. Chain 0 holds the catalog, and chain n + 1 holds bucket n.
import bytes { Bytes }
import ./catalog { Catalog, no_match_is_missed }
import ./chains { Chains }
import ./correction { Correction }
import ./header { Chain }
import ./journal
import ./layout { Bucket, Layout, Slot }
import ./placement { Direction, a_step_stays_in_its_pair }
import ./problem { Damaged, Refused }
import ./query { Query, Record }
import ./record_lists { by_home, deal, merge }
import ./store_folder { StoreFolder }
import ./turns { Access }

const catalog_chain: Chain = 0

data SavedBucket { records: List<Record> }
SavedBucket is Bytes { is_saved = true }

// One turn at a store. A method that changes it commits the change and ends the turn.
pub type Store {
  chains: Chains,
  pub readonly catalog: Catalog,
  written: ProofOnly<SpecMap<Bucket, List<Record>>> = proof_only(SpecMap()),  // During this turn.
}

// The claims follow any one record through a turn, for any `start`, which is what the buckets held
// when the turn began.
type Buckets = List<List<Record>>

spec fn Store.held_in(self, bucket: Bucket, start: Buckets) -> [Record] {
  @written.get(bucket) else (start.get(bucket) else [])
}

// What the claims assume of the chains and the disk: each bucket reads as it was last written.
spec fn reads_back(start: Buckets) -> Bool {
  every Store.read_bucket(store, bucket) returned records {
    records == store.held_in(bucket, start)
  }
}

// Whether the record is in no bucket but its own, and is there at most once.
spec fn Store.is_in_place(self, record: Record, start: Buckets) -> Bool {
  record.size == @catalog.columns.size and every bucket in 0..@catalog.bucket_count() {
    @held_in(bucket, start).count_of(record) <= Int(bucket == @catalog.home_of(record))
  }
}

// Whether that's so of every record that has a value for each column.
spec fn Store.is_in_order(self, start: Buckets) -> Bool {
  every record: Record {
    if record.size == @catalog.columns.size { @is_in_place(record, start) }
  }
}

// Whether the record is in its own bucket.
spec fn Store.has(self, record: Record, start: Buckets) -> Bool {
  record.size == @catalog.columns.size
    and @held_in(@catalog.home_of(record), start).count_of(record) > 0
}

pub data Found { records: List<Record>, buckets_read: Size }

pub fn create(folder: Path, catalog: Catalog) {
  chains.create(folder, catalog.bucket_count() + 1, bytes.encode(catalog))
}

pub fn Store.open(folder: StoreFolder, access: Access) -> Store {
  var opened = Store.of(Chains.open(folder, access))
  journal.settle(opened.chains.journal_doubt(), () => { _ = opened.check() })
  if access is :writing { opened.chains.recover() }
  opened
}

fn Store.of(take opened: Chains) -> Store {
  if bytes.try_decode<Catalog>(opened.read(catalog_chain)) is some(found)
      and opened.count() == found.bucket_count() + 1 {
    return Store { chains: opened, catalog: found }
  }

  fail Damaged { what: "the catalog can't be read" }
}

// Returns the matching records, in no particular order.
pub fn Store.search(self, query: Query) -> Found {
  require query.values.size == @catalog.columns.size

  // It reads the buckets that fit and no others, each once, and keeps exactly the records that
  // match.
  claim before Store.read_bucket(_, bucket) { not Store.read_bucket(_, bucket) called }
  claim before Store.read_bucket(_, bucket) { @catalog.buckets_for(query).has(bucket) }
  claim if succeeds {
    every bucket in @catalog.buckets_for(query) { Store.read_bucket(_, bucket) returned _ }
  }

  claim if succeeds {
    every Store.read_bucket(_, _) returned held {
      every record in held {
        if query.is_met_by(record) { result.records.has(record) }
      }
    }
  }

  claim if succeeds {
    every record in result.records { query.is_met_by(record) }
  }

  // It returns each stored record that matches once, and no other.
  claim every start: Buckets, record: Record {
    if succeeds and reads_back(start) and @is_in_place(record, start) {
      result.records.count_of(record) == Int(@has(record, start) and query.is_met_by(record))
    }
  }

  claim if succeeds { result.buckets_read == Store.read_bucket.calls.size }

  var found = Found { records: [], buckets_read: 0 }
  buckets = @catalog.buckets_for(query)
  for at, bucket in buckets {
    invariant every start: Buckets, record: Record {
      if reads_back(start) and @is_in_place(record, start) {
        found.records.count_of(record) == Int(
          @has(record, start)
            and query.is_met_by(record)
            and buckets[..at].has(@catalog.home_of(record))
        )
      }
    }

    var records = @read_bucket(bucket)
    records.retain(record => query.matches(record))
    found.records.append(records)
    found.buckets_read += 1
  }

  prove every record: Record {
    if query.is_met_by(record) { buckets.has(@catalog.home_of(record)) }
  } by {
    no_match_is_missed(@catalog, query, record)
  }

  found
}

pub fn Store.each_record(self, visit: fn(Record)) {
  for bucket in 0..@catalog.bucket_count() {
    for record in @read_bucket(bucket) { visit(record) }
  }
}

// Returns how many of the records were new. One that's already there isn't stored again, so it's
// safe to repeat an add whose outcome isn't known.
pub fn Store.add(take self, take records: List<Record>) -> Size {
  // It keeps every record that was there, and puts each new one in its own bucket, once.
  claim before Store.commit(after) {
    every start: Buckets, record: Record {
      if reads_back(start) and (old self).is_in_place(record, start) {
        after.is_in_place(record, start)
          and after.has(record, start)
            == ((old self).has(record, start) or (old records).has(record))
      }
    }
  }

  claim before Store.commit(after) { after.catalog.placement == old @catalog.placement }
  claim if succeeds { Store.commit returned _ }

  added = @insert(records)
  @commit()
  added
}

// Puts each record in its own bucket, unless it's there already. Returns how many were new.
fn Store.insert(edit self, take records: List<Record>) -> Size {
  claim @catalog.columns == old @catalog.columns and @catalog.placement == old @catalog.placement
  claim every start: Buckets, record: Record {
    if succeeds and reads_back(start) and (old self).is_in_place(record, start) {
      @is_in_place(record, start)
        and @has(record, start) == ((old self).has(record, start) or (old records).has(record))
    }
  }

  claim if succeeds {
    result <= (old records).size and @catalog.record_count == old @catalog.record_count + result
  }

  // If all of them count as new, none was there already, and no two are equal.
  claim every start: Buckets, record: Record {
    if succeeds
        and result == (old records).size
        and reads_back(start)
        and (old self).is_in_place(record, start) {
      (old records).count_of(record) + Int((old self).has(record, start)) <= 1
    }
  }

  spec was = self
  arrivals = by_home(@catalog, records).into_list()
  spec groups = arrivals
  prove every record: Record {
    if record.size == @catalog.columns.size {
      (old records).has(record) == any i in 0..groups.size { groups[i].1.has(record) }
    }
  }

  var added = 0
  for at, (bucket, arriving) in take arrivals {
    invariant every start: Buckets, record: Record {
      if reads_back(start) and was.is_in_place(record, start) {
        @is_in_place(record, start)
          and @has(record, start)
            == (was.has(record, start) or any done in 0..at { groups[done].1.has(record) })
      }
    }

    invariant added <= groups[..at].sum(group => group.1.size)
    invariant every start: Buckets, record: Record {
      every done in 0..at {
        if added == groups[..at].sum(group => group.1.size)
            and reads_back(start)
            and was.is_in_place(record, start)
            and groups[done].1.has(record) {
          groups[done].1.count_of(record) == 1 and not was.has(record, start)
        }
      }
    }

    var held = @read_bucket(bucket)
    size_before = held.size
    merge(edit held, arriving)
    added += held.size - size_before
    @write_bucket(bucket, held)
  }

  @catalog.record_count += added
  added
}

// Removes the matching records, and returns how many there were.
pub fn Store.remove(take self, query: Query) -> Size {
  require query.values.size == @catalog.columns.size

  // It reads no bucket twice, and none that doesn't fit.
  claim before Store.read_bucket(_, bucket) {
    (old @catalog).buckets_for(query).has(bucket) and not Store.read_bucket(_, bucket) called
  }

  // It takes the matches and nothing else, and leaves every other record in its own bucket.
  claim before Store.commit(after) {
    every start: Buckets, record: Record {
      if reads_back(start) and (old self).is_in_place(record, start) {
        after.is_in_place(record, start)
          and after.has(record, start)
            == ((old self).has(record, start) and not query.is_met_by(record))
      }
    }
  }

  claim before Store.commit(after) { after.catalog.placement == old @catalog.placement }
  claim if succeeds { Store.commit returned _ }

  removed = @take_out(query, none).count
  @commit()
  removed
}

// Corrects the matching records, and returns how many of them changed. One may then belong in
// another bucket, so they're all taken out and then inserted. It's refused unless all go back in.
pub fn Store.correct(take self, query: Query, correction: Correction) -> Size {
  require query.values.size == @catalog.columns.size
  require correction.values.size == @catalog.columns.size

  // It commits the records that it didn't pick, what the picked ones turn into, and nothing else,
  // each once and in its own bucket.
  claim before Store.commit(after) {
    every start: Buckets, record: Record {
      if reads_back(start)
          and (old self).is_in_order(start)
          and record.size == after.catalog.columns.size {
        after.is_in_place(record, start)
          and after.has(record, start)
            == (((old self).has(record, start) and not query.is_met_by(record))
              or any picked: Record {
                (old self).has(picked, start)
                  and query.is_met_by(picked)
                  and correction.turns(picked, record)
              })
      }
    }
  }

  // No record is lost by becoming equal to another, picked or not.
  claim before Store.commit(after) { after.catalog.record_count == old @catalog.record_count }
  claim before Store.commit(_) {
    every start: Buckets, first: Record, second: Record, record: Record {
      if reads_back(start)
          and (old self).is_in_order(start)
          and (old self).has(first, start)
          and (old self).has(second, start)
          and becomes(first, record, query, correction)
          and becomes(second, record, query, correction) {
        first == second
      }
    }
  }

  claim before Store.commit(after) {
    after.catalog.columns == old @catalog.columns
      and after.catalog.placement == old @catalog.placement
  }

  claim if succeeds { Store.commit returned _ }

  var records = @take_out(query, correction).records
  spec mistaken = records
  correction.apply_to_all(edit records)
  proof no_two_become_one(mistaken, self, records, query, correction)

  changed = records.size
  lost = changed - @insert(records)
  if lost > 0 { fail would_lose(lost) }
  @commit()
  changed
}

fn would_lose(records: Size) -> Refused {
  Refused {
    why: "that would lose {records.with_noun("record", "records")}, by making some equal. "
      + "Use remove for a true duplicate",
  }
}

spec fn becomes(before: Record, after: Record, query: Query, correction: Correction) -> Bool {
  if query.is_met_by(before) { correction.turns(before, after) } else { before == after }
}

// A correction takes out the mistaken records, and leaves the rest. Two records can only become one
// if that's among the corrected twice, or is among the rest too.
proof fn no_two_become_one(
  mistaken: [Record],
  rest: Store,
  corrected: [Record],
  query: Query,
  correction: Correction,
) {
  require correction.turns_all(mistaken, corrected)
  claim every start: Buckets, first: Record, second: Record, record: Record {
    if is_set_apart(first, mistaken, rest, query, correction, start)
        and is_set_apart(second, mistaken, rest, query, correction, start)
        and becomes(first, record, query, correction)
        and becomes(second, record, query, correction) {
      first == second or corrected.count_of(record) + Int(rest.has(record, start)) >= 2
    }
  }
}

// Whether a record is among the mistaken if the correction changes it, and otherwise among the
// rest.
spec fn is_set_apart(
  record: Record,
  mistaken: [Record],
  rest: Store,
  query: Query,
  correction: Correction,
  start: Buckets,
) -> Bool {
  if query.is_met_by(record) and not correction.turns(record, record) {
    mistaken.has(record)
  } else {
    rest.has(record, start)
  }
}

// A remove may empty the store, so the records are only kept for a correction.
data Taken { count: Size = 0, records: List<Record> = [] }

// Takes the matching records out of their buckets. With a correction, it leaves those that are
// already as they should be.
fn Store.take_out(edit self, query: Query, correction: read Correction?) -> Taken {
  require query.values.size == @catalog.columns.size
  require if correction is some(given) { given.values.size == @catalog.columns.size }
  claim @catalog.columns == old @catalog.columns and @catalog.placement == old @catalog.placement
  claim if succeeds {
    @catalog.record_count == old @catalog.record_count - result.count
  }

  claim every start: Buckets, record: Record {
    if succeeds and reads_back(start) and (old self).is_in_place(record, start) {
      @is_in_place(record, start)
        and @has(record, start)
          == ((old self).has(record, start) and not is_to_be_taken(record, query, correction))
    }
  }

  // A correction gets just the records that were taken out.
  claim if succeeds and correction is not none {
    result.records.size == result.count
      and every record in result.records { record.size == @catalog.columns.size }
  }

  claim every start: Buckets, record: Record {
    if succeeds
        and correction is not none
        and reads_back(start)
        and (old self).is_in_place(record, start) {
      result.records.has(record)
        == ((old self).has(record, start) and is_to_be_taken(record, query, correction))
    }
  }

  spec was = self
  var taken = Taken {}
  buckets = @catalog.buckets_for(query)
  for at, bucket in buckets {
    invariant every start: Buckets, other: Bucket, record: Record {
      if reads_back(start) and record.size == @catalog.columns.size {
        @held_in(other, start).count_of(record)
          == if buckets[..at].has(other) and is_to_be_taken(record, query, correction) {
            0
          } else {
            was.held_in(other, start).count_of(record)
          }
      }
    }

    invariant if correction is not none { taken.records.size == taken.count }
    invariant every record in taken.records { record.size == @catalog.columns.size }
    invariant every start: Buckets, record: Record {
      if correction is not none and reads_back(start) and was.is_in_place(record, start) {
        taken.records.has(record)
          == (was.has(record, start)
            and is_to_be_taken(record, query, correction)
            and buckets[..at].has(@catalog.home_of(record)))
      }
    }

    var held = @read_bucket(bucket)
    prove every start: Buckets, record: Record {
      if reads_back(start) and was.is_in_place(record, start) {
        held.has(record) == (was.has(record, start) and bucket == @catalog.home_of(record))
      }
    }

    if taken.take_from(edit held, query, correction) { @write_bucket(bucket, held) }
  }

  prove every record: Record {
    if query.is_met_by(record) { buckets.has(@catalog.home_of(record)) }
  } by {
    no_match_is_missed(@catalog, query, record)
  }

  @catalog.record_count = Size.of(@catalog.record_count - taken.count)
    else fail Damaged { what: "there are more records than the catalog counts" }
  taken
}

// Returns whether any were taken.
fn Taken.take_from(
  edit self,
  edit held: List<Record>,
  query: Query,
  correction: read Correction?,
) -> Bool {
  proved require every record in held { record.size == query.values.size }
  proved require if correction is some(given) { given.values.size == query.values.size }
  claim every record: Record {
    if record.size == query.values.size {
      held.count_of(record)
        == if is_to_be_taken(record, query, correction) { 0 } else { (old held).count_of(record) }
    }
  }

  claim result or held == old held
  claim if correction is not none { @records.size - (old @records).size == @count - old @count }
  claim every record: Record {
    @records.has(record)
      == ((old @records).has(record)
        or (correction is not none
          and (old held).has(record)
          and is_to_be_taken(record, query, correction)))
  }

  size_before = held.size
  held.retain(record => {
    if not is_to_be_taken(record, query, correction) { return true }
    if correction is not none { @records.push(record) }
    false
  })

  prove held == (old held).filter(record => not is_to_be_taken(record, query, correction))
  @count += size_before - held.size
  held.size < size_before
}

fn is_to_be_taken(record: Record, query: Query, correction: read Correction?) -> Bool {
  require record.size == query.values.size
  require if correction is some(given) { record.size == given.values.size }
  claim result
    == (query.is_met_by(record) and not (correction is some(given) and given.turns(record, record)))

  query.matches(record) and if correction is some(given) { given.changes(record) } else { true }
}

// Starts to move to a layout in which the bit at `slot` has another owner.
pub fn Store.start_reshuffle(take self, take target: Layout, slot: Slot) {
  proved require @catalog.placement.layout.differs_only_at(target, slot)
  claim before Store.commit(after) {
    every start: Buckets, record: Record { keeps(old self, after, record, start) }
  }

  claim before Store.commit(after) { after.catalog.placement.destination(:forwards) == old target }
  claim if succeeds { Store.commit returned _ }

  @catalog.placement = @catalog.placement.starting(target, slot)
  @commit()
}

// Deals up to this many pairs of buckets again. Their records and the reshuffle's progress are
// committed together, so no run ever sees one without the other.
pub fn Store.reshuffle(take self, direction: Direction, pairs: Int) {
  claim before Store.commit(after) {
    every start: Buckets, record: Record {
      if reads_back(start) { keeps(old self, after, record, start) }
    }
  }

  claim before Store.commit(after) {
    after.catalog.placement.destination(direction) == old @catalog.placement.destination(direction)
  }

  claim if succeeds { Store.commit returned _ }

  spec was = self
  for _ in 0..pairs {
    invariant @catalog.columns == was.catalog.columns
    invariant if @catalog.placement.reshuffle is some(under_way) {
      @catalog.placement.layout == was.catalog.placement.layout
        and was.catalog.placement.reshuffle is some(at_first)
        and under_way.target == at_first.target
    }

    invariant @catalog.placement.destination(direction)
      == was.catalog.placement.destination(direction)
    invariant every start: Buckets, record: Record {
      if reads_back(start) { keeps(was, self, record, start) }
    }

    (low, high) = @catalog.placement.next_pair(direction) else break
    spec before = self
    records = @read_bucket(low) + @read_bucket(high)
    @catalog.placement = @catalog.placement.advanced(direction)
    (low_records, high_records) = deal(@catalog, records, low, high)
    @write_bucket(low, low_records)
    @write_bucket(high, high_records)
    prove every start: Buckets, record: Record {
      if reads_back(start) and before.is_in_place(record, start) {
        @is_in_place(record, start) and @has(record, start) == before.has(record, start)
      }
    } by {
      a_step_stays_in_its_pair(
        before.catalog.placement,
        direction,
        low,
        high,
        before.catalog.hashes_of(record),
      )
    }
  }

  @commit()
}

// Whether a record that was in place still is, and hasn't been lost or made up.
spec fn keeps(before: Store, after: Store, record: Record, start: Buckets) -> Bool {
  if before.is_in_place(record, start) {
    after.is_in_place(record, start) and after.has(record, start) == before.has(record, start)
  }
}

// Fails unless every page is sound, and every record is in its own bucket, once. Returns the number
// of records in the fullest bucket.
pub fn Store.check(self) -> Size {
  @chains.check()
  var total = 0, fullest = 0
  for bucket in 0..@catalog.bucket_count() {
    records = @read_bucket(bucket)
    if records.any(record => @catalog.home_of(record) != bucket) {
      fail Damaged { what: "bucket {bucket} has a record that belongs in another" }
    }

    if Set.of(records).size < records.size {
      fail Damaged { what: "bucket {bucket} has a record twice" }
    }

    total += records.size
    fullest = max(fullest, records.size)
  }

  if total != @catalog.record_count {
    fail Damaged {
      what: "the catalog counts {@catalog.record_count} records, and there are {total}",
    }
  }

  fullest
}

fn Store.read_bucket(self, bucket: Bucket) -> List<Record> {
  claim if succeeds {
    every record in result { record.size == @catalog.columns.size }
  }

  claim before Chains.read(_, chain) { chain == bucket + 1 }
  claim if succeeds {
    last Chains.read returned saved and every records: List<Record> {
      if is_saved_as(records, saved) { result == records }
    }
  }

  contents = @chains.read(bucket + 1)
  if contents.is_empty() { return [] }
  if bytes.try_decode<SavedBucket>(contents) is some(saved)
      and saved.records.all(record => record.size == @catalog.columns.size) {
    return saved.records
  }

  fail Damaged { what: "bucket {bucket} can't be read" }
}

fn Store.write_bucket(edit self, bucket: Bucket, take records: List<Record>) {
  claim before Chains.write(_, chain, saved) {
    chain == bucket + 1 and is_saved_as(old records, saved)
  }

  claim if succeeds {
    Chains.write returned _ and @written == (old @written).with_entry(bucket, old records)
  }

  @written = proof_only(@written.with_entry(bucket, records))
  @chains.write(
    bucket + 1,
    if records.is_empty() { [] } else { bytes.encode(SavedBucket { records }) },
  )
}

spec fn is_saved_as(records: List<Record>, saved: [u8]) -> Bool {
  if saved.is_empty() { records.is_empty() } else { bytes.spells(saved, SavedBucket { records }) }
}

// The buckets and the catalog are committed together.
fn Store.commit(take self) {
  claim before Chains.write(_, chain, saved) {
    chain == catalog_chain and bytes.spells(saved, old @catalog)
  }

  claim before Chains.commit(_) { Chains.write returned _ }
  claim if succeeds { Chains.commit returned _ }

  @chains.write(catalog_chain, bytes.encode(@catalog))
  @chains.commit()
}
