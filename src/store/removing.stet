// Taking records out of their buckets, for good or to be corrected.
part of store

// Removes the matching records, and returns how many there were.
pub fn Store.remove(take self, query: Query) -> Size {
  require query.values.size == @catalog.columns.size

  // It reads no bucket twice, and none that doesn't fit.
  claim before Store.read_bucket(_, bucket) {
    (old @catalog).buckets_for(query).has(bucket) and not Store.read_bucket(_, bucket) called
  }

  // It takes the matches and nothing else, and leaves every other record in its own bucket.
  claim before Store.commit(after) {
    every start: Buckets, record: Record {
      if reads_back(start) and (old self).is_in_place(record, start) {
        after.is_in_place(record, start)
          and after.has(record, start)
            == ((old self).has(record, start) and not query.is_met_by(record))
      }
    }
  }

  claim before Store.commit(after) { after.catalog.placement == old @catalog.placement }
  claim if succeeds { Store.commit returned _ }

  removed = @take_out(query, none).count
  @commit()
  removed
}

// A remove may empty the store, so the records are only kept for a correction.
data Taken { count: Size = 0, records: List<Record> = [] }

// Takes the matching records out of their buckets. With a correction, it leaves those that are
// already as they should be.
fn Store.take_out(edit self, query: Query, correction: read Correction?) -> Taken {
  require query.values.size == @catalog.columns.size
  require if correction is some(given) { given.values.size == @catalog.columns.size }
  claim @catalog.columns == old @catalog.columns and @catalog.placement == old @catalog.placement
  claim if succeeds {
    @catalog.record_count == old @catalog.record_count - result.count
  }

  claim every start: Buckets, record: Record {
    if succeeds and reads_back(start) and (old self).is_in_place(record, start) {
      @is_in_place(record, start)
        and @has(record, start)
          == ((old self).has(record, start) and not is_to_be_taken(record, query, correction))
    }
  }

  // A correction gets just the records that were taken out.
  claim if succeeds and correction is not none {
    result.records.size == result.count
      and every record in result.records { record.size == @catalog.columns.size }
  }

  claim every start: Buckets, record: Record {
    if succeeds
        and correction is not none
        and reads_back(start)
        and (old self).is_in_place(record, start) {
      result.records.has(record)
        == ((old self).has(record, start) and is_to_be_taken(record, query, correction))
    }
  }

  spec was = self
  var taken = Taken {}
  buckets = @catalog.buckets_for(query)
  for at, bucket in buckets {
    invariant every start: Buckets, other: Bucket, record: Record {
      if reads_back(start) and record.size == @catalog.columns.size {
        @held_in(other, start).count_of(record)
          == if buckets[..at].has(other) and is_to_be_taken(record, query, correction) {
            0
          } else {
            was.held_in(other, start).count_of(record)
          }
      }
    }

    invariant every start: Buckets, record: Record {
      if correction is not none and reads_back(start) and was.is_in_place(record, start) {
        taken.records.has(record)
          == (was.has(record, start)
            and is_to_be_taken(record, query, correction)
            and buckets[..at].has(@catalog.home_of(record)))
      }
    }

    var held = @read_bucket(bucket)
    prove every start: Buckets, record: Record {
      if reads_back(start) and was.is_in_place(record, start) {
        held.has(record) == (was.has(record, start) and bucket == @catalog.home_of(record))
      }
    }

    if taken.take_from(edit held, query, correction) { @write_bucket(bucket, held) }
  }

  prove every record: Record {
    if query.is_met_by(record) { buckets.has(@catalog.home_of(record)) }
  } by {
    no_match_is_missed(@catalog, query, record)
  }

  @catalog.record_count = Size.of(@catalog.record_count - taken.count)
    else fail Damaged { what: "there are more records than the catalog counts" }
  taken
}

// Returns whether any were taken.
fn Taken.take_from(
  edit self,
  edit held: List<Record>,
  query: Query,
  correction: read Correction?,
) -> Bool {
  proved require every record in held { record.size == query.values.size }
  proved require if correction is some(given) { given.values.size == query.values.size }
  claim every record: Record {
    if record.size == query.values.size {
      held.count_of(record)
        == if is_to_be_taken(record, query, correction) { 0 } else { (old held).count_of(record) }
    }
  }

  claim result or held == old held
  claim if correction is not none { @records.size - (old @records).size == @count - old @count }
  claim every record: Record {
    @records.has(record)
      == ((old @records).has(record)
        or (correction is not none
          and (old held).has(record)
          and is_to_be_taken(record, query, correction)))
  }

  size_before = held.size
  held.retain(record => {
    if not is_to_be_taken(record, query, correction) { return true }
    if correction is not none { @records.push(record) }
    false
  })

  prove held == (old held).filter(record => not is_to_be_taken(record, query, correction))
  @count += size_before - held.size
  held.size < size_before
}

// It's inline because a call for each record made a large remove slower.
inline fn is_to_be_taken(record: Record, query: Query, correction: read Correction?) -> Bool {
  proved require record.size == query.values.size
  proved require if correction is some(given) { record.size == given.values.size }
  claim result
    == (query.is_met_by(record) and not (correction is some(given) and given.turns(record, record)))

  query.matches(record) and if correction is some(given) { given.changes(record) } else { true }
}
