// Moving records as a bit changes hands.
part of store

// Starts to move to a layout in which the bit at `slot` has another owner.
pub fn Store.start_reshuffle(take self, take target: Layout, slot: Slot) {
  proved require @catalog.placement.layout.differs_only_at(target, slot)
  claim before Store.commit(after) {
    every start: Buckets, record: Record { keeps(old self, after, record, start) }
  }

  claim before Store.commit(after) { after.catalog.placement.destination(:forwards) == old target }
  claim if succeeds { Store.commit returned _ }

  @catalog.placement = @catalog.placement.starting(target, slot)
  @commit()
}

// Deals up to this many pairs of buckets again. Their records and the reshuffle's progress are
// committed together, so no run ever sees one without the other.
pub fn Store.reshuffle(take self, direction: Direction, pairs: Int) {
  claim before Store.commit(after) {
    every start: Buckets, record: Record {
      if reads_back(start) { keeps(old self, after, record, start) }
    }
  }

  claim before Store.commit(after) {
    after.catalog.placement.destination(direction) == old @catalog.placement.destination(direction)
  }

  claim if succeeds { Store.commit returned _ }

  spec was = self
  for _ in 0..pairs {
    invariant @catalog.columns == was.catalog.columns
    invariant if @catalog.placement.reshuffle is some(under_way) {
      @catalog.placement.layout == was.catalog.placement.layout
        and was.catalog.placement.reshuffle is some(at_first)
        and under_way.target == at_first.target
    }

    invariant @catalog.placement.destination(direction)
      == was.catalog.placement.destination(direction)
    invariant every start: Buckets, record: Record {
      if reads_back(start) { keeps(was, self, record, start) }
    }

    (low, high) = @catalog.placement.next_pair(direction) else break
    spec before = self
    records = @read_bucket(low) + @read_bucket(high)
    @catalog.placement = @catalog.placement.advanced(direction)
    (low_records, high_records) = deal(@catalog, records, low, high)
    @write_bucket(low, low_records)
    @write_bucket(high, high_records)
    prove every start: Buckets, record: Record {
      if reads_back(start) and before.is_in_place(record, start) {
        @is_in_place(record, start) and @has(record, start) == before.has(record, start)
      }
    } by {
      a_step_stays_in_its_pair(
        before.catalog.placement,
        direction,
        low,
        high,
        before.catalog.hashes_of(record),
      )
    }
  }

  @commit()
}

// Whether a record that was in place still is, and hasn't been lost or made up.
spec fn keeps(before: Store, after: Store, record: Record, start: Buckets) -> Bool {
  if before.is_in_place(record, start) {
    after.is_in_place(record, start) and after.has(record, start) == before.has(record, start)
  }
}
