// Giving stored records new values.
part of store

// Corrects the matching records, and returns how many of them changed. One may then belong in
// another bucket, so they're all taken out and then inserted. It's refused unless all go back in.
pub fn Store.correct(take self, query: Query, correction: Correction) -> Size {
  require query.values.size == @catalog.columns.size
  require correction.values.size == @catalog.columns.size

  // It commits the records that it didn't pick, what the picked ones turn into, and nothing else,
  // each once and in its own bucket.
  claim before Store.commit(after) {
    every start: Buckets, record: Record {
      if reads_back(start)
          and (old self).is_in_order(start)
          and record.size == after.catalog.columns.size {
        after.is_in_place(record, start)
          and after.has(record, start)
            == (((old self).has(record, start) and not query.is_met_by(record))
              or any picked: Record {
                (old self).has(picked, start)
                  and query.is_met_by(picked)
                  and correction.turns(picked, record)
              })
      }
    }
  }

  // No record is lost by becoming equal to another, picked or not.
  claim before Store.commit(after) { after.catalog.record_count == old @catalog.record_count }
  claim before Store.commit(_) {
    every start: Buckets, first: Record, second: Record, record: Record {
      if reads_back(start)
          and (old self).is_in_order(start)
          and (old self).has(first, start)
          and (old self).has(second, start)
          and becomes(first, record, query, correction)
          and becomes(second, record, query, correction) {
        first == second
      }
    }
  }

  claim before Store.commit(after) {
    after.catalog.columns == old @catalog.columns
      and after.catalog.placement == old @catalog.placement
  }

  claim if succeeds { Store.commit returned _ }
  claim if fails Refused(_) { Chains.commit never called }

  var records = @take_out(query, correction).records
  spec mistaken = records
  correction.apply_to_all(edit records)
  proof no_two_become_one(mistaken, self, records, query, correction)

  changed = records.size
  lost = changed - @insert(records)
  if lost > 0 { fail would_lose(lost) }
  @commit()
  changed
}

fn would_lose(records: Size) -> Refused {
  Refused {
    why: "that would lose {records.with_noun("record", "records")}, by making some equal. "
      + "Use remove for a true duplicate",
  }
}

// Whether a stored record ends up as `after`, picked or not.
spec fn becomes(before: Record, after: Record, query: Query, correction: Correction) -> Bool {
  if query.is_met_by(before) { correction.turns(before, after) } else { before == after }
}

// A correction takes out the mistaken records, and leaves the rest. Two records can only become one
// if that's among the corrected twice, or is among the rest too.
proof fn no_two_become_one(
  mistaken: [Record],
  rest: Store,
  corrected: [Record],
  query: Query,
  correction: Correction,
) {
  require correction.turns_all(mistaken, corrected)
  claim every start: Buckets, first: Record, second: Record, record: Record {
    if is_set_apart(first, mistaken, rest, query, correction, start)
        and is_set_apart(second, mistaken, rest, query, correction, start)
        and becomes(first, record, query, correction)
        and becomes(second, record, query, correction) {
      first == second or corrected.count_of(record) + Int(rest.has(record, start)) >= 2
    }
  }
}

// Whether a record is among the mistaken if the correction changes it, and otherwise among the
// rest.
spec fn is_set_apart(
  record: Record,
  mistaken: [Record],
  rest: Store,
  query: Query,
  correction: Correction,
  start: Buckets,
) -> Bool {
  if query.is_met_by(record) and not correction.turns(record, record) {
    mistaken.has(record)
  } else {
    rest.has(record, start)
  }
}
