// Putting records in their buckets.
part of store

// Returns how many of the records were new. One that's already there isn't stored again, so it's
// safe to repeat an add whose outcome isn't known.
pub fn Store.add(take self, take records: List<Record>) -> Size {
  // It keeps every record that was there, and puts each new one in its own bucket, once.
  claim before Store.commit(after) {
    every start: Buckets, record: Record {
      if reads_back(start) and (old self).is_in_place(record, start) {
        after.is_in_place(record, start)
          and after.has(record, start)
            == ((old self).has(record, start) or (old records).has(record))
      }
    }
  }

  claim before Store.commit(after) { after.catalog.placement == old @catalog.placement }
  claim if succeeds { Store.commit returned _ }

  added = @insert(records)
  @commit()
  added
}

// Puts each record in its own bucket, unless it's there already. Returns how many were new.
fn Store.insert(edit self, take records: List<Record>) -> Size {
  claim @catalog.columns == old @catalog.columns and @catalog.placement == old @catalog.placement
  claim every start: Buckets, record: Record {
    if succeeds and reads_back(start) and (old self).is_in_place(record, start) {
      @is_in_place(record, start)
        and @has(record, start) == ((old self).has(record, start) or (old records).has(record))
    }
  }

  claim if succeeds {
    result <= (old records).size and @catalog.record_count == old @catalog.record_count + result
  }

  // If all of them count as new, none was there already, and no two are equal.
  claim every start: Buckets, record: Record {
    if succeeds
        and result == (old records).size
        and reads_back(start)
        and (old self).is_in_place(record, start) {
      (old records).count_of(record) + Int((old self).has(record, start)) <= 1
    }
  }

  spec was = self
  arrivals = by_home(@catalog, records).into_list()
  spec groups = arrivals
  prove every record: Record {
    if record.size == @catalog.columns.size {
      (old records).has(record) == any i in 0..groups.size { groups[i].1.has(record) }
    }
  }

  var added = 0
  for at, (bucket, arriving) in take arrivals {
    invariant every start: Buckets, record: Record {
      if reads_back(start) and was.is_in_place(record, start) {
        @is_in_place(record, start)
          and @has(record, start)
            == (was.has(record, start) or any done in 0..at { groups[done].1.has(record) })
      }
    }

    invariant added <= groups[..at].sum(group => group.1.size)
    invariant every start: Buckets, record: Record {
      every done in 0..at {
        if added == groups[..at].sum(group => group.1.size)
            and reads_back(start)
            and was.is_in_place(record, start)
            and groups[done].1.has(record) {
          groups[done].1.count_of(record) == 1 and not was.has(record, start)
        }
      }
    }

    var held = @read_bucket(bucket)
    size_before = held.size
    merge(edit held, arriving)
    added += held.size - size_before
    @write_bucket(bucket, held)
  }

  @catalog.record_count += added
  added
}
