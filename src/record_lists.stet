// Sorts lists of records into buckets, and merges them. Nothing here reads or writes a store.
import ./catalog { Catalog }
import ./layout { Bucket }
import ./problem { Damaged }
import ./query { Record }

// Groups records by the bucket that each belongs in.
pub fn by_home(catalog: Catalog, take records: List<Record>) -> Map<Bucket, List<Record>> {
  claim are_grouped(old records, result, catalog)
  claim result.values().sum(group => group.size) == (old records).size
  claim every _, group in result {
    every record in group { group.count_of(record) == (old records).count_of(record) }
  }

  var groups = Map<Bucket, List<Record>>()
  for at, record in take records {
    invariant are_grouped((old records)[..at], groups, catalog)
    invariant groups.values().sum(group => group.size) == at
    invariant every member: Record {
      if member.size == catalog.columns.size {
        (groups.get(catalog.home_of(member)) else []).count_of(member)
          == (old records)[..at].count_of(member)
      }
    }

    groups.get_or_insert(catalog.home_of(record), []).push(record)
  }

  groups
}

// Whether each record is in the group for its own bucket, and the groups have nothing else.
pub spec fn are_grouped(
  records: [Record],
  groups: Map<Bucket, List<Record>>,
  catalog: Catalog,
) -> Bool {
  (every record in records {
    record.size == catalog.columns.size
      and groups.get(catalog.home_of(record)) is some(group)
      and group.has(record)
  })
    and every bucket, group in groups {
      every record in group {
        records.has(record)
          and record.size == catalog.columns.size
          and catalog.home_of(record) == bucket
      }
    }
}

// Shares the records of a pair of buckets between the two.
pub fn deal(
  catalog: Catalog,
  take records: List<Record>,
  low: Bucket,
  high: Bucket,
) -> (List<Record>, List<Record>) {
  claim if succeeds { is_permutation(result.0 + result.1, old records) }
  claim if succeeds {
    every record in result.0 { catalog.home_of(record) == low }
  }

  claim if succeeds {
    every record in result.1 { catalog.home_of(record) == high }
  }

  var low_records = List<Record>(), high_records = List<Record>()
  for record in take records {
    home = catalog.home_of(record)
    if home == low {
      low_records.push(record)
    } else if home == high {
      high_records.push(record)
    } else {
      fail Damaged { what: "bucket {low} or {high} has a record that belongs in another" }
    }
  }

  (low_records, high_records)
}

// Leaves one copy of each record that's in either list.
pub fn merge(edit held: List<Record>, take arriving: List<Record>) {
  claim every record: Record {
    held.count_of(record) == Int((old held).count_of(record) > 0 or (old arriving).has(record))
  }

  spec offered = (old held).size + (old arriving).size
  claim held.size <= offered
  claim every record: Record {
    if held.size == offered {
      (old held).count_of(record) + (old arriving).count_of(record) <= 1
    }
  }

  held.append(arriving)
  held.sort()
  proof dedup_leaves_one_of_each(held)
  held.dedup()
}

proof fn dedup_leaves_one_of_each(sorted: [Record]) {
  require every i in 0..sorted.size {
    every j in 0..i { not (sorted[i] < sorted[j]) }
  }

  claim every record: Record { sorted.deduped().count_of(record) == Int(sorted.has(record)) }
  claim sorted.deduped().size < sorted.size or sorted.deduped() == sorted

  if sorted.last() is some(last) {
    rest = sorted[..sorted.size - 1]
    dedup_leaves_one_of_each(rest)
    prove sorted.deduped() == if rest.has(last) { rest.deduped() } else { rest.deduped() + [last] }
  }
}
