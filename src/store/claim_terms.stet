// The terms in which the store's claims are stated.
part of store

// The claims follow any one record through a turn, for any `start`, which is what the buckets held
// when the turn began.
type Buckets = List<List<Record>>

spec fn Store.held_in(self, bucket: Bucket, start: Buckets) -> [Record] {
  @written.get(bucket) else (start.get(bucket) else [])
}

// What the claims assume of the chains and the disk: each bucket reads as it was last written.
spec fn reads_back(start: Buckets) -> Bool {
  every Store.read_bucket(store, bucket) returned records {
    records == store.held_in(bucket, start)
  }
}

// Whether the record is in no bucket but its own, and is there at most once.
spec fn Store.is_in_place(self, record: Record, start: Buckets) -> Bool {
  record.size == @catalog.columns.size and every bucket in 0..@catalog.bucket_count() {
    @held_in(bucket, start).count_of(record) <= Int(bucket == @catalog.home_of(record))
  }
}

// Whether that's so of every record that has a value for each column.
spec fn Store.is_in_order(self, start: Buckets) -> Bool {
  every record: Record {
    if record.size == @catalog.columns.size { @is_in_place(record, start) }
  }
}

// Whether the record is in its own bucket.
spec fn Store.has(self, record: Record, start: Buckets) -> Bool {
  record.size == @catalog.columns.size
    and @held_in(@catalog.home_of(record), start).count_of(record) > 0
}
