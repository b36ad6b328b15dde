// Records in buckets. Chain 0 holds the catalog, and chain n + 1 holds bucket n.
//
// This file opens a store and reads it. Each kind of change has a part of its own, in store/.
part store/adding, store/claim_terms, store/correcting, store/removing, store/reshuffling

import bytes { Bytes }
import ./catalog { Catalog, no_match_is_missed }
import ./chains { Chains }
import ./correction { Correction }
import ./header { Chain }
import ./journal
import ./layout { Bucket, Layout, Slot }
import ./placement { Direction, a_step_stays_in_its_pair }
import ./problem { Damaged, Refused }
import ./query { Query, Record }
import ./record_lists { by_home, deal, merge }
import ./store_folder { StoreFolder }
import ./turns { Access }

const catalog_chain: Chain = 0

data SavedBucket { records: List<Record> }
SavedBucket is Bytes { is_saved = true }

// One turn at a store. A method that changes it commits the change and ends the turn.
pub type Store {
  chains: Chains,
  pub readonly catalog: Catalog,
  written: ProofOnly<SpecMap<Bucket, List<Record>>> = proof_only(SpecMap()),  // During this turn.
}

pub data Found { records: List<Record>, buckets_read: Size }

pub fn create(folder: Path, catalog: Catalog) {
  chains.create(folder, catalog.bucket_count() + 1, bytes.encode(catalog))
}

pub fn Store.open(folder: StoreFolder, access: Access) -> Store {
  var opened = Store.of(Chains.open(folder, access))
  journal.settle(opened.chains.journal_doubt(), () => { _ = opened.check() })
  if access is :writing { opened.chains.recover() }
  opened
}

fn Store.of(take opened: Chains) -> Store {
  if bytes.try_decode<Catalog>(opened.read(catalog_chain)) is some(found)
      and opened.count() == found.bucket_count() + 1 {
    return Store { chains: opened, catalog: found }
  }

  fail Damaged { what: "the catalog can't be read" }
}

// Returns the matching records, in no particular order.
pub fn Store.search(self, query: Query) -> Found {
  require query.values.size == @catalog.columns.size

  // It reads the buckets that fit and no others, each once, and keeps exactly the records that
  // match.
  claim before Store.read_bucket(_, bucket) { not Store.read_bucket(_, bucket) called }
  claim before Store.read_bucket(_, bucket) { @catalog.buckets_for(query).has(bucket) }
  claim if succeeds {
    every bucket in @catalog.buckets_for(query) { Store.read_bucket(_, bucket) returned _ }
  }

  claim if succeeds {
    every Store.read_bucket(_, _) returned held {
      every record in held {
        if query.is_met_by(record) { result.records.has(record) }
      }
    }
  }

  claim if succeeds {
    every record in result.records { query.is_met_by(record) }
  }

  // It returns each stored record that matches once, and no other.
  claim every start: Buckets, record: Record {
    if succeeds and reads_back(start) and @is_in_place(record, start) {
      result.records.count_of(record) == Int(@has(record, start) and query.is_met_by(record))
    }
  }

  claim if succeeds { result.buckets_read == Store.read_bucket.calls.size }

  var found = Found { records: [], buckets_read: 0 }
  buckets = @catalog.buckets_for(query)
  for at, bucket in buckets {
    invariant every start: Buckets, record: Record {
      if reads_back(start) and @is_in_place(record, start) {
        found.records.count_of(record) == Int(
          @has(record, start)
            and query.is_met_by(record)
            and buckets[..at].has(@catalog.home_of(record))
        )
      }
    }

    var records = @read_bucket(bucket)
    records.retain(record => query.matches(record))
    found.records.append(records)
    found.buckets_read += 1
  }

  prove every record: Record {
    if query.is_met_by(record) { buckets.has(@catalog.home_of(record)) }
  } by {
    no_match_is_missed(@catalog, query, record)
  }

  found
}

pub fn Store.each_record(self, visit: fn(Record)) {
  for bucket in 0..@catalog.bucket_count() {
    for record in @read_bucket(bucket) { visit(record) }
  }
}

// Fails unless every page is sound, and every record is in its own bucket, once. Returns the number
// of records in the fullest bucket.
pub fn Store.check(self) -> Size {
  @chains.check()
  var total = 0, fullest = 0
  for bucket in 0..@catalog.bucket_count() {
    records = @read_bucket(bucket)
    if records.any(record => @catalog.home_of(record) != bucket) {
      fail Damaged { what: "bucket {bucket} has a record that belongs in another" }
    }

    if Set.of(records).size < records.size {
      fail Damaged { what: "bucket {bucket} has a record twice" }
    }

    total += records.size
    fullest = max(fullest, records.size)
  }

  if total != @catalog.record_count {
    fail Damaged {
      what: "the catalog counts {@catalog.record_count} records, and there are {total}",
    }
  }

  fullest
}

fn Store.read_bucket(self, bucket: Bucket) -> List<Record> {
  claim if succeeds {
    every record in result { record.size == @catalog.columns.size }
  }

  claim before Chains.read(_, chain) { chain == bucket + 1 }
  claim if succeeds {
    last Chains.read returned saved and every records: List<Record> {
      if is_saved_as(records, saved) { result == records }
    }
  }

  contents = @chains.read(bucket + 1)
  if contents.is_empty() { return [] }
  if bytes.try_decode<SavedBucket>(contents) is some(saved)
      and saved.records.all(record => record.size == @catalog.columns.size) {
    return saved.records
  }

  fail Damaged { what: "bucket {bucket} can't be read" }
}

fn Store.write_bucket(edit self, bucket: Bucket, take records: List<Record>) {
  claim before Chains.write(_, chain, saved) {
    chain == bucket + 1 and is_saved_as(old records, saved)
  }

  claim if succeeds {
    Chains.write returned _ and @written == (old @written).with_entry(bucket, old records)
  }

  @written = proof_only(@written.with_entry(bucket, records))
  @chains.write(
    bucket + 1,
    if records.is_empty() { [] } else { bytes.encode(SavedBucket { records }) },
  )
}

spec fn is_saved_as(records: List<Record>, saved: [u8]) -> Bool {
  if saved.is_empty() { records.is_empty() } else { bytes.spells(saved, SavedBucket { records }) }
}

// The buckets and the catalog are committed together.
fn Store.commit(take self) {
  claim before Chains.write(_, chain, saved) {
    chain == catalog_chain and bytes.spells(saved, old @catalog)
  }

  claim before Chains.commit(_) { Chains.write returned _ }
  claim if succeeds { Chains.commit returned _ }
  claim if fails Refused(_) { Chains.commit never called }

  @chains.write(catalog_chain, bytes.encode(@catalog))
  @chains.commit()
}
