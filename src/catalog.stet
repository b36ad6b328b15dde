// What a store knows about itself, and so which bucket each record belongs in.
import bytes { Bytes }
import xxh
import ./layout { Bucket, Known, Layout, max_bits }
import ./placement { Placement, home_is_read }
import ./problem { Refused }
import ./query { Query }

// The first columns are the attributes. The rest are stored, but have no part in the address.
pub data Catalog { columns: List<Text>, placement: Placement, record_count: Size = 0 }
  where placement.layout.attribute_count <= columns.size

pub Catalog is Bytes { is_saved = true }

// Takes attributes such as "country=3", which has three bits, and the names of the other columns.
pub fn Catalog.parse(attributes: [Text], fields: [Text]) -> Catalog {
  var columns = List<Text>(), shares = List<Int>()
  for attribute in attributes {
    (name, digits) = attribute.cut('=')
    share = digits?.to_int() else fail Refused { why: "\"{attribute}\" isn't NAME=BITS" }
    columns.push(name)
    shares.push(share)
  }

  columns.extend(fields)
  for at, name in columns {
    if name.is_empty() or name.has('=') or name.starts_with("-") {
      fail Refused { why: "a name can't be empty, have a = in it or start with a -" }
    }

    if columns[..at].has(name) { fail Refused { why: "{name} is given twice" } }
  }

  layout = Layout.of_shares(shares)
    else fail Refused { why: "each attribute needs at least 1 bit, and they can share {max_bits}" }

  Catalog { columns, placement: Placement.settled(layout) }
}

pub fn Catalog.attribute_count(self) -> Size { @placement.layout.attribute_count }

pub fn Catalog.attributes(self) -> [Text] { @columns[..@attribute_count()] }

pub fn Catalog.bucket_count(self) -> Bucket { @placement.layout.bucket_count() }

// The one bucket that a record belongs in.
pub fn Catalog.home_of(self, record: [Text]) -> Bucket {
  require record.size == @columns.size

  @placement.home(@hashes_of(record))
}

pub fn Catalog.buckets_for(self, query: Query) -> List<Bucket> {
  require query.values.size == @columns.size
  claim every bucket in result { @placement.should_read(@known_to(query), bucket) }
  claim every bucket in 0..@bucket_count() {
    if @placement.should_read(@known_to(query), bucket) { result.has(bucket) }
  }

  claim every i in 0..result.size {
    every j in 0..i { result[j] != result[i] }
  }

  @placement.buckets(@known_to(query))
}

// No record that matches a search belongs in a bucket that the search leaves out.
pub proof fn no_match_is_missed(catalog: Catalog, query: Query, record: List<Text>) {
  require query.values.size == catalog.columns.size, record.size == catalog.columns.size
  require query.matches(record)
  claim catalog.buckets_for(query).has(catalog.home_of(record))

  home_is_read(catalog.placement, catalog.known_to(query), catalog.hashes_of(record))
}

pub fn Catalog.hashes_of(self, record: [Text]) -> List<u32> {
  require record.size == @columns.size
  claim result.size == @attribute_count()
  claim every i in 0..result.size { result[i] == hash(record[i]) }

  record[..@attribute_count()].map(value => hash(value))
}

pub fn Catalog.known_to(self, query: Query) -> Known {
  require query.values.size == @columns.size
  claim result.size == @attribute_count()
  claim every i in 0..result.size {
    result[i] == query.values[i].keys().map(value => hash(value))
  }

  query.values[..@attribute_count()].map(values => values.map(value => hash(value)))
}

// This is part of the file format: with another hash, no saved record would be found.
pub fn hash(value: Str) -> u32 { u32.wrap(xxh.xxh64(value)) }
