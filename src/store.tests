import system { FakeDisk }

with Fs, Disk, FileInfo, FileControl = FakeDisk.new()

fn create_store() {
  create("store", Catalog.parse(["country=2", "year=1"], ["title"]))
}

fn add(take records: List<Record>) -> Size { Store.open("store", :writing).add(records) }

fn search(terms: [Text]) -> Found {
  opened = Store.open("store", :reading)
  opened.search(Query.parse(opened.catalog.columns, terms))
}

test "a search finds the records that match, in just the buckets that fit" {
  create_store()
  expect add([["Peru", "1971", "Lima"], ["Peru", "1980", "Cusco"], ["Mali", "1971", "Gao"]]) == 3
  expect search(["country=Peru", "year=1971"])
    == Found { records: [["Peru", "1971", "Lima"]], buckets_read: 1 }
  expect search(["country=Chad"]) == Found { records: [], buckets_read: 2 }
  expect search(["year=1980"]) == Found { records: [["Peru", "1980", "Cusco"]], buckets_read: 4 }
  expect search(["title=Gao"]) == Found { records: [["Mali", "1971", "Gao"]], buckets_read: 8 }
}

test "a record is stored once, however often it's added" {
  create_store()
  expect add([["Peru", "1971", "Lima"], ["Peru", "1971", "Lima"]]) == 1
  expect add([["Peru", "1971", "Lima"], ["Peru", "1971", "Cusco"]]) == 1
  expect search([]).records.size == 2
  expect Store.open("store", :reading).catalog.record_count == 2
}

test "a bucket, and even a record, can be longer than a page" {
  create_store()
  records: List<Record> = List.filled_by(5, n => ["Peru", "1971", "{n}".repeat(5000)])
  expect add(records) == 5
  expect search(["country=Peru"]).records == records
}

test "remove takes the records that match, and no others" {
  create_store()
  _ = add([["Peru", "1971", "Lima"], ["Peru", "1971", "Cusco"], ["Mali", "1980", "Lima"]])
  opened = Store.open("store", :writing)
  expect opened.remove(Query { values: [none, none, "Lima"] }) == 2
  expect search([]).records == [["Peru", "1971", "Cusco"]]
  expect Store.open("store", :reading).check() == 1
}

test "check finds a record that's lost, doubled or in the wrong bucket" {
  create_store()
  record: Record = ["Peru", "1971", "Lima"]
  _ = add([record])
  var opened = Store.open("store", :writing)
  home = opened.catalog.home_of(record)

  opened.write_bucket(home, [record, record])
  expect opened.check() fails Damaged { what: "bucket {home} has a record twice" }
  opened.write_bucket(home, [])
  expect opened.check() fails Damaged { what: "the catalog counts 1 records, and there are 0" }
  opened.write_bucket(home ^ 1, [record])
  expect opened.check() fails Damaged {
    what: "bucket {home ^ 1} has a record that belongs in another",
  }

  opened.write_bucket(home ^ 1, [["Peru"]])
  expect opened.check() fails Damaged { what: "bucket {home ^ 1} can't be read" }
}
