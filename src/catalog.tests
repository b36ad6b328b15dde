test "the hash is the one that saved stores were built with" {
  expect hash("") == 0x51d8_e999 and hash("a") == 0xa98c_6e5b
}

test "only attributes choose a bucket" {
  catalog = Catalog.parse(["country=4", "year=4"], ["title"])
  expect catalog.columns == ["country", "year", "title"]
  expect catalog.home_of(["", "a", each("Lima", "Cusco")]) == 0x59
  expect catalog.buckets_for(Query.parse(catalog.columns, ["country=", "year=a"])) == [0x59]
  expect catalog.buckets_for(Query.parse(catalog.columns, ["country="])).size == 16
  expect catalog.buckets_for(Query.parse(catalog.columns, ["title=Lima"])).size == 256
}

test "columns need names of their own, and attributes need bits" {
  expect Catalog.parse([each("year", "year=", "year=two")], []) fails Refused { .. }
  expect Catalog.parse(["year=1"], ["year"]) fails Refused { why: "year is given twice" }
  expect Catalog.parse(["year=1"], [each("", "a=b", "-a")]) fails Refused {
    why: "a name can't be empty, have a = in it or start with a -",
  }

  expect Catalog.parse([each("year=0", "year=-1", "year=21")], []) fails Refused {
    why: "each attribute needs at least 1 bit, and they can share 20",
  }
}
