const columns: List<Text> = ["country", "year", "title"]

test "a record matches when it has every value that's named, exactly" {
  query = Query.parse(columns, ["title=E=mc2", "country=Peru"])
  expect query.matches(["Peru", "1971", "E=mc2"])
  expect not query.matches(["peru", "1971", "E=mc2"])
  expect not query.matches(["Peru", "1971", "E"])
  expect Query.parse(columns, []).matches(["", "", ""])
}

test "an empty value only matches an empty one" {
  query = Query.parse(columns, ["year="])
  expect query.matches(["Peru", "", "Lima"]) and not query.matches(["Peru", "1971", "Lima"])
}

test "a term has to name a column, once" {
  expect Query.parse(columns, ["Peru"]) fails Refused { why: `"Peru" isn't NAME=VALUE` }
  expect Query.parse(columns, ["year=1", "year=2"]) fails Refused { why: "year is given twice" }
  expect Query.parse(columns, ["town=Lima"]) fails Refused {
    why: `there's no column "town". The store has country, year, title`,
  }
}
