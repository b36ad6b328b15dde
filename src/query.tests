const columns: List<Text> = ["country", "year", "title"]

test "a record matches when it has every value that's named, exactly" {
  query = Query.parse(columns, ["title=E=mc2", "country=Peru"])
  expect query.matches(["Peru", "1971", "E=mc2"])
  expect not query.matches(["peru", "1971", "E=mc2"])
  expect not query.matches(["Peru", "1971", "E"])
  expect Query.parse(columns, []).matches(["", "", ""])
}

test "an empty value only matches an empty one" {
  query = Query.parse(columns, ["year="])
  expect query.matches(["Peru", "", "Lima"]) and not query.matches(["Peru", "1971", "Lima"])
}

test "a column that's named again takes any one of its values" {
  query = Query.parse(columns, ["country=Peru", "year=1971", "country=Mali", "year="])
  expect query.matches([each("Peru", "Mali"), each("1971", ""), "Lima"])
  expect not query.matches(["Chad", "1971", "Lima"]) and not query.matches(["Mali", "1", "Lima"])
  expect Query.parse(columns, ["year=1", "year=1"]) == Query.parse(columns, ["year=1"])
}

test "each column takes 500 different values" {
  titles = List.filled_by(500, n => "title={n}")
  query = Query.parse(columns, titles + titles + List.filled_by(500, n => "year={n}"))
  expect query.values.map(values => values.size) == [0, 500, 500]
  expect Query.parse(columns, titles + ["title=500"]) fails Refused {
    why: "title is given more than 500 different values",
  }
}

test "a term has to name a column" {
  expect Query.parse(columns, ["Peru"]) fails Refused { why: `"Peru" isn't NAME=VALUE` }
  expect Query.parse(columns, ["town=Lima"]) fails Refused {
    why: `there's no column "town". The store has country, year, title`,
  }
}
