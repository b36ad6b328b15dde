const columns: List<Text> = ["country", "year", "title"]

test "a record matches when it has every value that's named, exactly" {
  query = Query.parse(columns, ["title=E=mc2", "country=Peru"])
  expect query.matches(["Peru", "1971", "E=mc2"])
  expect not query.matches(["peru", "1971", "E=mc2"])
  expect not query.matches(["Peru", "1971", "E"])
  expect Query.parse(columns, []).matches(["", "", ""])
}

test "an empty value only matches an empty one" {
  query = Query.parse(columns, ["year="])
  expect query.matches(["Peru", "", "Lima"]) and not query.matches(["Peru", "1971", "Lima"])
}

test "a column that's named again takes any one of its values" {
  query = Query.parse(columns, ["country=Peru", "year=1971", "country=Mali", "year="])
  expect query.matches([each("Peru", "Mali"), each("1971", ""), "Lima"])
  expect not query.matches(["Chad", "1971", "Lima"]) and not query.matches(["Mali", "1", "Lima"])
  expect Query.parse(columns, ["year=1", "year=1"]) == Query.parse(columns, ["year=1"])
}

test "each column takes 500 different values" {
  titles = List.filled_by(500, n => "title={n}")
  query = Query.parse(columns, titles + titles + List.filled_by(500, n => "year={n}"))
  expect query.values.map(values => values.size) == [0, 500, 500]
  expect Query.parse(columns, titles + ["title=500"]) fails Refused {
    why: "title is given more than 500 different values",
  }
}

test "a term has to name a column" {
  expect Query.parse(columns, ["Peru"]) fails Refused { why: `"Peru" isn't NAME=VALUE` }
  expect Query.parse(columns, ["town=Lima"]) fails Refused {
    why: `there's no column "town". The store has country, year, title`,
  }
}

fn years_of(terms: [Text], spans: [Text]) -> List<Text> {
  Query.parse(columns, terms, spans).values[1].keys().sorted()
}

test "a span gives each whole number in plain digits, and a plain term is never one" {
  expect years_of([], ["year=8..11"]) == ["10", "11", "8", "9"]
  expect years_of([], ["year=0..0", "year=999999999..999999999"]) == ["0", "999999999"]
  expect years_of(["year=2", "year=02"], ["year=2..3", "year=1..2"]) == ["02", "1", "2", "3"]
  expect years_of(["year=1..2"], []) == ["1..2"]
}

test "a bad span is refused by name" {
  range = each(
    "",
    "..",
    "5",
    "5..",
    "..5",
    "6..5",
    "05..6",
    "5..06",
    "00..0",
    "+5..6",
    "-5..6",
    "-0..6",
    "5...6",
    "5..6..7",
    "5-6",
    " 5..6",
    "5..6 ",
    "1_0..20",
    "a..b",
    "٥..٦",
    "5=5..6",
    "999999999..1000000000",
    "1..99999999999999999999",
  )
  expect Query.parse(columns, [], ["year={range}"]) fails Refused {
    why: "\"year={range}\" isn't a span. LOW and HIGH have 1 to 9 digits, with no sign or leading "
      + "zero, and LOW is at most HIGH",
  }
}

test "a span has to name a column" {
  expect Query.parse(columns, [], ["1..2"]) fails Refused { why: `"1..2" isn't NAME=LOW..HIGH` }
  expect Query.parse(columns, [], ["day=1..2"]) fails Refused {
    why: `there's no column "day". The store has country, year, title`,
  }
}

test "spans and terms share a column's 500 values, and the widest span is refused at once" {
  expect years_of(["year=7"], ["year=1..400", "year=101..500"]).size == 500
  too_many = Refused { why: "year is given more than 500 different values" }
  expect years_of(["year=07"], ["year=1..500"]) fails too_many
  expect years_of([], ["year={each("0..500", "0..999999999")}"]) fails too_many
}
