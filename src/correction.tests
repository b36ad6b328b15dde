const columns: List<Text> = ["country", "year", "title"]

fn corrected(settings: [Text]) -> Record {
  var record: Record = ["Peru", "1971", "Lima"]
  Correction.parse(columns, settings).apply(edit record)
  record
}

test "a correction gives each column that it names all that follows the first =" {
  expect corrected(["title=E=mc2", "country="]) == ["", "1971", "E=mc2"]
  expect corrected(["year= 1..2 "]) == ["Peru", " 1..2 ", "Lima"]
}

test "a record is changed unless it has all the values already" {
  correction = Correction.parse(columns, ["country=Peru", "title="])
  expect not correction.changes(["Peru", "1971", ""])
  expect correction.changes(["Peru", "1971", "Lima"]) and correction.changes(["peru", "1971", ""])
}

test "a setting has to name a column" {
  expect corrected(["title"]) fails Refused { why: `"title" isn't NAME=VALUE` }
  expect corrected(["year=1", "town=Lima"]) fails Refused {
    why: `there's no column "town". The store has country, year, title`,
  }
}

test "a column can't be set twice, even to the same value" {
  expect corrected(["title={each("A", "")}", "year=1", "title={each("A", "")}"]) fails Refused {
    why: "title is set twice",
  }
}
