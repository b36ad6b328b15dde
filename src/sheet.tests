const columns: List<Text> = ["country", "title"]

test "columns may come in any order" {
  expect parse("title,country\r\n\"Lima, at dusk\",Peru\r\n", columns)
    == [["Peru", "Lima, at dusk"]]
}

test "what's written reads back" (pairs: List<(Text, Text)>) {
  records: List<Record> = pairs.map(((country, title)) => [country, title])
  expect parse(text_of(columns, records), columns) == records
}

test "a lone empty value isn't taken for a blank line" {
  expect parse(text_of(["title"], [[""]]), ["title"]) == [[""]]
}

test "input that doesn't fit the columns is refused" {
  expect parse(
    each("", "country\n", "country,town\n", "country,title,year\n"),
    columns,
  ) fails Refused { why: "the first row has to name the columns country, title" }
  expect parse(
    each("country,title\nPeru\n", "country,title\nPeru,\"Lima\n"),
    columns,
  ) fails Refused { .. }
  expect parse([0xff], columns) fails Refused { why: "the input isn't UTF-8" }
}
