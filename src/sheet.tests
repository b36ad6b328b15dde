const columns: List<Text> = ["country", "title"]

test "columns may come in any order" {
  expect parse("title,country\r\n\"Lima, at dusk\",Peru\r\n", columns)
    == [["Peru", "Lima, at dusk"]]
}

test "what's written reads back" (pairs: List<(Text, Text)>) {
  records: List<Record> = pairs.map(((country, title)) => [country, title])
  if records.any(record => record.sorted() == columns) {
    expect parse(text_of(columns, records), columns) fails Refused { .. }
  } else {
    expect parse(text_of(columns, records), columns) == records
  }
}

test "a lone empty value isn't taken for a blank line" {
  expect parse(text_of(["title"], [[""]]), ["title"]) == [[""]]
}

test "input that doesn't fit the columns is refused" {
  expect parse(
    each("", "country\n", "country,town\n", "country,title,year\n"),
    columns,
  ) fails Refused { why: "the first row has to name the columns country, title" }
  expect parse(
    each("country,title\nPeru\n", "country,title\nPeru,\"Lima\n"),
    columns,
  ) fails Refused { .. }
  expect parse([0xff], columns) fails Refused { why: "the input isn't UTF-8" }
}

// A name can need quotes, span lines, or start with a byte-order mark of its own.
const odd_columns: List<Text> = ["a", "b,\n\"b\"", "\u{feff}c"]
const cells: List<Text> = odd_columns + ["\u{feff}a", "c", "x\n\u{feff}a"]

type Cell = Int where 0 <= it < 6  // A position in `cells`.

data Row { cells: [Cell; 3], has_mark: Bool, quotes_all: Bool, blank_line_first: Bool, crlf: Bool }

fn Row.values(self) -> Record { @cells.map(cell => copy cells[cell]) }

fn Row.is_header(self) -> Bool { @cells.sorted() == [0, 1, 2] }

// Only a header gets a mark, since one before any other row is a part of its first value.
fn Row.written(self) -> Text {
  spelled = @values().map(value => {
    needs_quotes = @quotes_all or value.has('\n') or value.starts_with("\u{feff}")
    if needs_quotes { "\"{value.replace("\"", "\"\"")}\"" } else { copy value }
  })

  mark = if @has_mark and @is_header() { "\u{feff}" } else { "" }
  "{mark}{spelled.join(",")}{if @crlf { "\r\n" } else { "\n" }}"
}

test "a row is refused just if it has each name once, however it's written" (rows: List<Row>) {
  var input = text_of(odd_columns, []), first_repeat: Int? = none
  for row in rows {
    if row.blank_line_first { input.add("\n") }
    if row.is_header() and first_repeat is none { first_repeat = input.count("\n") + 1 }
    input.add(row.written())
  }

  if first_repeat is some(line) {
    why = "line {line} repeats the header"
    expect parse(input, odd_columns) fails Refused { why }
  } else {
    expect parse(input, odd_columns) == rows.map(row => row.values())
  }
}

test "a header is refused in any order, with or without a mark and quotes" {
  quote = each("", "\"")
  names = each(["country", "title"], ["title", "country"]).map(name => "{quote}{name}{quote}")
  input =
    "country,title\n\"Peru\n\",Lima\n\n{each("", "\u{feff}")}{names.join(",")}{each("", "\r\n")}"
  expect parse(input, columns) fails Refused { why: "line 5 repeats the header" }
}
