// Records come in and go out as CSV, with the columns' names in the first row.
import csv
import ./problem { Refused }
import ./query { Record }

// Puts each row's cells in the order of `columns`. The header has to name each of those once, and
// no later row may.
pub fn parse(input: [u8], columns: [Text]) -> List<Record> {
  text = input.utf8() else fail Refused { why: "the input isn't UTF-8" }
  read_rows(text, columns) catch csv.ParseError(e) { fail Refused { why: "{e}" } }
}

fn read_rows(text: Str, columns: [Text]) -> List<Record> {
  var reader = csv.named_reader(text, ',')
  positions = columns.filter_map(column => reader.names.find(column))
  if positions.size != columns.size or reader.names.size != columns.size {
    fail Refused { why: "the first row has to name the columns {columns.join(", ")}" }
  }

  var records = List<Record>()
  marked = marked_headers(text, columns)
  loop {
    has_row = reader.next() catch e {
      if e.kind is :bare_quote and marked.has(e.line) { fail repeated_header(e.line) }
      fail e
    }

    if not has_row { return records }
    if is_header(reader.row, columns) or marked.has(reader.line) {
      fail repeated_header(reader.line)
    }

    records.push(positions.map(at => copy reader.row[at]))
  }
}

fn is_header(row: [Text], columns: [Text]) -> Bool {
  row.size == columns.size and columns.all(column => row.has(column))
}

// The lines at which a byte-order mark is followed by a header. A reader only skips a mark at its
// start. Later it takes one for a part of a cell, and a quote after it for a mistake.
fn marked_headers(text: Str, columns: [Text]) -> Set<Int> {
  var lines = Set<Int>(), start = 0
  for index, line in text.split('\n') {
    if line.starts_with("\u{feff}") {
      var reader = csv.reader(text[start..], ',')
      has_row = reader.next() catch _ { false }
      if has_row and reader.line == 1 and is_header(reader.row, columns) { lines.add(index + 1) }
    }

    start += line.size + 1
  }

  lines
}

fn repeated_header(line: Int) -> Refused { Refused { why: "line {line} repeats the header" } }

pub fn text_of(columns: [Text], records: [Record]) -> Text {
  var text = ""
  csv.add_exact_row(edit text, columns, ',', :lf)
  for record in records { csv.add_exact_row(edit text, record, ',', :lf) }
  text
}
