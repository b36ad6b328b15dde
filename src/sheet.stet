// Records come in and go out as CSV, with the columns' names in the first row.
import csv
import ./problem { Refused }
import ./query { Record }

// Puts each row's cells in the order of `columns`. The header has to name each of those once.
pub fn parse(input: [u8], columns: [Text]) -> List<Record> {
  text = input.utf8() else fail Refused { why: "the input isn't UTF-8" }
  read_rows(text, columns) catch csv.ParseError(e) { fail Refused { why: "{e}" } }
}

fn read_rows(text: Str, columns: [Text]) -> List<Record> {
  var reader = csv.named_reader(text, ',')
  positions = columns.filter_map(column => reader.names.find(column))
  if positions.size != columns.size or reader.names.size != columns.size {
    fail Refused { why: "the first row has to name the columns {columns.join(", ")}" }
  }

  var records = List<Record>()
  while reader.next() { records.push(positions.map(at => copy reader.row[at])) }
  records
}

pub fn text_of(columns: [Text], records: [Record]) -> Text {
  var text = ""
  csv.add_exact_row(edit text, columns, ',', :lf)
  for record in records { csv.add_exact_row(edit text, record, ',', :lf) }
  text
}
