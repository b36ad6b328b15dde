// Records, and what a search asks of them.
import ./problem { Refused }

pub type Record = List<Text>  // A value for each of the store's columns.

// For each column, the value that a record must have, or none if any will do.
pub data Query { values: List<Text?> }

// Reads terms such as "country=Peru".
pub fn Query.parse(columns: [Text], terms: [Text]) -> Query {
  claim if succeeds { result.values.size == columns.size }

  var values = List<Text?>.filled(columns.size, none)
  for term in terms {
    (name, some(value)) = term.cut('=') else fail Refused { why: "\"{term}\" isn't NAME=VALUE" }
    column = columns.find_where(each => each == name)
      else fail Refused { why: "there's no column \"{name}\". The store has {columns.join(", ")}" }

    if values[column] is not none { fail Refused { why: "{name} is given twice" } }
    values[column] = value
  }

  Query { values }
}

pub spec fn Query.is_met_by(self, record: [Text]) -> Bool {
  record.size == @values.size
    and every column, value in @values { value is none or value == record[column] }
}

pub fn Query.matches(self, record: [Text]) -> Bool {
  require record.size == @values.size
  claim result == @is_met_by(record)

  for column, value in @values {
    if value is some(wanted) and wanted != record[column] { return false }
  }

  true
}
