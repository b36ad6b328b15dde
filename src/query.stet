// Records, and what a search asks of them.
import ./problem { Refused }

pub type Record = List<Text>  // A value for each of the store's columns.

// For each column, the value that a record must have, or none if any will do.
pub data Query { values: List<Text?> }

// Reads terms such as "country=Peru".
pub fn Query.parse(columns: [Text], terms: [Text]) -> Query {
  claim if succeeds { result.values.size == columns.size }

  // It asks for what each term says, and for nothing else.
  claim if succeeds {
    every term in terms {
      any column in 0..columns.size { says(term, columns[column], result.values[column]) }
    }
  }

  claim if succeeds {
    every column, value in result.values {
      value is none or any term in terms { says(term, columns[column], value) }
    }
  }

  // It only refuses a term that names no column, or one that an earlier term has named.
  claim succeeds == every at in 0..terms.size { is_fair(terms, at, columns) }

  var values = List<Text?>.filled(columns.size, none)
  for at, term in terms {
    invariant every done in 0..at { is_fair(terms, done, columns) }
    invariant every done in 0..at {
      columns.find_where(each => each == terms[done].cut('=').0) is some(column)
        and says(terms[done], columns[column], values[column])
    }

    invariant every column, value in values {
      value is none or any done in 0..at { says(terms[done], columns[column], value) }
    }

    (name, some(value)) = term.cut('=') else fail Refused { why: "\"{term}\" isn't NAME=VALUE" }
    column = columns.find_where(each => each == name)
      else fail Refused { why: "there's no column \"{name}\". The store has {columns.join(", ")}" }

    if values[column] is not none { fail Refused { why: "{name} is given twice" } }
    values[column] = value
  }

  Query { values }
}

// Whether a term is this name, its first =, and this value.
spec fn says(term: Text, name: Text, value: Text?) -> Bool {
  value is some(text) and not name.has('=') and term.bytes == name.bytes + ['='] + text.bytes
}

// Whether the term at this position names a column that no earlier one does.
spec fn is_fair(terms: [Text], at: Int, columns: [Text]) -> Bool {
  terms.get(at) is some(term)
    and term.has('=')
    and columns.any(column => column == term.cut('=').0)
    and every earlier in 0..at { terms[earlier].cut('=').0 != term.cut('=').0 }
}

pub spec fn Query.is_met_by(self, record: [Text]) -> Bool {
  record.size == @values.size
    and every column, value in @values { value is none or value == record[column] }
}

pub fn Query.matches(self, record: [Text]) -> Bool {
  require record.size == @values.size
  claim result == @is_met_by(record)

  for column, value in @values {
    if value is some(wanted) and wanted != record[column] { return false }
  }

  true
}
