// Records, and what a search asks of them.
import ./problem { Refused }

pub type Record = List<Text>  // A value for each of the store's columns.

const max_values = 500  // For one column.

// For each column, the values of which a record must have one. With no values, any will do.
pub data Query { values: List<Set<Text>> }

// Reads terms such as "country=Peru".
pub fn Query.parse(columns: [Text], terms: [Text]) -> Query {
  claim if succeeds { result.values.size == columns.size }

  // It asks for what each term says, and for nothing else.
  claim if succeeds {
    every term in terms {
      any column in 0..columns.size {
        any value in result.values[column] { says(term, columns[column], value) }
      }
    }
  }

  claim if succeeds {
    every column, values in result.values {
      values.size <= 500 and are_given(values, columns[column], terms)
    }
  }

  // It only refuses a term that names no column, or too many values for one.
  claim if fails {
    (any term in terms { not names_a_column(term, columns) }) or any name in columns {
      any values: Set<Text> { values.size > 500 and are_given(values, name, terms) }
    }
  }

  var query = Query { values: List.filled(columns.size, Set<Text>()) }
  for term in terms {
    (column, value) = split(term, columns, "NAME=VALUE")
    allow(edit query.values[column], value, columns[column])
  }

  query
}

// Returns the position of the column that a term names, and what follows its first =.
fn split(term: Text, columns: [Text], form: Str) -> (Size, Text) {
  claim succeeds == names_a_column(term, columns)
  claim if succeeds {
    result.0 < columns.size and says(term, columns[result.0], result.1)
  }

  (name, some(rest)) = term.cut('=') else fail Refused { why: "\"{term}\" isn't {form}" }
  column = columns.find_where(each => each == name)
    else fail Refused { why: "there's no column \"{name}\". The store has {columns.join(", ")}" }

  (column, rest)
}

fn allow(edit values: Set<Text>, value: Text, name: Str) {
  values.add(value)
  if values.size > max_values {
    fail Refused { why: "{name} is given more than {max_values} different values" }
  }
}

// Whether a term is this name, its first =, and this value.
spec fn says(term: Text, name: Text, value: Text) -> Bool {
  not name.has('=') and term.bytes == name.bytes + ['='] + value.bytes
}

spec fn names_a_column(term: Text, columns: [Text]) -> Bool {
  term.has('=') and columns.any(column => column == term.cut('=').0)
}

// Whether some term gives each of these values to the column of this name.
spec fn are_given(values: Set<Text>, name: Text, terms: [Text]) -> Bool {
  every value in values {
    any term in terms { says(term, name, value) }
  }
}

pub spec fn Query.is_met_by(self, record: [Text]) -> Bool {
  record.size == @values.size
    and every column, values in @values { values.is_empty() or values.has(record[column]) }
}

pub fn Query.matches(self, record: [Text]) -> Bool {
  require record.size == @values.size
  claim result == @is_met_by(record)

  for column, values in @values {
    if not values.is_empty() and not values.has(record[column]) { return false }
  }

  true
}
