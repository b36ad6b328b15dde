// Records, and what a search asks of them.
import ./problem { Refused }

pub type Record = List<Text>  // A value for each of the store's columns.

const max_values = 500  // For one column.
const max_span_digits = 9

// For each column, the values of which a record must have one. With no values, any will do.
pub data Query { values: List<Set<Text>> }

// Reads terms such as "country=Peru", and spans such as "year=1950..1969".
pub fn Query.parse(columns: [Text], terms: [Text], spans: [Text] = []) -> Query {
  claim if succeeds { result.values.size == columns.size }

  // It asks for what each term and each span says, and for nothing else.
  claim if succeeds {
    every term in terms { result.has_term(term, columns) }
  }

  claim if succeeds {
    every span in spans { result.has_span(span, columns) }
  }

  claim if succeeds {
    every column, values in result.values {
      values.size <= 500 and are_given(values, columns[column], terms, spans)
    }
  }

  // It only refuses a term or a span that names no column, a bad span, or too many values.
  claim if fails {
    (any term in terms { not names_a_column(term, columns) })
      or (any span in spans { not is_fair(span, columns) })
      or any name in columns {
        any values: Set<Text> { values.size > 500 and are_given(values, name, terms, spans) }
      }
  }

  var query = Query { values: List.filled(columns.size, Set<Text>()) }
  for term in terms {
    (column, value) = split(term, columns, "NAME=VALUE")
    allow(edit query.values[column], value, columns[column])
  }

  for span in spans {
    (column, range) = split(span, columns, "NAME=LOW..HIGH")
    (low, high) = parse_range(range) else fail Refused {
      why: "\"{span}\" isn't a span. LOW and HIGH have 1 to {max_span_digits} digits, with no sign "
        + "or leading zero, and LOW is at most HIGH",
    }

    for number in low..=high {
      allow(edit query.values[column], "{number}", columns[column])
    }
  }

  query
}

// Returns the position of the column that a term names, and what follows its first =.
fn split(term: Text, columns: [Text], form: Str) -> (Size, Text) {
  claim succeeds == names_a_column(term, columns)
  claim if succeeds {
    result.0 < columns.size and says(term, columns[result.0], result.1)
  }

  (name, some(rest)) = term.cut('=') else fail Refused { why: "\"{term}\" isn't {form}" }
  column = columns.find_where(each => each == name)
    else fail Refused { why: "there's no column \"{name}\". The store has {columns.join(", ")}" }

  (column, rest)
}

fn parse_range(text: Str) -> (Int, Int)? {
  claim if result is some((low, high)) { is_range(text, low, high) }
  claim every low: Int, high: Int {
    if is_range(text, low, high) { result == (low, high) }
  }

  (first, second) = text.cut_text("..")
  low = try parse_bound(first)
  high = try parse_bound(try second)
  if low <= high { (low, high) } else { none }
}

fn parse_bound(digits: Str) -> Int? {
  number = try digits.parse_digits(10)
  if digits.size <= max_span_digits and digits == "{number}" { number } else { none }
}

fn allow(edit values: Set<Text>, value: Text, name: Str) {
  values.add(value)
  if values.size > max_values {
    fail Refused { why: "{name} is given more than {max_values} different values" }
  }
}

// Whether a term is this name, its first =, and this value.
spec fn says(term: Text, name: Text, value: Text) -> Bool {
  not name.has('=') and term.bytes == name.bytes + ['='] + value.bytes
}

spec fn names_a_column(term: Text, columns: [Text]) -> Bool {
  term.has('=') and columns.any(column => column == term.cut('=').0)
}

// Whether a text is these two numbers in plain digits, with two dots between them.
spec fn is_range(text: Str, low: Int, high: Int) -> Bool {
  0 <= low <= high <= 999_999_999 and text.bytes == decimal(low) + ['.', '.'] + decimal(high)
}

spec fn spans_from(span: Text, name: Text, low: Int, high: Int) -> Bool {
  any range: Text { says(span, name, range) and is_range(range, low, high) }
}

spec fn is_fair(span: Text, columns: [Text]) -> Bool {
  any name in columns {
    any low: Int, high: Int { spans_from(span, name, low, high) }
  }
}

spec fn Query.has_term(self, term: Text, columns: [Text]) -> Bool {
  any column, name in columns {
    @values.get(column) is some(values) and any value in values { says(term, name, value) }
  }
}

spec fn Query.has_span(self, span: Text, columns: [Text]) -> Bool {
  any column, name in columns {
    @values.get(column) is some(values) and any low: Int, high: Int {
      spans_from(span, name, low, high) and every number in low..=high {
        any value in values { value.bytes == decimal(number) }
      }
    }
  }
}

// Whether some term or span gives each of these values to the column of this name.
spec fn are_given(values: Set<Text>, name: Text, terms: [Text], spans: [Text]) -> Bool {
  every value in values {
    (any term in terms { says(term, name, value) }) or any span in spans {
      any low: Int, high: Int, number: Int {
        spans_from(span, name, low, high)
          and low <= number <= high
          and value.bytes == decimal(number)
      }
    }
  }
}

pub spec fn Query.is_met_by(self, record: [Text]) -> Bool {
  record.size == @values.size
    and every column, values in @values { values.is_empty() or values.has(record[column]) }
}

pub fn Query.matches(self, record: [Text]) -> Bool {
  require record.size == @values.size
  claim result == @is_met_by(record)

  for column, values in @values {
    if not values.is_empty() and not values.has(record[column]) { return false }
  }

  true
}
