// Records, and what a search asks of them.
import ./problem { Refused }

pub type Record = List<Text>  // A value for each of the store's columns.

const max_values = 500  // For one column.
const max_span_digits = 9

// For each column, the values of which a record must have one. With no values, any will do.
pub data Query { values: List<Set<Text>> }

// Reads terms such as "country=Peru", and spans such as "year=1950..1969".
pub fn Query.parse(columns: [Text], terms: [Text], spans: [Text] = []) -> Query {
  claim if succeeds { result.values.size == columns.size }

  // It asks for what each term and each span says, and for nothing else.
  claim if succeeds { result.asks_for(columns, terms, spans) }
  claim if succeeds {
    are_well_formed(columns, terms, spans) and every values in result.values { values.size <= 500 }
  }

  // It only refuses a term or a span that names no column, a bad span, or too many values.
  claim if fails {
    not are_well_formed(columns, terms, spans) or any name in columns {
      any values: Set<Text> { are_too_many(values, name, terms, spans) }
    }
  }

  var query = Query { values: List.filled(columns.size, Set<Text>()) }
  for at, term in terms {
    invariant query.asks_for(columns, terms[..at], []) and are_well_formed(columns, terms[..at], [])
    invariant every values in query.values { values.size <= 500 }

    (column, value) = split(term, columns, "NAME=VALUE")
    query.values[column].add(value)
    prove query.asks_for(columns, terms[..at + 1], [])
    prove if query.values[column].size > 500 {
      are_too_many(query.values[column], columns[column], terms, spans)
    }

    limit(query.values[column], columns[column])
  }

  for at, span in spans {
    invariant query.asks_for(columns, terms, spans[..at])
      and are_well_formed(columns, terms, spans[..at])
    invariant every values in query.values { values.size <= 500 }

    (column, low, high) = parse_span(span, columns)
    spec before = query
    add_numbers(edit query.values[column], low, high)
    prove every value in query.values[column] {
      is_given(value, columns[column], terms, spans)
    } by {
      prove before.values[column].has(value) or covers(span, columns[column], value)
    }

    prove if query.values[column].size > 500 {
      are_too_many(query.values[column], columns[column], terms, spans)
    }

    limit(query.values[column], columns[column])
    prove every value: Text {
      query.values[column].has(value)
        == (before.values[column].has(value) or covers(span, columns[column], value))
    }

    prove every name: Text, value: Text {
      is_given(value, name, terms, spans[..at + 1])
        == (is_given(value, name, terms, spans[..at]) or covers(span, name, value))
    }
  }

  query
}

// Returns the position of the column that a term names, and what follows its first =.
pub fn split(term: Text, columns: [Text], form: Str) -> (Size, Text) {
  claim succeeds == names_a_column(term, columns)
  claim if succeeds { result.0 < columns.size and is_first(columns, result.0) }
  claim if succeeds {
    every name: Text, value: Text {
      says(term, name, value) == (name == columns[result.0] and value == result.1)
    }
  }

  (name, some(rest)) = term.cut('=') else fail Refused { why: "\"{term}\" isn't {form}" }
  column = columns.find_where(each => each == name)
    else fail Refused { why: "there's no column \"{name}\". The store has {columns.join(", ")}" }

  (column, rest)
}

// Returns the position of the column that a span names, and its lowest and highest numbers.
fn parse_span(span: Text, columns: [Text]) -> (Size, Int, Int) {
  claim succeeds == is_well_formed_span(span, columns)
  claim if succeeds { result.0 < columns.size and is_first(columns, result.0) }
  claim if succeeds {
    every name: Text, value: Text {
      covers(span, name, value)
        == (name == columns[result.0] and is_between(value, result.1, result.2))
    }
  }

  (column, range) = split(span, columns, "NAME=LOW..HIGH")
  (low, high) = parse_range(range) else fail Refused {
    why: "\"{span}\" isn't a span. LOW and HIGH have 1 to {max_span_digits} digits, with no sign "
      + "or leading zero, and LOW is at most HIGH",
  }

  prove says(span, columns[column], range) and is_range(range, low, high)
  (column, low, high)
}

fn parse_range(text: Str) -> (Int, Int)? {
  claim if result is some((low, high)) { is_range(text, low, high) }
  claim every low: Int, high: Int {
    if is_range(text, low, high) { result == (low, high) }
  }

  (first, second) = text.cut_text("..")
  low = try parse_bound(first)
  high = try parse_bound(try second)
  if low <= high { (low, high) } else { none }
}

fn parse_bound(digits: Str) -> Int? {
  number = try digits.parse_digits(10)
  if digits.size <= max_span_digits and digits == "{number}" { number } else { none }
}

// Stops early once there are too many values, since a span can have a billion.
fn add_numbers(edit values: Set<Text>, low: Int, high: Int) {
  claim every value in values { (old values).has(value) or is_between(value, low, high) }
  claim values.size > 500 or every value: Text {
    values.has(value) == ((old values).has(value) or is_between(value, low, high))
  }

  for number in low..high + 1 {
    if values.size > max_values { return }
    values.add("{number}")
  }
}

fn limit(values: Set<Text>, name: Str) {
  if values.size > max_values {
    fail Refused { why: "{name} is given more than {max_values} different values" }
  }
}

// Whether a term is this name, its first =, and this value.
pub spec fn says(term: Text, name: Text, value: Text) -> Bool {
  not name.has('=') and term.bytes == name.bytes + ['='] + value.bytes
}

pub spec fn names_a_column(term: Text, columns: [Text]) -> Bool {
  term.has('=') and columns.any(column => column == term.cut('=').0)
}

// Whether a text is these two numbers in plain digits, with two dots between them.
spec fn is_range(text: Str, low: Int, high: Int) -> Bool {
  0 <= low <= high <= 999_999_999 and text.bytes == decimal(low) + ['.', '.'] + decimal(high)
}

spec fn is_between(value: Text, low: Int, high: Int) -> Bool {
  any number in low..=high { value.bytes == signed_decimal(number) }
}

// Whether a span gives this value to the column of this name.
spec fn covers(span: Text, name: Text, value: Text) -> Bool {
  any range: Text, low: Int, high: Int {
    says(span, name, range) and is_range(range, low, high) and is_between(value, low, high)
  }
}

spec fn is_well_formed_span(span: Text, columns: [Text]) -> Bool {
  names_a_column(span, columns) and any name: Text, range: Text, low: Int, high: Int {
    says(span, name, range) and is_range(range, low, high)
  }
}

// Whether each term and span names a column, and each span has a range.
spec fn are_well_formed(columns: [Text], terms: [Text], spans: [Text]) -> Bool {
  (every term in terms { names_a_column(term, columns) })
    and every span in spans { is_well_formed_span(span, columns) }
}

spec fn is_given(value: Text, name: Text, terms: [Text], spans: [Text]) -> Bool {
  (any term in terms { says(term, name, value) }) or any span in spans { covers(span, name, value) }
}

spec fn are_too_many(values: Set<Text>, name: Text, terms: [Text], spans: [Text]) -> Bool {
  values.size > 500 and every value in values { is_given(value, name, terms, spans) }
}

// Whether no earlier column has this one's name, as in any store.
pub spec fn is_first(columns: [Text], column: Int) -> Bool {
  0 <= column < columns.size and every earlier in 0..column { columns[earlier] != columns[column] }
}

// Whether each column has just the values that are given for its name.
spec fn Query.asks_for(self, columns: [Text], terms: [Text], spans: [Text]) -> Bool {
  @values.size == columns.size and every column, values in @values {
    every value: Text {
      values.has(value)
        == (is_first(columns, column) and is_given(value, columns[column], terms, spans))
    }
  }
}

pub spec fn Query.is_met_by(self, record: [Text]) -> Bool {
  record.size == @values.size
    and every column, values in @values { values.is_empty() or values.has(record[column]) }
}

pub fn Query.matches(self, record: [Text]) -> Bool {
  require record.size == @values.size
  claim result == @is_met_by(record)

  for column, values in @values {
    if not values.is_empty() and not values.has(record[column]) { return false }
  }

  true
}
