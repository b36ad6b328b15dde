// What a correction does to each record that it picks.
import ./problem { Refused }
import ./query { Record, is_first, names_a_column, says, split }

// For each column, its new value, or none to leave it alone.
pub data Correction { values: List<Text?> }

// Reads settings such as "title=Two women".
pub fn Correction.parse(columns: [Text], settings: [Text]) -> Correction {
  claim if succeeds { result.sets_just(columns, settings) }

  // It only refuses a setting that names no column, or the same one as an earlier setting.
  claim succeeds == name_different_columns(columns, settings)

  var correction = Correction { values: columns.map(_ => none) }
  for at, setting in settings {
    invariant correction.sets_just(columns, settings[..at])
      and name_different_columns(columns, settings[..at])

    (column, value) = split(setting, columns, "NAME=VALUE")
    prove says(setting, columns[column], value)
    if correction.values[column] is not none {
      spec first = correction.values[column] else ""
      prove any earlier in settings[..at] { says(earlier, columns[column], first) }
      fail Refused { why: "{columns[column]} is set twice" }
    }

    correction.values[column] = value
  }

  correction
}

// Whether each setting names a column, and no two name the same one.
spec fn name_different_columns(columns: [Text], settings: [Text]) -> Bool {
  every at, setting in settings {
    names_a_column(setting, columns) and every earlier in settings[..at] {
      not any name: Text, first: Text, second: Text {
        says(earlier, name, first) and says(setting, name, second)
      }
    }
  }
}

// Whether each column has the value that's given for its name, and none if none is.
spec fn Correction.sets_just(self, columns: [Text], settings: [Text]) -> Bool {
  @values.size == columns.size and every column, new_value in @values {
    every value: Text {
      (new_value == value)
        == (is_first(columns, column)
          and any setting in settings { says(setting, columns[column], value) })
    }
  }
}

// Whether `after` has the new value in each column that's set, and is like `before` in the rest.
pub spec fn Correction.turns(self, before: [Text], after: [Text]) -> Bool {
  before.size == @values.size
    and after.size == @values.size
    and every column, value in @values { after[column] == (value else before[column]) }
}

// Whether a record lacks any of the new values.
pub fn Correction.changes(self, record: [Text]) -> Bool {
  require record.size == @values.size
  claim result == not @turns(record, record)

  for column, new_value in @values {
    if new_value is some(value) and value != record[column] { return true }
  }

  false
}

pub fn Correction.apply(self, edit record: Record) {
  require record.size == @values.size
  claim @turns(old record, record)

  for column, new_value in @values {
    if new_value is some(value) { record[column] = value }
  }
}

// Whether `after` has just what the records in `before` turn into. Two different records that come
// to be equal are there twice.
pub spec fn Correction.turns_all(self, before: [Record], after: [Record]) -> Bool {
  (every record: Record {
    after.has(record) == any picked in before { @turns(picked, record) }
  })
    and every first: Record, second: Record, record: Record {
      if before.has(first)
          and before.has(second)
          and @turns(first, record)
          and @turns(second, record) {
        first == second or after.count_of(record) >= 2
      }
    }
}

pub fn Correction.apply_to_all(self, edit records: List<Record>) {
  proved require every record in records { record.size == @values.size }
  claim records.size == (old records).size
  claim @turns_all(old records, records)

  for edit record in records { @apply(edit record) }

  prove every i in 0..records.size {
    every j in 0..i {
      if records[i] == records[j] { records.count_of(records[j]) >= 2 }
    }
  }

  prove every i in 0..records.size {
    every record: Record {
      if @turns((old records)[i], record) { records[i] == record }
    }
  }
}
