import system { FakeDisk }
import ./page
import ./page_file
import ./store_folder { find_store }

with Fs, Disk, FileInfo, FileControl = FakeDisk.new()

// Country has two bits of the address.
fn create_store(year_bits: Int = 1) -> StoreFolder {
  create("store", Catalog.parse(["country=2", "year={year_bits}"], ["title"]))
  find_store()
}

fn add(folder: StoreFolder, take records: List<Record>) -> Size {
  Store.open(folder, :writing).add(records)
}

fn search(folder: StoreFolder, terms: [Text]) -> Found {
  opened = Store.open(folder, :reading)
  opened.search(Query.parse(opened.catalog.columns, terms))
}

fn correct(folder: StoreFolder, terms: [Text], settings: [Text]) -> Size {
  opened = Store.open(folder, :writing)
  columns = copy opened.catalog.columns
  opened.correct(Query.parse(columns, terms), Correction.parse(columns, settings))
}

fn check(folder: StoreFolder) -> ignorable Size { Store.open(folder, :reading).check() }

fn loss_message(records: Size) -> Text {
  "that would lose {records.with_noun("record", "records")}, by making some equal. "
    + "Use remove for a true duplicate"
}

test "a search finds the records that match, in just the buckets that fit" {
  folder = create_store()
  expect add(folder, [["Peru", "1971", "Lima"], ["Peru", "1980", "Cusco"], ["Mali", "1971", "Gao"]])
    == 3
  expect search(folder, ["country=Peru", "year=1971"])
    == Found { records: [["Peru", "1971", "Lima"]], buckets_read: 1 }
  expect search(folder, ["country=Chad"]) == Found { records: [], buckets_read: 2 }
  expect search(folder, ["year=1980"])
    == Found { records: [["Peru", "1980", "Cusco"]], buckets_read: 4 }
  expect search(folder, ["title=Gao"])
    == Found { records: [["Mali", "1971", "Gao"]], buckets_read: 8 }
}

test "a record is stored once, however often it's added" {
  folder = create_store()
  expect add(folder, [["Peru", "1971", "Lima"], ["Peru", "1971", "Lima"]]) == 1
  expect add(folder, [["Peru", "1971", "Lima"], ["Peru", "1971", "Cusco"]]) == 1
  expect search(folder, []).records.size == 2
  expect Store.open(folder, :reading).catalog.record_count == 2
}

test "a bucket, and even a record, can be longer than a page" {
  folder = create_store()
  records: List<Record> = List.filled_by(5, n => ["Peru", "1971", "{n}".repeat(5000)])
  expect add(folder, records) == 5
  expect search(folder, ["country=Peru"]).records == records
}

test "remove takes the records that match, and no others" {
  folder = create_store()
  _ = add(folder, [["Peru", "1971", "Lima"], ["Peru", "1971", "Cusco"], ["Mali", "1980", "Lima"]])
  opened = Store.open(folder, :writing)
  expect opened.remove(Query.parse(opened.catalog.columns, ["title=Lima"])) == 2
  expect search(folder, []).records == [["Peru", "1971", "Cusco"]]
  expect check(folder) == 1
}

test "a record whose attribute is corrected is found by its new value" {
  folder = create_store()
  _ = add(folder, [["Peru", "1971", "Lima"], ["Peru", "1980", "Cusco"]])
  country = each("Mali", "Chad", "Togo", "")
  expect correct(folder, ["country=Peru", "title=Lima"], ["country={country}"]) == 1
  expect search(folder, ["country={country}", "year=1971"]).records == [[country, "1971", "Lima"]]
  expect search(folder, ["country=Peru"]).records == [["Peru", "1980", "Cusco"]]
  check(folder)
}

test "records that a correction would make equal are kept as they are" {
  folder = create_store()
  _ = add(folder, [["Peru", "1971", "Lima"], ["Peru", "1917", "Lima"], ["Peru", "971", "Lima"]])
  terms: List<Text> = if each(true, false) { ["title=Lima"] } else { ["year=1917", "year=971"] }
  before = search(folder, [])
  expect correct(folder, terms, ["year=1971"]) fails Refused { why: loss_message(2) }
  expect search(folder, []) == before
  check(folder)
}

test "check finds a record that's lost, doubled or in the wrong bucket" {
  folder = create_store()
  record: Record = ["Peru", "1971", "Lima"]
  _ = add(folder, [record])
  var opened = Store.open(folder, :writing)
  home = opened.catalog.home_of(record)

  opened.write_bucket(home, [record, record])
  expect opened.check() fails Damaged { what: "bucket {home} has a record twice" }
  opened.write_bucket(home, [])
  expect opened.check() fails Damaged { what: "the catalog counts 1 records, and there are 0" }
  opened.write_bucket(home ^ 1, [record])
  expect opened.check() fails Damaged {
    what: "bucket {home ^ 1} has a record that belongs in another",
  }

  opened.write_bucket(home ^ 1, [["Peru"]])
  expect opened.check() fails Damaged { what: "bucket {home ^ 1} can't be read" }
}

test "check finds a page that two chains share" {
  folder = create_store()
  var pages = page_file.PageFile.open(folder, :writing)
  pages.write(1, page.Page { next: 2, payload: bytes.encode(Catalog.parse(["a=3"], [])) })
  pages.commit()
  _ = take pages
  expect check(folder) fails Damaged { what: "page 2 is in two chains" }
}

test "a catalog for another number of buckets is damaged" {
  chains.create("store", each(8, 10), bytes.encode(Catalog.parse(["a=3"], [])))
  expect Store.open(find_store(), :reading) fails Damaged { what: "the catalog can't be read" }
}

test "each_record visits every record once" {
  folder = create_store()
  records: List<Record> = List.filled_by(100, n => ["{n / 10}", "{n % 10}", ""])
  _ = add(folder, records)
  opened = Store.open(folder, :reading)
  expect Set.of(records.map(record => opened.catalog.home_of(record))).size == 8

  var visited = List<Record>()
  opened.each_record(record => visited.push(record))
  expect visited.sorted() == records
}

// With so few values, generated records and searches often meet. Long titles overflow their pages.
type Value = Int where 0 <= it < 5
data Picture { country: Value, year: Value, title: Value }
type Values = List<Value> where it.size <= 3
data Wanted { country: Values = [], year: Values = [], title: Values = [] }
data Settings { country: Value? = none, year: Value? = none, title: Value? = none }
type SmallSlot = Int where 0 <= it < 4
type FewPairs = Int where 1 <= it <= 5

type Step =
  | add(List<Picture>)
  | remove(Wanted)
  | correct(Wanted, Settings)
  | search(Wanted)
  | reshuffle(SmallSlot, Direction, FewPairs)  // Takes the one that's under way, if there is one.

fn title_text(title: Value) -> Text { "t".repeat(title * 700) }

fn Picture.record(self) -> Record { ["{@country}", "{@year}", title_text(@title)] }

fn Wanted.query(self) -> Query {
  Query {
    values: [
      Set.of(@country.map(n => "{n}")),
      Set.of(@year.map(n => "{n}")),
      Set.of(@title.map(n => title_text(n))),
    ],
  }
}

fn Wanted.covers(self, picture: Picture) -> Bool {
  (@country.is_empty() or @country.has(picture.country))
    and (@year.is_empty() or @year.has(picture.year))
    and (@title.is_empty() or @title.has(picture.title))
}

fn Settings.correction(self) -> Correction {
  Correction {
    values: [@country.map(n => "{n}"), @year.map(n => "{n}"), @title.map(n => title_text(n))],
  }
}

fn Settings.given_to(self, picture: Picture) -> Picture {
  Picture {
    country: @country else picture.country,
    year: @year else picture.year,
    title: @title else picture.title,
  }
}

fn expect_correction(
  folder: StoreFolder,
  wanted: Wanted,
  settings: Settings,
  edit model: Set<Picture>,
) {
  before = copy Fs.files
  corrected = Set.of(model.map(picture => {
    if wanted.covers(picture) { settings.given_to(picture) } else { picture }
  }))

  if corrected.size < model.size {
    why = loss_message(model.size - corrected.size)
    expect Store.open(folder, :writing)
      .correct(wanted.query(), settings.correction()) fails Refused { why }
    expect Fs.files == before
  } else {
    expect Store.open(folder, :writing).correct(wanted.query(), settings.correction())
      == model.count(picture => wanted.covers(picture) and settings.given_to(picture) != picture)
    model = corrected
  }
}

fn reshuffle_some(folder: StoreFolder, slot: Slot, direction: Direction, pairs: Size) {
  opened = Store.open(folder, :writing)
  layout = copy opened.catalog.placement.layout
  if opened.catalog.placement.reshuffle is none
      and layout.handing_over(slot, 1 - layout.owners[slot]) is some(target) {
    opened.start_reshuffle(target, slot)
  } else {
    _ = take opened
  }

  Store.open(folder, :writing).reshuffle(direction, pairs)
}

fn expect_search(folder: StoreFolder, wanted: Wanted, model: Set<Picture>) {
  expected = model.filter(picture => wanted.covers(picture)).map(picture => picture.record())
  expect Store.open(folder, :reading).search(wanted.query()).records.sorted() == expected.sorted()
}

// Adds a picture for each country and year, and returns them.
fn add_grid(folder: StoreFolder) -> List<Picture> {
  pictures = List.filled_by(25, n => Picture { country: n / 5, year: n % 5, title: n % 3 })
  _ = add(folder, pictures.map(picture => picture.record()))
  pictures
}

test "the store agrees with a plain set, through any reshuffles" (steps: List<Step>) {
  folder = create_store(year_bits: 2)
  var model = Set<Picture>()
  for step in steps {
    match step {
      :add(pictures) => {
        size_before = model.size
        model.extend(pictures)
        expect add(folder, pictures.map(picture => picture.record())) == model.size - size_before
      }
      :remove(wanted) => {
        expect Store.open(folder, :writing).remove(wanted.query())
          == model.count(picture => wanted.covers(picture))
        model.retain(picture => not wanted.covers(picture))
      }
      :correct(wanted, settings) => expect_correction(folder, wanted, settings, edit model)
      :search(wanted) => expect_search(folder, wanted, model)
      :reshuffle(slot, direction, pairs) => reshuffle_some(folder, slot, direction, pairs)
    }

    check(folder)
  }

  expect_search(folder, Wanted {}, model)
}

test "every search is exact after each pair of a reshuffle, either way, whichever bit moves" {
  folder = create_store(year_bits: 2)
  pictures = add_grid(folder)
  slot = each(0..4)
  choices: List<Values> = [[], [0], [1], [2], [3], [4], [0, 3], [4, 1, 2]]
  almost_and_back = List.filled(7, Direction.forwards) + List.filled(7, Direction.backwards)
  for direction in almost_and_back + List.filled(8, Direction.forwards) {
    reshuffle_some(folder, slot, direction, 1)
    for country in choices {
      for year in choices {
        expect_search(folder, Wanted { country, year }, Set.of(pictures))
      }
    }
  }

  opened = Store.open(folder, :reading)
  expect opened.catalog.placement.layout.share_of(0) == if slot < 2 { 1 } else { 3 }
}

test "a correction moves records to their own buckets at any point of a reshuffle" {
  folder = create_store(year_bits: 2)
  pictures = add_grid(folder)
  reshuffle_some(folder, each(0..4), :forwards, each(1..8))

  var model = Set.of(pictures)
  expect_correction(folder, Wanted { country: [0, 1] }, Settings { country: 3 }, edit model)
  expect_correction(folder, Wanted { title: [2] }, Settings { year: 4, title: 4 }, edit model)
  expect model == Set.of(pictures)  // Both of those would lose some.
  expect_correction(folder, Wanted { year: [2] }, Settings { year: 4, title: 4 }, edit model)
  expect_correction(
    folder,
    Wanted { country: [1, 2], title: [0, 1, 2] },
    Settings { country: 3 },
    edit model,
  )
  expect model.count(picture => picture.country == 3) == 13
  check(folder)
  for year in 0..5 { expect_search(folder, Wanted { year: [year] }, model) }
}
