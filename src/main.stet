// The command that drives the store.
import cli
import io
import system
import ./catalog { Catalog }
import ./problem { Damaged, Refused }
import ./query { Query }
import ./sheet
import ./store { Store }

// Keeps records in a hash file whose addresses mix bits from several attributes.
type Command =
  // make a store, from NAME=BITS for each attribute
  | create(store: cli.File, attributes: List<Text>, Create)
  | add(store: cli.File, csv: cli.File?)  // add the records in a CSV file, or on standard input
  | search(store: cli.File, terms: List<Text>)  // print the records that have every NAME=VALUE
  | remove(store: cli.File, terms: Terms)  // remove the records that have every NAME=VALUE
  | check(store: cli.File)  // read the whole store, and report any damage

type Terms = List<Text> where it.size > 0  // A forgotten term mustn't empty the store.

data Create {
  fields: List<Text>,  // a column that's stored, but has no part in the address
}

Command is cli.Cli
Create is cli.Cli { fields as "--field NAME" }

fn main() -> u8 {
  command = cli.read<Command>("attrhash") catch e { return cli.report(e) }
  run(command) catch e {
    return match e {
      Refused(refused) => report(2, refused.why)
      Damaged(damaged) => report(3, "the store is damaged: {damaged.what}")
      io.Error(failure) => report(1, "{failure.unquoted()}")
    }
  }

  0
}

fn run(command: Command) {
  match command {
    :create(folder, attributes, options) => create(folder.path(), attributes, options.fields)
    :add(folder, file) => add(folder.path(), file?.path())
    :search(folder, terms) => search(folder.path(), terms)
    :remove(folder, terms) => remove(folder.path(), terms)
    :check(folder) => check(folder.path())
  }
}

fn create(folder: Path, attributes: [Text], fields: [Text]) {
  catalog = Catalog.parse(as_typed(attributes), as_typed(fields))
  store.create(folder, catalog)
  Console.print("created {Int(catalog.bucket_count()).with_noun("bucket", "buckets")}")
}

fn add(folder: Path, file: Path?) {
  // The input comes before the lock, since it may be piped from a search of the same store.
  input = io.reader_or_stdin(file).read_all()
  opened = Store.open(folder, :writing)
  records = sheet.parse(input, opened.catalog.columns)
  offered = records.size
  added = opened.add(records)
  repeats = if added < offered { ", and skipped {offered - added} already there" } else { "" }
  Console.print("added {records_text(added)}{repeats}")
}

fn search(folder: Path, terms: [Text]) {
  opened = Store.open(folder, :reading)
  catalog = copy opened.catalog
  var found = opened.search(Query.parse(catalog.columns, as_typed(terms)))
  _ = take opened  // A slow reader of the output mustn't keep writers waiting.

  found.records.sort()
  io.with_stdout(print => print(sheet.text_of(catalog.columns, found.records)))
  io.print_error(
    "found {records_text(found.records.size)}, "
      + "reading {found.buckets_read} of {catalog.bucket_count()} buckets"
  )
}

fn remove(folder: Path, terms: [Text]) {
  opened = Store.open(folder, :writing)
  query = Query.parse(opened.catalog.columns, as_typed(terms))
  Console.print("removed {records_text(opened.remove(query))}")
}

fn check(folder: Path) {
  opened = Store.open(folder, :reading)
  fullest = opened.check()
  Console.print(
    "sound: {records_text(opened.catalog.record_count)}, and {fullest} in the fullest bucket"
  )
}

fn records_text(count: Size) -> Text { count.with_noun("record", "records") }

// Arguments arrive with some bytes escaped, which would keep them from matching a stored value.
fn as_typed(arguments: [Text]) -> List<Text> {
  arguments.map(argument => {
    system.raw_name_bytes(argument).into_text() else fail Refused { why: "an argument isn't UTF-8" }
  })
}

fn report(exit_code: u8, message: Str) -> u8 {
  io.report(exit_code, "attrhash: {system.unquoted_line(message)}")
}
