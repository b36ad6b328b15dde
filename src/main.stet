// The command that drives the store.
import cli
import io
import system
import ./catalog { Catalog }
import ./chains
import ./correction { Correction }
import ./output { print_line }
import ./page_file { PageFile }
import ./placement { Placement }
import ./problem { Damaged, Refused, Replaced, refusing_wrong_path }
import ./query { Query }
import ./report
import ./sheet
import ./store { Store }
import ./store_folder { StoreFolder }
import ./tally { Search }
import ./tuning
import ./turns

// A reshuffle only starts if it lowers the reads for the tally that was just loaded.
claim before Placement.starting(placement, target, _) {
  last tally.load returned searches and searches.reads(target) < searches.reads(placement.layout)
}

// No pair that's dealt raises the reads to expect, for a tally that was loaded in the same turn.
claim before Placement.advanced(placement, direction) {
  (after Store.open returned _ { tally.reload returned _ })
    and last tally.reload returned loaded
    and loaded.tally.weighted_reads(placement.advanced(direction))
      <= loaded.tally.weighted_reads(placement)
}

// A reshuffle goes on just when its layout is strictly better. On a tie, it goes back.
claim before Placement.advanced(placement, direction) {
  last tally.reload returned loaded
    and (direction is :forwards)
      == (loaded.tally.reads(placement.destination(:forwards))
        < loaded.tally.reads(placement.layout))
}

// Records only change by way of the methods that have claims about what they commit.
claim never uses Store.commit except [
  Store.add,
  Store.remove,
  Store.correct,
  Store.start_reshuffle,
  Store.reshuffle,
]

claim never uses chains.Chains.write except [Store.write_bucket, Store.commit]
claim never uses chains.Chains.commit except [Store.commit]

// Nothing gets around those by way of the pages, or of the store's files.
claim never uses PageFile.write except [chains.Chains.write, chains.Chains.commit]

claim never uses files except [
  files.read,
  StoreFolder.open,
  page_file.create,
  turns.open_locked,
  PageFile.commit,
  PageFile.recover,
  PageFile.trim,
  tally.save_search,
]

// A command looks up its store once at most.
claim before StoreFolder.open(_) { not StoreFolder.open called }

// Keeps records in a hash file whose addresses mix bits from several attributes.
type Command =
  // make a store, from NAME=BITS for each attribute
  | create(store: cli.File, attributes: List<Text>, Create)
  | add(store: cli.File, csv: cli.File?)  // add the records in a CSV file, or on standard input
  | search(store: cli.File, Wanted)       // print the records that have a value given for each NAME
  | remove(store: cli.File, Unwanted)     // remove the records that a search would print
  | correct(store: cli.File, Mistaken)    // set columns in the records that a search would print
  | status(store: cli.File)               // show the bits, the tally and the expected reads
  | tune(store: cli.File, Tune)           // move bits to the attributes that people search by
  | check(store: cli.File)                // read the whole store, and report any damage

data Wanted {
  terms: List<Text>,  // NAME=VALUE. Repeat a NAME for a choice of values
  spans: List<Text>,  // give NAME each whole number from LOW to HIGH
}

// A forgotten term mustn't empty the store.
data Unwanted {
  terms: List<Text>,  // NAME=VALUE. Repeat a NAME for a choice of values
  spans: List<Text>,  // give NAME each whole number from LOW to HIGH
} where terms.size + spans.size > 0, "remove needs a term or a span"

data Mistaken {
  terms: List<Text>,     // NAME=VALUE. Repeat a NAME for a choice of values
  spans: List<Text>,     // give NAME each whole number from LOW to HIGH
  settings: List<Text>,  // give the column NAME this value in each of those records
}
  where terms.size + spans.size > 0, "correct needs a term or a span",
    settings.size > 0, "correct needs a --set"

data Create {
  fields: List<Text>,  // a column that's stored, but has no part in the address
}

data Tune {
  pairs: Count = 64,  // reshuffle N pairs of buckets in each group
  groups: Count?,     // stop after N groups, and leave the rest for a later run
}

type Count = Int where it >= 1

Command is cli.Cli
Wanted is cli.Cli { terms as "TERMS", spans as "--span NAME=LOW..HIGH" }
Unwanted is cli.Cli { terms as "TERMS", spans as "--span NAME=LOW..HIGH" }

Mistaken is cli.Cli {
  terms as "TERMS", spans as "--span NAME=LOW..HIGH", settings as "--set NAME=VALUE"
}

Tune is cli.Cli { pairs as "--pairs N", groups as "--groups N" }
Create is cli.Cli { fields as "--field NAME" }

const replaced = "the store was replaced or removed while this command ran"

fn main() -> u8 {
  command = cli.read<Command>("attrhash") catch e { return cli.report(e) }
  run(command) catch e {
    return match e {
      Refused(refused) => complain(2, refused.why)
      Damaged(damaged) => complain(3, "the store is damaged: {damaged.what}")
      // The paths that the user typed have been found by now, so what's missing was taken away.
      // A save fails as busy if its draft was.
      Replaced(_) | io.Error { reason: :missing | :busy, .. } => complain(2, replaced)
      io.Error(failure) => complain(1, "{failure.unquoted()}")
    }
  }

  0
}

fn run(command: Command) {
  // Output that's lost has to fail the command, and a plain print can't.
  claim never uses Console except [io.with_stdout]

  match command {
    :create(store, attributes, options) => create(store.path(), attributes, options.fields)
    :add(store, file) => add(StoreFolder.open(store.path()), file?.path())
    :search(store, wanted) => search(StoreFolder.open(store.path()), wanted.terms, wanted.spans)
    :remove(store, unwanted) =>
      remove(StoreFolder.open(store.path()), unwanted.terms, unwanted.spans)
    :correct(store, mistaken) => {
      correct(StoreFolder.open(store.path()), mistaken.terms, mistaken.spans, mistaken.settings)
    }
    :status(store) => status(StoreFolder.open(store.path()))
    :tune(store, options) => {
      folder = StoreFolder.open(store.path())
      tuning.tune(folder, options.pairs, options.groups)
      status(folder)
    }
    :check(store) => check(StoreFolder.open(store.path()))
  }
}

fn create(folder: Path, attributes: [Text], fields: [Text]) {
  catalog = Catalog.parse(as_typed(attributes), as_typed(fields))
  store.create(folder, catalog)
  print_line("created {Int(catalog.bucket_count()).with_noun("bucket", "buckets")}")
}

fn add(folder: StoreFolder, file: Path?) {
  // The input comes before the lock, since it may be piped from a search of the same store.
  input = refusing_wrong_path(() => io.reader_or_stdin(file).read_all())
  opened = Store.open(folder, :writing)
  records = sheet.parse(input, opened.catalog.columns)
  offered = records.size
  added = opened.add(records)
  repeats = if added < offered { ", and skipped {offered - added} already there" } else { "" }
  print_line("added {report.records(added)}{repeats}")
}

fn search(folder: StoreFolder, terms: [Text], spans: [Text]) {
  claim before Store.search(opened, query) { was_asked(query, opened.catalog, terms, spans) }

  // Each search is tallied once, as the query that it ran.
  claim tally.save_search.calls.size <= 1
  claim if succeeds { tally.save_search called }
  claim before tally.save_search(_, _, made) {
    any Store.search(opened, query) returned _ { made == Search.of(opened.catalog.known_to(query)) }
  }

  opened = Store.open(folder, :reading)
  catalog = copy opened.catalog
  query = Query.parse(catalog.columns, as_typed(terms), as_typed(spans))
  var found = opened.search(query)

  // It's recorded within its turn, so the tally can't change while a writer acts on it.
  why_not = try_to_record(folder, catalog.attribute_count(), Search.of(catalog.known_to(query)))
  _ = take opened  // A slow reader of the output mustn't keep writers waiting.
  if why_not is some(why) {
    io.print_error("attrhash: this search wasn't recorded: {why}")
  }

  found.records.sort()
  io.with_stdout(print => print(sheet.text_of(catalog.columns, found.records)))
  io.print_error(
    "found {report.records(found.records.size)}, "
      + "reading {found.buckets_read} of {catalog.bucket_count()} buckets"
  )
}

// Returns why not, if the tally can't be saved, as on a full or read-only disk. The search's answer
// is still right.
fn try_to_record(folder: StoreFolder, attribute_count: Size, made: Search) -> Text? {
  tally.save_search(folder, attribute_count, made) catch e {
    return match e {
      Damaged(damaged) => damaged.what
      Replaced(_) => replaced
      io.Error(failure) => "{failure.unquoted()}"
    }
  }

  none
}

fn remove(folder: StoreFolder, terms: [Text], spans: [Text]) {
  claim before Store.remove(opened, query) { was_asked(query, opened.catalog, terms, spans) }

  opened = Store.open(folder, :writing)
  query = Query.parse(opened.catalog.columns, as_typed(terms), as_typed(spans))
  print_line("removed {report.records(opened.remove(query))}")
}

fn correct(folder: StoreFolder, terms: [Text], spans: [Text], settings: [Text]) {
  claim before Store.correct(opened, query, _) { was_asked(query, opened.catalog, terms, spans) }
  claim before Store.correct(opened, _, correction) {
    any Correction.parse(columns, typed) returned parsed {
      parsed == correction
        and columns == opened.catalog.columns
        and as_typed(settings) returned typed
    }
  }

  // A refused correction commits nothing, and none is recorded as a search.
  claim if fails Refused(_) { chains.Chains.commit never called }
  claim tally.save_search never called

  opened = Store.open(folder, :writing)
  query = Query.parse(opened.catalog.columns, as_typed(terms), as_typed(spans))
  correction = Correction.parse(opened.catalog.columns, as_typed(settings))
  print_line("corrected {report.records(opened.correct(query, correction))}")
}

fn check(folder: StoreFolder) {
  opened = Store.open(folder, :reading)
  fullest = opened.check()
  _ = tally.load(folder, opened.catalog.attribute_count())
  records = report.records(opened.catalog.record_count)
  _ = take opened
  print_line("sound: {records}, and {fullest} in the fullest bucket")
}

fn status(folder: StoreFolder) {
  opened = Store.open(folder, :reading)
  lines = report.status(opened.catalog, tally.load(folder, opened.catalog.attribute_count()))
  _ = take opened
  for line in lines { print_line(line) }
}

// Whether a query was parsed from these terms and spans, for this store's columns.
spec fn was_asked(query: Query, catalog: Catalog, terms: [Text], spans: [Text]) -> Bool {
  any Query.parse(columns, typed_terms, typed_spans) returned parsed {
    parsed == query
      and columns == catalog.columns
      and as_typed(terms) returned typed_terms
      and as_typed(spans) returned typed_spans
  }
}

// Arguments arrive with some bytes escaped, which would keep them from matching a stored value.
fn as_typed(arguments: [Text]) -> List<Text> {
  arguments.map(argument => {
    system.raw_name_bytes(argument).into_text() else fail Refused { why: "an argument isn't UTF-8" }
  })
}

fn complain(exit_code: u8, message: Str) -> u8 {
  io.report(exit_code, "attrhash: {system.unquoted_line(message)}")
}
