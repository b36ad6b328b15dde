// The command that drives the store.
import cli
import io
import system
import ./catalog { Catalog }
import ./chains
import ./command { Command, Selection, as_typed, was_asked }
import ./correction { Correction }
import ./output { print_line }
import ./page_file { PageFile }
import ./placement { Placement }
import ./problem { Refused, complaint_from, noticing_replacement, refusing_wrong_path }
import ./report
import ./sheet
import ./store { Store }
import ./store_folder { StoreFolder }
import ./tally { Search }
import ./tally_cache { TallyCache }
import ./tally_file
import ./tuning
import ./turns

// A reshuffle only starts if it lowers the reads for the tally that was just loaded.
claim before Placement.starting(placement, target, _) {
  last tally_file.load returned tally and tally.reads(target) < tally.reads(placement.layout)
}

// No pair that's dealt raises the reads to expect, for a tally that was loaded in the same turn.
claim before Placement.advanced(placement, direction) {
  (after Store.open returned _ { TallyCache.refreshed returned _ })
    and last TallyCache.refreshed returned cache
    and cache.tally.weighted_reads(placement.advanced(direction))
      <= cache.tally.weighted_reads(placement)
}

// A reshuffle goes on just when its layout is strictly better. On a tie, it goes back.
claim before Placement.advanced(placement, direction) {
  last TallyCache.refreshed returned cache
    and (direction is :forwards)
      == (cache.tally.reads(placement.destination(:forwards)) < cache.tally.reads(placement.layout))
}

// Records only change by way of the methods that have claims about what they commit.
claim never uses Store.commit except [
  Store.add,
  Store.remove,
  Store.correct,
  Store.start_reshuffle,
  Store.reshuffle,
]

claim never uses chains.Chains.write except [Store.write_bucket, Store.commit]
claim never uses chains.Chains.commit except [Store.commit]

// Nothing gets around those by way of the pages, or of the store's files.
claim never uses PageFile.write except [chains.Chains.write, chains.Chains.commit]

claim never uses files except [
  files.read,
  StoreFolder.open,
  page_file.create,
  turns.open_locked,
  PageFile.commit,
  PageFile.recover,
  PageFile.trim,
  tally_file.save_search,
]

// A command looks up its store once at most.
claim before StoreFolder.open(_) { not StoreFolder.open called }

fn main() -> u8 {
  command = cli.read<Command>("attrhash") catch e { return cli.report(e) }
  complaint = complaint_from(() => noticing_replacement(() => run(command))) else return 0
  message = "{complaint.cause.preface}{complaint.detail}"
  io.report(complaint.cause.exit_code, "attrhash: {system.unquoted_line(message)}")
}

fn run(command: Command) {
  // Output that's lost has to fail the command, and a plain print can't.
  claim never uses Console except [io.with_stdout]

  path = command.store().path()
  if command is :create(_, attributes, options) { return create(path, attributes, options.fields) }

  folder = StoreFolder.open(path)
  match command {
    :create(..) => panic("create needs no store, and has been run")
    :add(_, file) => add(folder, file?.path())
    :search(_, selection) => search(folder, selection)
    :remove(_, selection) => remove(folder, selection)
    :correct(_, selection, options) => correct(folder, selection, options.settings)
    :status(_) => status(folder)
    :tune(_, options) => {
      tuning.tune(folder, options.pairs, options.groups)
      status(folder)
    }
    :check(_) => check(folder)
  }
}

fn create(folder: Path, attributes: [Text], fields: [Text]) {
  catalog = Catalog.parse(as_typed(attributes), as_typed(fields))
  store.create(folder, catalog)
  print_line("created {Int(catalog.bucket_count()).with_noun("bucket", "buckets")}")
}

fn add(folder: StoreFolder, file: Path?) {
  // The input comes before the lock, since it may be piped from a search of the same store.
  input = refusing_wrong_path(() => io.reader_or_stdin(file).read_all())
  opened = Store.open(folder, :writing)
  records = sheet.parse(input, opened.catalog.columns)
  offered = records.size
  added = opened.add(records)
  repeats = if added < offered { ", and skipped {offered - added} already there" } else { "" }
  print_line("added {report.records(added)}{repeats}")
}

fn search(folder: StoreFolder, selection: Selection) {
  claim before Store.search(opened, query) { was_asked(query, opened.catalog, selection) }

  // Each search is tallied once, as the query that it ran.
  claim tally_file.save_search.calls.size <= 1
  claim if succeeds { tally_file.save_search called }
  claim before tally_file.save_search(_, _, saved) {
    any Store.search(opened, query) returned _ {
      saved == Search.of(opened.catalog.known_to(query))
    }
  }

  opened = Store.open(folder, :reading)
  catalog = copy opened.catalog
  query = selection.query(catalog)
  var found = opened.search(query)

  // It's recorded within its turn, so the tally can't change while a writer acts on it.
  made = Search.of(catalog.known_to(query))
  unrecorded = complaint_from(() => tally_file.save_search(folder, catalog.attribute_count(), made))
  _ = take opened  // A slow reader of the output mustn't keep writers waiting.

  // The answer is still right if the tally can't be saved, as on a full or read-only disk.
  if unrecorded is some(complaint) {
    io.print_error("attrhash: this search wasn't recorded: {complaint.detail}")
  }

  found.records.sort()
  io.with_stdout(print => print(sheet.text_of(catalog.columns, found.records)))
  io.print_error(
    "found {report.records(found.records.size)}, "
      + "reading {found.buckets_read} of {catalog.bucket_count()} buckets"
  )
}

fn remove(folder: StoreFolder, selection: Selection) {
  claim before Store.remove(opened, query) { was_asked(query, opened.catalog, selection) }

  opened = Store.open(folder, :writing)
  query = selection.query(opened.catalog)
  print_line("removed {report.records(opened.remove(query))}")
}

fn correct(folder: StoreFolder, selection: Selection, settings: [Text]) {
  claim before Store.correct(opened, query, _) { was_asked(query, opened.catalog, selection) }
  claim before Store.correct(opened, _, correction) {
    any Correction.parse(columns, typed) returned parsed {
      parsed == correction
        and columns == opened.catalog.columns
        and as_typed(settings) returned typed
    }
  }

  // A refused correction commits nothing, and none is recorded as a search.
  claim if fails Refused(_) { chains.Chains.commit never called }
  claim tally_file.save_search never called

  opened = Store.open(folder, :writing)
  query = selection.query(opened.catalog)
  correction = Correction.parse(opened.catalog.columns, as_typed(settings))
  print_line("corrected {report.records(opened.correct(query, correction))}")
}

fn check(folder: StoreFolder) {
  opened = Store.open(folder, :reading)
  fullest = opened.check()
  _ = tally_file.load(folder, opened.catalog.attribute_count())
  records = report.records(opened.catalog.record_count)
  _ = take opened
  print_line("sound: {records}, and {fullest} in the fullest bucket")
}

fn status(folder: StoreFolder) {
  opened = Store.open(folder, :reading)
  lines = report.status(opened.catalog, tally_file.load(folder, opened.catalog.attribute_count()))
  _ = take opened
  for line in lines { print_line(line) }
}
