// The command line. The comments on `Command`, on its cases and on their options are its help.
import cli
import system
import ./catalog { Catalog }
import ./problem { Refused }
import ./query { Query }

// Keeps records in a hash file whose addresses mix bits from several attributes.
pub type Command =
  // make a store, from NAME=BITS for each attribute
  | create(store: cli.File, attributes: List<Text>, CreateOptions)
  | add(store: cli.File, csv: cli.File?)  // add the records in a CSV file, or on standard input
  | search(store: cli.File, Selection)    // print the records that have a value given for each NAME
  | remove(store: cli.File, ToRemove)     // remove the records that a search would print
  // set columns in the records that a search would print
  | correct(store: cli.File, ToCorrect, CorrectOptions)
  | status(store: cli.File)             // show the bits, the tally and the expected reads
  | tune(store: cli.File, TuneOptions)  // move bits to the attributes that people search by
  | check(store: cli.File)              // read the whole store, and report any damage

// Which records a search, a remove or a correction is about.
pub data Selection {
  terms: List<Text>,  // NAME=VALUE. Repeat a NAME for a choice of values
  spans: List<Text>,  // give NAME each whole number from LOW to HIGH
}

// A forgotten term mustn't empty the store, or rewrite all of it.
pub type ToRemove = Selection where not it.is_everything(), "remove needs a term or a span"
pub type ToCorrect = Selection where not it.is_everything(), "correct needs a term or a span"

pub data CreateOptions {
  fields: List<Text>,  // a column that's stored, but has no part in the address
}

pub data CorrectOptions {
  settings: List<Text>,  // give the column NAME this value in each of those records
} where settings.size > 0, "correct needs a --set"

pub data TuneOptions {
  pairs: Count = 64,  // reshuffle N pairs of buckets in each group
  groups: Count?,     // stop after N groups, and leave the rest for a later run
}

pub type Count = Int where it >= 1

pub Command is cli.Cli
pub Selection is cli.Cli { terms as "TERMS", spans as "--span NAME=LOW..HIGH" }
pub CreateOptions is cli.Cli { fields as "--field NAME" }
pub CorrectOptions is cli.Cli { settings as "--set NAME=VALUE" }
pub TuneOptions is cli.Cli { pairs as "--pairs N", groups as "--groups N" }

pub fn Command.store(self) -> read cli.File {
  match self {
    :create(store, ..) | :add(store, ..) | :search(store, ..) | :remove(store, ..) => store
    :correct(store, ..) | :status(store) | :tune(store, ..) | :check(store) => store
  }
}

fn Selection.is_everything(self) -> Bool { @terms.is_empty() and @spans.is_empty() }

pub fn Selection.query(self, catalog: Catalog) -> Query {
  Query.parse(catalog.columns, as_typed(@terms), as_typed(@spans))
}

// Whether a query was parsed from this selection's terms and spans, for this store's columns.
pub spec fn was_asked(query: Query, catalog: Catalog, selection: Selection) -> Bool {
  any Query.parse(columns, typed_terms, typed_spans) returned parsed {
    parsed == query
      and columns == catalog.columns
      and as_typed(selection.terms) returned typed_terms
      and as_typed(selection.spans) returned typed_spans
  }
}

// Arguments arrive with some bytes escaped, which would keep them from matching a stored value.
pub fn as_typed(arguments: [Text]) -> List<Text> {
  arguments.map(argument => {
    system.raw_name_bytes(argument).into_text() else fail Refused { why: "an argument isn't UTF-8" }
  })
}
