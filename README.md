# attrhash

attrhash is a command that stores records in files, and finds them by any few of their attributes.
It's for a collection such as a picture library, where one person asks for a photographer, and the
next for a country and a year. It needs no index for each kind of search. It learns which searches
people make, and can rearrange its records to make those cheaper.

## Try it
Build the program in this folder with `stet build -o attrhash`. Then make a store, which is a
folder, load the sample pictures into it, and search them:

    $ ./attrhash create pictures photographer=3 country=2 orientation=1 year=1 --field title
    created 128 buckets
    $ ./attrhash add pictures sample.csv
    added 16 records
    $ ./attrhash search pictures year=1956
    photographer,country,orientation,year,title
    Keita,Mali,portrait,1956,Two women
    Parks,USA,square,1956,"Store front, Mobile"
    found 2 records, reading 64 of 128 buckets

The store keeps each record in one **bucket**. A bucket's address is a number whose bits come from
the hashes of the record's attributes. Here `photographer=3` gave the photographer three of the
seven bits, and seven bits make 128 buckets. A search reads only the buckets that fit the bits that
it knows. The year has one bit, so this search read half of them. The title is a **field**, which is
stored and can be searched, but has no bits.

The store also keeps a **tally** of its latest 1,000 searches. The command `tune` moves one bit at a
time from one attribute, the donor, to another, the taker, if that would make those searches read
fewer buckets. Every attribute keeps at least one bit.

    $ ./attrhash tune pictures
    photographer gives a bit to year: expected reads fall from 64.00 to 32.00
    photographer gives a bit to year: expected reads fall from 32.00 to 16.00
    no spare bit would tell enough values of year apart
    16 records in 128 buckets
    bits: photographer=1 country=2 orientation=1 year=3
    1 search by year: 16 buckets each
    expected reads: 16.00 buckets a search

Each move changes the **layout**, which says who owns each bit, so some records belong in new
buckets. Moving them is a **reshuffle**. A record can only move between the two buckets whose
addresses differ in that bit. So `tune` deals the records of each such **pair** again, and saves its
work after each **group** of pairs. Other commands carry on between the groups, and still get exact
answers. If the searches change so that the move no longer saves reads, `tune` deals the pairs back.

A search can give a choice of values, or a span of numbers, and `correct` mends what it would find:

    $ ./attrhash search pictures country=Mali country=Ghana country=Senegal --span year=1950..1969
    photographer,country,orientation,year,title
    Keita,Mali,landscape,1959,Odalisque
    Keita,Mali,portrait,1956,Two women
    Sidibe,Mali,square,1962,Look at me
    Sidibe,Mali,square,1963,Christmas Eve
    found 4 records, reading 84 of 128 buckets
    $ ./attrhash status pictures
    16 records in 128 buckets
    bits: photographer=1 country=2 orientation=1 year=3
    1 search by country and year, with several values: 84.00 buckets on average
    1 search by year: 16 buckets each
    expected reads: 50.00 buckets a search
    $ ./attrhash correct pictures photographer=Keita --set photographer=Keïta
    corrected 2 records
    $ ./attrhash correct pictures photographer=Parks year=1956 --set 'title=Store front'
    corrected 1 record

## Commands
Attributes and fields are both columns. A term, `NAME=VALUE`, gives a column a value to look for.

| Command | What it does |
|-|-|
| `create STORE NAME=BITS... [--field NAME]...` | Makes a store in a new or empty folder. |
| `add STORE [CSV]` | Adds records from a file or standard input. The first row names the columns, in any order. |
| `search STORE [NAME=VALUE]... [--span NAME=LOW..HIGH]...` | Prints as CSV the records that have one of the given values in every column that's named. It says on standard error how many buckets it read. |
| `remove STORE [NAME=VALUE]... [--span NAME=LOW..HIGH]...` | Removes the records that such a search would print. It needs a term or a span. |
| `correct STORE [NAME=VALUE]... [--span NAME=LOW..HIGH]... [--set NAME=VALUE]...` | Gives each `--set` column its value in the records that such a search would print, and counts those that changed. It needs a term or a span, and a `--set`. |
| `status STORE` | Shows the bits, the tally, the expected reads and any reshuffle's progress. |
| `tune STORE [--pairs N] [--groups N]` | Finishes any reshuffle, or undoes it if it no longer saves reads, and then moves one bit at a time while that saves reads. A group has `--pairs` pairs, or else 64. It stops early after `--groups` groups. |
| `check STORE` | Reads the whole store, and reports any damage. |

**Adding.** A record is just its values, so `add` skips one that equals a stored record in every
column. Give pictures a field, such as a file name, that tells them apart. One bad row keeps the
whole input out. So does a row that repeats the header, as when files are joined by `cat`. That's a
row of just the column names, each once, in any order, with or without a byte-order mark before it.

**Searching.** Values match byte for byte, with no trimming or change of case, and `NAME=` matches
an empty value. A span gives every whole number from LOW to HIGH, both included, as a value in plain
digits, so it doesn't find `01955` or `c. 1955`. Without `--span`, `year=1950..1959` asks for that
very text. Spans and terms can repeat, overlap and mix. A search with several values is tallied as
one, and costs the buckets that those values would read.

**Correcting.** A correction picks records by the values that they had before. A new value is all
that follows the first `=`, and may be empty. A correction that would make a record equal to
another, picked or not, is refused, and says how many records that would lose. Use `remove` for a
true duplicate.

**Failures.** A command exits with 1 if the disk fails, 2 for a mistake in the command or its input,
and 3 if the store is damaged. A closed pipe, as after `| head`, ends it quietly with 141.

Commands may run at the same time, and any of them may be killed and run again. They take turns:
readers share a turn, and a writer (`add`, `remove`, `correct` or `tune`) has the store to itself.

## Backing up and restoring
In a store's folder, the file `pages` has the buckets, in pages of 4 KiB, and `tally` has the tally.
A writer saves its change in a third file, `journal`, before it writes over any page. If it's killed
after that, the next writer finishes the change from the journal.

To back up, copy the whole folder, with any journal in it, while no writer is running. A copy that's
made during a change can be damaged, and searches may not notice, so check it. This makes a new
folder each time, and never touches an earlier backup:

```sh
backup=$(mktemp -d "backup-$(date +%F)-XXXXXX") &&
  cp -Rp pictures/. "$backup" &&
  ./attrhash check "$backup" &&
  echo "backed up to $backup"
```

To restore, set `backup` to the name of a backup's folder, and run this. It checks a copy of the
backup, and then swaps that in. Any store that it replaces is kept as `old` in a new folder, so this
is safe to repeat too:

```sh
swap=$(mktemp -d restore-XXXXXX) &&
  cp -Rp "${backup:?}/." "$swap/new" &&
  ./attrhash check "$swap/new" &&
  if [ -e pictures ]; then mv pictures "$swap/old"; fi &&
  mv "$swap/new" pictures
```

You can restore like that while commands run. Each keeps to the store that it started with, or exits
with 2 and says that it was replaced.

Don't copy over a store that's in use. If you copy over one where a killed command left a `journal`,
every command exits with 3 and changes nothing, and removing that file gives back what you restored.
Only a backup from just before the killed change may get that change instead, whole. Remove a
journal at no other time, since it has the rest of a change that's half written.

A store that's in use can be saved with `./attrhash search pictures > pictures.csv`, and loaded into
a new one with `add`.

## Limits
**Sizes and values**
- Each attribute needs a bit, and they can share 20. The number of buckets is fixed when the store
  is made. A bucket starts as one page, so choose the total bits to make 2^bits pages hold your
  records. Fuller buckets take overflow pages.
- The file `pages` doesn't shrink, though overflow pages that are given up are used again.
- A command can give a column up to 500 different values. In a span, LOW and HIGH have one to nine
  digits, with no sign or leading zero, and LOW is at most HIGH.
- A record whose values are just the column names can't be added. One that's already stored can be
  found and removed, but a search's output that has it can't be added back.

**Memory and time**
- `add` holds its input in memory, `search` its answer and `correct` the records that it changes, at
  about 200 bytes a record for four short columns. That can be 20 times their size as CSV. Any
  command holds the whole of a bucket that it reads.
- A change also holds the pages that it rewrites. Adding 1,000 records to a 33 MB store of 128
  buckets took 63 MB.
- After a kill, every command loads the whole journal, until a writer comes.
- Reads count buckets, however many pages each has. So a move can raise the pages that are read, as
  when the donor gives up its only useful bit.
- The tally keeps 4 bytes for each value of a search with several, so 1,000 searches of 500 values
  for four attributes make it 8 MB. Each search then takes about 20 ms longer, and `tune` can keep
  others waiting for seconds as it chooses a move.
- A search can wait behind a long reader, such as `check`, if a writer is waiting too. A command
  that's suspended as it waits, as by Ctrl-Z, can hold up others.

**Files**
- A journal has records in it, and doesn't take the permissions of `pages`. To keep a store private,
  protect its folder.
- STORE may be a link, but the files in it can't be.
- `create nope/../q` exits with 1, and not 2, if there's no `nope`.

**Earlier builds**
- This build reads the stores of earlier ones, but an earlier build can't read a store that this one
  has written to.
- An earlier build's journal doesn't say which state of the store it's for. It's refused if this
  build wrote the pages, or if the store that it makes fails `check`. So until a writer comes, every
  command first reads that whole store.
- A backup that's restored over such a journal can give a mix of two states that passes `check`. The
  recipe above avoids that. If you copy over the store instead, remove the journal yourself.

## Finding your way in the code
Bit n of an address is bit n of its owner's hash. During a reshuffle, a search uses the new layout
for the pairs that are done and the old one for the rest. A commit is the saving of one change, such
as a group's pages together with the count of pairs done. Each commit gives the header of `pages` a
new random stamp, by which a journal knows its own file.

| In src/ | What's there |
|-|-|
| command, main, sheet, report, output, problem | The command line, CSV, and what's printed |
| query, correction | Terms, spans and settings |
| layout, placement, catalog | Which bucket a record belongs in, and which ones a search reads |
| store, store/, record_lists | Searching and changing the buckets |
| tally, tally_file, tally_cache, planner, tuning | What searches cost, and which bit should move |
| chains, header, page, page_file, journal | The file of pages, and its commits |
| store_folder, turns | Keeping to one store, and taking turns at it |

A module's tests are beside it, and src/command_tests/ runs whole commands on a simulated machine.
The scripts in test/ run the built program. To run every proof and test, use `stet prove --thorough`
and then `stet test --thorough --scripts`. NOTES.md has the rules that a change has to keep.

## What's proved
The compiler proves these statements for every input. They say what the store does if it succeeds,
and not that it will. It's only tested that each command asks the store for the right change, and
prints its answer. Nothing here holds if a store's files are written over while a command runs.

**Records.** These assume that a bucket reads back as it was last written, which is only tested. If
each record starts out once in its own bucket and in no other, every change keeps it so, and:
- A search returns each stored record that matches, once, and no other, even halfway through a
  reshuffle or its undoing.
- An add keeps the old records and stores the new ones.
- A remove takes out the matches, and nothing else.
- A correction changes only the records that it picks, and gives them the new values with their
  other columns as they were. It never makes two records equal, picked or not, and leaves the count
  of records as it was.
- A correction that's refused commits nothing, and no correction is recorded as a search.
- Starting a reshuffle, or dealing a group of pairs either way, keeps the same records.
- Only an add, a remove, a correction or a reshuffle can change the buckets, and none succeeds
  without its commit. A bucket is saved as bytes that decode to the same records.

**Terms and searches.**
- A search, a remove or a correction asks for what each of its terms and spans says, and nothing
  else. Parsing refuses them just when one is malformed or names no column, or a column gets more
  than 500 different values.
- A correction sets what each `--set` says, and nothing else. Parsing refuses those just when one
  has no `=` or names no column, or two name the same column.
- A search reads exactly the buckets that fit some combination of its values, each once, and counts
  the reads it makes. That leaves out opening the store, which checks all of it if there's a journal
  from an earlier build, or one beside a torn header.
- A remove looks for its matches in no other buckets, and in none twice. That isn't a limit on reads
  from the disk: it reads a bucket's pages again if it has to save it.

**Bits.**
- A reshuffle starts only if it strictly lowers the reads for the tally, as `tune` last loaded it.
  That no search was recorded in between isn't proved.
- Of all the one-bit moves that save reads and that the taker can use, the planner picks one that
  saves the most. That `tune` starts that very move is only tested.
- An add, a remove or a correction moves no bit. A reshuffle only heads for the layout that it was
  started with, or back to the one that it left.
- `tune` loads the tally again for each group, once it has the store to itself. It goes forwards if
  the new layout reads strictly fewer buckets for that tally, and otherwise back. No pair raises the
  expected reads, where each layout counts for the share of the pairs that follow it.
- Every attribute always has a bit.

**The tally.**
- Between reshuffles, it charges each search the number of buckets that it would read if it were
  made again, with one value or several.
- A search that answers is offered to the tally once, with the attributes that it named, and its
  values' hashes if it gave some attribute several. Recording one drops only the oldest, and only
  from a full tally.
- `tune` only reuses a tally, and the reads that it worked out for it, if it has just compared the
  file with the one that it decoded, and found every byte the same.
- No tally is decoded unless its file ends with the checksum of all the rest.

**The journal.** A commit that succeeds has written every page that it was given, and then synced
the file. It only overwrites a page with what it has first saved in one journal, and only removes
that after the sync. Turning the changed buckets into those pages, and finding the journal again
after a kill, are only tested.

## What's only tested
Tests try the following on examples and on generated inputs, but no proof covers them.
- That a new store is empty, that a bucket and the catalog read back as they were written, and that
  a change is whole or absent after a kill, a power cut or a disk error. Simulations try those at
  each file operation, a script kills real reshuffles, and generated histories are compared with a
  plain set.
- That commands which run at the same time don't disturb each other, that a search waits for one
  writer's turn at most, that searches can't keep a writer out, and that a slow reader of `search`,
  `status` or `tune` holds up no writer.
- That a command keeps to one store when its folder is swapped or removed, at any file operation.
  It's proved that it looks the store up once at most.
- That a journal is refused beside another store's pages, or another state's.
- That damage to a page, the journal or the tally is reported, by `check` too.
- That the tally's file keeps the latest 1,000 searches, and doesn't change during a writer's turn,
  and that one from before there were several values reads as it did.
- That a search's time doesn't grow with the combinations of its values, and that spans in the tally
  at most double a reshuffle's (slow/spans_in_tally.sh, which the gate doesn't run).
- That a group deals as many pairs as it should, and that undoing comes to an end.
- That a taker only gets a bit that tells enough of its stored values apart.
- That the planner chooses as a plain model does between two moves that save the same.
- That a remove or a correction with no term or span is refused, and so is a correction with no
  `--set`.
- That a correction which would lose no record isn't refused, and the count in a refusal.
- That searches during a reshuffle read what's expected, and that overflow pages are used again.
- That arguments and CSV are read rightly, that a repeated header is refused, and that the CSV
  output, its order, the counts of records, the reports and the exit codes are right.
- That this page's example, and its recipes for backing up and restoring, work as shown.

As it runs, the program also checks the checksum of each page and of the tally when it reads them,
and each record's bucket when it deals it.
