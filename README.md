# attrhash

A hash file for records that people search by any few of their attributes. Each bit of a bucket's
address comes from the hash of one attribute, so a search reads only the buckets that fit the bits
it knows. The store tallies its searches, and `tune` moves bits to the attributes that they name.

Build it with `stet build -o attrhash`, and then:

    $ ./attrhash create pictures photographer=3 country=2 orientation=1 year=1 --field title
    created 128 buckets
    $ ./attrhash add pictures sample.csv
    added 16 records
    $ ./attrhash search pictures year=1956
    photographer,country,orientation,year,title
    Keita,Mali,portrait,1956,Two women
    Parks,USA,square,1956,"Store front, Mobile"
    found 2 records, reading 64 of 128 buckets
    $ ./attrhash tune pictures
    photographer gives a bit to year: expected reads fall from 64.00 to 32.00
    photographer gives a bit to year: expected reads fall from 32.00 to 16.00
    no spare bit would tell enough values of year apart
    16 records in 128 buckets
    bits: photographer=1 country=2 orientation=1 year=3
    1 search by year: 16 buckets each
    expected reads: 16.00 buckets a search
    $ ./attrhash search pictures country=Mali country=Ghana country=Senegal --span year=1950..1969
    photographer,country,orientation,year,title
    Keita,Mali,landscape,1959,Odalisque
    Keita,Mali,portrait,1956,Two women
    Sidibe,Mali,square,1962,Look at me
    Sidibe,Mali,square,1963,Christmas Eve
    found 4 records, reading 84 of 128 buckets
    $ ./attrhash status pictures
    16 records in 128 buckets
    bits: photographer=1 country=2 orientation=1 year=3
    1 search by country and year, with several values: 84.00 buckets on average
    1 search by year: 16 buckets each
    expected reads: 50.00 buckets a search
    $ ./attrhash correct pictures photographer=Keita --set photographer=Keïta
    corrected 2 records
    $ ./attrhash correct pictures photographer=Parks year=1956 --set 'title=Store front'
    corrected 1 record

| Command | What it does |
|-|-|
| `create STORE NAME=BITS... [--field NAME]...` | Makes a store in a new or empty folder. Each attribute needs a bit, and they can share 20. A field is stored and can be searched, but isn't in the address |
| `add STORE [CSV]` | Adds records from a file or standard input. The first row names the columns |
| `search STORE [NAME=VALUE]... [--span NAME=LOW..HIGH]...` | Prints as CSV the records that have one of the given values in every column that's named, and on standard error how many buckets it read |
| `remove STORE [NAME=VALUE]... [--span NAME=LOW..HIGH]...` | Removes the records that such a search would print. It needs a term or a span |
| `correct STORE [NAME=VALUE]... [--span NAME=LOW..HIGH]... [--set NAME=VALUE]...` | Gives each `--set` column its value in the records that such a search would print, and counts those that changed. It needs a term or a span, and a `--set` |
| `status STORE` | Shows the bits, the tally, the expected reads and any reshuffle's progress |
| `tune STORE [--pairs N] [--groups N]` | Finishes any reshuffle, or undoes it if it no longer saves reads, and then moves one bit at a time while that saves reads. It commits `--pairs` pairs of buckets in each group (64), and stops early after `--groups` groups |
| `check STORE` | Reads the whole store, and reports any damage |

A span gives every whole number from LOW to HIGH, both included, as a value in plain digits, so it
doesn't find `01955` or `c. 1955`. LOW and HIGH have one to nine digits, with no sign or leading
zero, and LOW is at most HIGH. Spans and terms can repeat, overlap and mix, up to 500 different
values for a column. Without `--span`, `year=1950..1959` asks for that very text. A search with
several values is tallied as one, and costs the buckets that those values would read.

`add` refuses its whole input if a later row repeats the header, as when files are joined by `cat`.
That's a row of just the column names, each once, in any order, with or without a byte-order mark
before it. So a record with exactly those values can't be added. One that's already stored can still
be found and removed, but a search's output that has it can't be added back.

A correction picks records by the values that they had before. A new value is all that follows the
first `=`, and may be empty. A correction that would make a record equal to another, picked or not,
is refused, and says how many records that would lose. A true duplicate can go by `remove`.

It exits with 1 if the disk fails, 2 for a mistake in the command or its input, and 3 if the store
is damaged. A closed pipe, as after `| head`, ends it quietly with 141. Commands may run at the same
time, and any of them may be killed and run again.

A bucket starts as one page of 4 KiB, so choose the total bits to make 2^bits pages hold your
records. Fuller buckets take overflow pages. `add` holds its input in memory, `search` its answer and
`correct` the records that it changes, at about 200 bytes a record for four short columns. That can
be 20 times their size as CSV. Any command holds the whole of a bucket that it reads. The tally
keeps 4 bytes for each value of a search with several, so 1,000 searches of 500 values for four
attributes make it 8 MB. Each search then takes about 20 ms longer, and `tune` can keep others
waiting for seconds as it chooses a move.

## Backing up and restoring
Copy the whole folder, with any `journal` in it, while no command is writing to it. A folder that's
copied during an `add`, `remove`, `correct` or `tune` can be damaged, and searches may not notice,
so check the copy:

    cp -r pictures backup && ./attrhash check backup

To restore, make a new folder from the backup, and swap it in. That's safe while commands run: each
keeps to the store that it started with, or exits with 2 and says that it was replaced.

    cp -r backup restored && mv pictures old && mv restored pictures

Don't copy over a store that's in use. If you copy over one where a killed command left a `journal`,
every command exits with 3 and changes nothing, and removing that file gives back what you restored.
Only a backup from just before the killed change may get that change instead, whole. Remove a
journal at no other time, since it has the rest of a change that's half written. One from an earlier
build doesn't say which state it's for, so remove that yourself when you restore.

A store that's in use can be saved with `search pictures > pictures.csv`, and loaded into a new one
with `add`.

## How it works
Bit n of an address is bit n of its owner's hash (src/layout.stet). When a bit changes hands, a
record can only move between the two buckets that differ in that bit. So a reshuffle deals such
pairs again in order, and a search uses the new layout for the pairs that are done and the old one
for the rest (src/placement.stet). Before each group, `tune` looks at the tally again, and if the new
layout no longer saves reads, it deals the latest pairs back. A group's pages and the count of pairs
done are saved together in a journal before they're written in place (src/page_file.stet). Each
commit gives the file's header a new random stamp, by which a journal knows its own file.

## What's proved
The proofs say what the store does if it succeeds, and not that it will. It's only tested that each
command asks the store for the right change, and prints its answer. Nothing here holds if a store's
files are written over while a command runs.

**Records.** These assume that a bucket reads back as it was last written, which is only tested. If
each record starts out once in its own bucket and in no other, every change keeps it so, and:
- A search returns each stored record that matches, once, and no other, even halfway through a
  reshuffle or its undoing.
- An add keeps the old records and stores the new ones.
- A remove takes out the matches, and nothing else.
- A correction changes only the records that it picks, and gives them the new values with their
  other columns as they were. It never makes two records equal, picked or not, and leaves the count
  of records as it was.
- A correction that's refused commits nothing, and no correction is recorded as a search.
- Starting a reshuffle, or dealing a group of pairs either way, keeps the same records.
- Only an add, a remove, a correction or a reshuffle can change the buckets, and none succeeds
  without its commit. A bucket is saved as bytes that decode to the same records.

**Terms and searches.**
- A search, a remove or a correction asks for what each of its terms and spans says, and nothing
  else. Parsing refuses them just when one is malformed or names no column, or a column gets more
  than 500 different values.
- A correction sets what each `--set` says, and nothing else. Parsing refuses those just when one
  has no `=` or names no column, or two name the same column.
- A search reads exactly the buckets that fit some combination of its values, each once, and counts
  the reads it makes. That leaves out opening the store, which checks all of it if there's a journal
  from an earlier build, or one beside a torn header.
- A remove looks for its matches in no other buckets, and in none twice. That isn't a limit on reads
  from the disk: it reads each bucket's pages again to save it.

**Bits.**
- A reshuffle starts only if it strictly lowers the reads for the tally, as `tune` last loaded it.
  That no search was recorded in between isn't proved.
- Of all the one-bit moves that save reads and that the taker can use, the planner picks one that
  saves the most. That `tune` starts that very move is only tested.
- An add, a remove or a correction moves no bit. A reshuffle only heads for the layout that it was
  started with, or back to the one that it left.
- `tune` loads the tally again for each group, once it has the store to itself. It goes forwards if
  the new layout reads strictly fewer buckets for that tally, and otherwise back. No pair raises the
  expected reads, where each layout counts for the share of the pairs that follow it.
- Every attribute always has a bit.

**The tally.**
- Between reshuffles, it charges each search the number of buckets that it would read if it were
  made again, with one value or several.
- A search that answers is offered to the tally once, with the attributes that it named, and its
  values' hashes if it gave some attribute several. Recording one drops only the oldest, and only
  from a full tally.
- `tune` only reuses a tally, and the reads that it worked out for it, if it has just compared the
  file with the one that it decoded, and found every byte the same.
- No tally is decoded unless its file ends with the checksum of all the rest.

**The journal.** A commit that succeeds has written every page that it was given, and then synced
the file. It only overwrites a page with what it has first saved in one journal, and only removes
that after the sync. Turning the changed buckets into those pages, and finding the journal again
after a kill, are only tested.

## What's only tested
- That a new store is empty, that a bucket and the catalog read back as they were written, and that
  a change is whole or absent after a kill, a power cut or a disk error. Simulations try those at
  each file operation, a script kills real reshuffles, and generated histories are compared with a
  plain set.
- That commands which run at the same time don't disturb each other, that a search waits for one
  writer's turn at most, that searches can't keep a writer out, and that a slow reader of `search`,
  `status` or `tune` holds up no writer.
- That a command keeps to one store when its folder is swapped or removed, at any file operation.
  It's proved that it looks the store up once at most.
- That a journal is refused beside another store's pages, or another state's.
- That damage to a page, the journal or the tally is reported, by `check` too.
- That the tally's file keeps the latest 1,000 searches, and doesn't change during a writer's turn,
  and that one from before there were several values reads as it did.
- That a search's time doesn't grow with the combinations of its values, and that spans in the tally
  at most double a reshuffle's (slow/spans_in_tally.sh, which the gate doesn't run).
- That a group deals as many pairs as it should, and that undoing comes to an end.
- Which bits a taker can use: the census of its values, and the rule that half its groups must split.
- Which of two moves that save the same is chosen.
- That a remove or a correction with no term or span is refused, and so is a correction with no
  `--set`.
- That a correction which would lose no record isn't refused, and the count in a refusal.
- Reading the arguments, CSV in and out, repeated headers, the order of a search's answer, the
  counts of records, the reports, the exit codes, that searches during a reshuffle read what's
  expected, and the reuse of overflow pages.

Checked as it runs: the checksum of each page and of the tally when it's read, and each record's
bucket when it's dealt.
