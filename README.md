# attrhash

A hash file for records that people search by any few of their attributes. Each bit of a bucket's
address comes from the hash of one attribute, so a search reads only the buckets that fit the bits
it knows. The store tallies its searches, and `tune` moves bits to the attributes that they name.

Build it with `stet build -o attrhash`, and then:

    $ ./attrhash create pictures photographer=3 country=2 orientation=1 year=1 --field title
    created 128 buckets
    $ ./attrhash add pictures sample.csv
    added 16 records
    $ ./attrhash search pictures year=1956
    photographer,country,orientation,year,title
    Keita,Mali,portrait,1956,Two women
    Parks,USA,square,1956,"Store front, Mobile"
    found 2 records, reading 64 of 128 buckets
    $ ./attrhash tune pictures
    photographer gives a bit to year: expected reads fall from 64.00 to 32.00
    photographer gives a bit to year: expected reads fall from 32.00 to 16.00
    no spare bit would tell enough values of year apart
    16 records in 128 buckets
    bits: photographer=1 country=2 orientation=1 year=3
    1 search by year: 16 buckets each
    expected reads: 16.00 buckets a search

| Command | What it does |
|-|-|
| `create STORE NAME=BITS... [--field NAME]...` | Makes a store in a new or empty folder. Each attribute needs a bit, and they can share 20. A field is stored and can be searched, but isn't in the address |
| `add STORE [CSV]` | Adds records from a file or standard input. The first row names the columns |
| `search STORE [NAME=VALUE]...` | Prints the records that have all those values as CSV, and on standard error how many buckets it read |
| `remove STORE NAME=VALUE...` | Removes the records that have all those values |
| `status STORE` | Shows the bits, the tally, the expected reads and any reshuffle's progress |
| `tune STORE [--pairs N] [--groups N]` | Finishes any reshuffle, and then moves one bit at a time while that saves reads. It commits `--pairs` pairs of buckets in each group (64), and stops early after `--groups` groups |
| `check STORE` | Reads the whole store, and reports any damage |

It exits with 1 if the disk fails, 2 for a mistake in the command or its input, and 3 if the store
is damaged. Commands may run at the same time, and any of them may be killed and run again.

A bucket starts as one page of 4 KiB, so choose the total bits to make 2^bits pages hold your
records. Fuller buckets take overflow pages. `add` holds its input in memory and `search` its
answer, at about five times their size as CSV.

## How it works
Bit n of an address is bit n of its owner's hash (src/layout.stet). When a bit changes hands, a
record can only move between the two buckets that differ in that bit. So a reshuffle deals such
pairs again in order, and a search uses the new layout for the pairs that are done and the old one
for the rest (src/placement.stet). A group's pages and the count of pairs done are saved together in
a journal before they're written in place (src/page_file.stet).

## What's proved
- At every point of a reshuffle, the buckets listed for a search include the bucket that each
  matching record belongs in. They're exactly those that fit the known bits, and none is listed
  twice.
- A search reads all those buckets and no others, and keeps exactly the matching records in them.
- Starting a reshuffle changes where no record belongs. Each step changes that only within its own
  pair, and dealing a pair loses and doubles nothing, and gives each record its own bucket.
- A reshuffle starts only if it strictly lowers the reads for the tally that was just loaded.
  Between reshuffles, the reads counted for a search are the number of buckets listed for it.
- Every attribute always has a bit.
- The function that overwrites pages only writes what it has first saved in the journal, and removes
  the journal only after a sync that follows its writes.

## What's only tested
- That each record really is on the disk in the bucket it belongs in, once, and that a change is
  whole or absent after a kill, a power cut or a disk error. Simulations try those at each file
  operation, a script kills real reshuffles, and generated histories are compared with a plain set.
- That commands which run at the same time don't disturb each other.
- That the tally records and adds up what was searched, and that `tune` picks the move that saves
  the most.
- CSV in and out, the reports, and the reuse of overflow pages.

Checked as it runs: every page's checksum when it's read, and each record's bucket when it's dealt.
