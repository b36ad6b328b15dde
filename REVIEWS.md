# Reviews

## 2027-01-09, after `correct` (8939252)

**Tried on the built program, with nothing found beyond what's below:**
- 300 random histories of 120 commands against a plain set, through stopped and undone reshuffles,
  with odd names and values: quotes, CR, LF, `=`, byte-order marks, empty, and longer than a page.
- 1,032 kills and disk errors, one system call at a time, in `add`, `remove`, `correct` and `tune`.
- 400 stores with a flipped bit or cut short. `check` reported each, and no search answered wrongly.
- Three streams each of corrections, searches and tunes at once, on a million records.
- The edges of spans and `--set`, links, closed streams, a search's output added back, skewed
  values, 2^20 buckets, and a store that's replaced while in use.

### Bugs, worst first

**1. Swapping in a rebuilt store while a writer runs can destroy the new store.**

    rows() { echo a,b,t; seq "$1" | awk -v t="$2" '{ print $1 % 1000 "," $1 % 97 "," t $1 }'; }
    ./attrhash create s a=7 b=7 --field t;   rows 1000000 old | ./attrhash add s
    ./attrhash create new a=7 b=7 --field t; rows 1000 new    | ./attrhash add new
    ./attrhash correct s --span b=0..49 --set t=fixed &
    sleep 0.1; mv s old; mv new s
    while [ ! -e s/journal ]; do :; done    # Only to time the add: the window is short.
    rows 1 extra | ./attrhash add s; wait
    ./attrhash search s

- Right: the 1,000 new records and the extra one, or else an error that leaves them alone. No command
  removed any, and a change that was reported stays (NOTES.md, rule 5).
- Seen, 5 times of 5: every command exits with 0. The search prints 153,461 records, nearly all from
  the old store, and 630 of the 1,000 new ones are gone. Only `check` notices.
- With searches in place of the `add`, the new store survives, but some call it damaged.
- If the folder is swapped for a store with more attributes during `tune --pairs 1`, that calls a
  sound tally damaged and says to remove it (3 times of 4), or panics with "The index is out of
  range" and exits with 101 (once).

**2. Long spans in the tally make a reshuffle ten times slower.**
- Input: `create s photographer=6 country=4 orientation=2 year=8 --field title`, a million records,
  1,000 searches such as `photographer=P7 country=C1 --span year=1528..2027`, and then
  `tune s --groups 8192`, which moves one bit.
- Right: about 11 s, which a move between the same attributes takes on the same records if those
  searches say `year=1956`. README.md only warns of seconds, as `tune` chooses a move.
- Seen: 114 s. With `year=1850..2026`, a whole `tune` of eight moves took 288 s. The results were right.

**3. A STORE that ends in `/.` is taken for a disk failure.**
- Input: `status p/.` for a sound store `p`. So too `check`, `search`, `correct` and `create q/. a=1`.
- Right: the same as for `p`, `p/` or `.`, which all work. Exit code 1 is for a disk that fails.
- Seen: exit code 1, and "(an invalid path, such as one with a name that's empty, . or .., or contains
  a slash): the path or the operation is invalid". `create` leaves the empty folder `q`.

**4. A remove reads every bucket twice.** This only costs time.
- Input: the README's store, just after its `add`, and `strace -e pread64 ./attrhash remove pictures
  year=1956`.
- Right: each of the 64 buckets' pages is read once, as in the same search (NOTES.md, rule 2).
- Seen: each is read twice, even in the buckets that have no match.

### For the owner to decide
- **A correction can merge pictures, with no warning** (the open question in NOTES.md). On the
  README's store, `correct pictures photographer=Sidibe --set year=1963 --set title=Untitled` prints
  `corrected 2 records`, and leaves one. Nothing brings the other back. Should it say so, or refuse?
- **Restoring a backup over a killed writer mixes the two.** Copy a store of 100 records, add 100,
  kill a `correct` while the file `journal` exists, and restore with `cp -r backup/. s`. A search
  prints 111 records and exits with 0, and only `check` notices. Should the journal be refused, or
  should the README say to restore into an empty folder?
- **A small change can take more memory than the README suggests.** Adding 1,000 short records to a
  39 MB store of 128 buckets took 72 MB, and correcting 500 took 70 MB.
