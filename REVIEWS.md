# Reviews

## 2027-01-09, after `correct` (8939252)

**Tried on the built program, with nothing found beyond what's below:**
- 300 random histories of 120 commands against a plain set, through stopped and undone reshuffles,
  with odd names and values: quotes, CR, LF, `=`, byte-order marks, empty, and longer than a page.
- 1,032 kills and disk errors, one system call at a time, in `add`, `remove`, `correct` and `tune`.
- 400 stores with a flipped bit or cut short. `check` reported each, and no search answered wrongly.
- Three streams each of corrections, searches and tunes at once, on a million records.
- The edges of spans and `--set`, links, closed streams, a search's output added back, skewed
  values, 2^20 buckets, and a store that's replaced while in use.

### Bugs, worst first

**1. Swapping in a rebuilt store while a writer runs can destroy the new store.**

    rows() { echo a,b,t; seq "$1" | awk -v t="$2" '{ print $1 % 1000 "," $1 % 97 "," t $1 }'; }
    ./attrhash create s a=7 b=7 --field t;   rows 1000000 old | ./attrhash add s
    ./attrhash create new a=7 b=7 --field t; rows 1000 new    | ./attrhash add new
    ./attrhash correct s --span b=0..49 --set t=fixed &
    sleep 0.1; mv s old; mv new s
    while [ ! -e s/journal ]; do :; done    # Only to time the add: the window is short.
    rows 1 extra | ./attrhash add s; wait
    ./attrhash search s

- Right: the 1,000 new records and the extra one, or else an error that leaves them alone. No command
  removed any, and a change that was reported stays (NOTES.md, rule 5).
- Seen, 5 times of 5: every command exits with 0. The search prints 153,461 records, nearly all from
  the old store, and 630 of the 1,000 new ones are gone. Only `check` notices.
- With searches in place of the `add`, the new store survives, but some call it damaged.
- If the folder is swapped for a store with more attributes during `tune --pairs 1`, that calls a
  sound tally damaged and says to remove it (3 times of 4), or panics with "The index is out of
  range" and exits with 101 (once).

**2. Long spans in the tally make a reshuffle ten times slower.**
- Input: `create s photographer=6 country=4 orientation=2 year=8 --field title`, a million records,
  1,000 searches such as `photographer=P7 country=C1 --span year=1528..2027`, and then
  `tune s --groups 8192`, which moves one bit.
- Right: about 11 s, which a move between the same attributes takes on the same records if those
  searches say `year=1956`. README.md only warns of seconds, as `tune` chooses a move.
- Seen: 114 s. With `year=1850..2026`, a whole `tune` of eight moves took 288 s. The results were right.

**3. A STORE that ends in `/.` is taken for a disk failure.**
- Input: `status p/.` for a sound store `p`. So too `check`, `search`, `correct` and `create q/. a=1`.
- Right: the same as for `p`, `p/` or `.`, which all work. Exit code 1 is for a disk that fails.
- Seen: exit code 1, and "(an invalid path, such as one with a name that's empty, . or .., or contains
  a slash): the path or the operation is invalid". `create` leaves the empty folder `q`.

**4. A remove reads every bucket twice.** This only costs time.
- Input: the README's store, just after its `add`, and `strace -e pread64 ./attrhash remove pictures
  year=1956`.
- Right: each of the 64 buckets' pages is read once, as in the same search (NOTES.md, rule 2).
- Seen: each is read twice, even in the buckets that have no match.

### For the owner to decide
- **A correction can merge pictures, with no warning** (the open question in NOTES.md). On the
  README's store, `correct pictures photographer=Sidibe --set year=1963 --set title=Untitled` prints
  `corrected 2 records`, and leaves one. Nothing brings the other back. Should it say so, or refuse?
- **Restoring a backup over a killed writer mixes the two.** Copy a store of 100 records, add 100,
  kill a `correct` while the file `journal` exists, and restore with `cp -r backup/. s`. A search
  prints 111 records and exits with 0, and only `check` notices. Should the journal be refused, or
  should the README say to restore into an empty folder?
- **A small change can take more memory than the README suggests.** Adding 1,000 short records to a
  39 MB store of 128 buckets took 72 MB, and correcting 500 took 70 MB.

## 2027-01-09, a second look at the same code (92ea5ef)

**Tried on the built program, with nothing found beyond what's below:**
- 4,760 kills, signals and system call errors in `create`, in a search as it saves the tally, and in
  `search`, `remove` and `check` on a store that a killed writer left with a journal.
- Stores from four earlier builds, each with a journal and a reshuffle halfway.
- A journal of 2.2 GB, a value of 2 GB, ten million records, and choosing a move for the fullest
  tallies (under 3 s).
- 300 searches at once, which were all tallied. Six streams of corrections against 20 of searches,
  and `tune` against 48.
- Every Unicode character but NUL in a term and a `--set`, odd options and paths, a store inside
  another, and a link to a store that's switched during a correction. A store whose `pages` is a
  link to another folder is refused, with exit code 1.

Not tried: several users, or real power cuts. The four bugs above still await a fix.

### Bugs

No lost record or wrong answer turned up in a store that only the program had touched. One small
bug did, much like the third above:

**5. `create` takes a mistyped path with `..` for a denial of access.**
- Input: `create nope/../q a=1`, where there's no `nope`.
- Right: exit code 2 and the path, as `status nope/../q` gives, since it's a mistake in the command.
- Seen: exit code 1, `access is denied`, and `Limits: denied a read of "nope/..", which package.stet
  doesn't list`.

### For the owner to decide
- **A backup that's copied during `tune` is damaged, and may answer wrongly with no warning.** Make
  `s` with `a=12 b=3` and 200,000 records, search by `b`, and run `cp -r s copy` during `tune s`.
  `check` refused all six such copies, though `cp` exited with 0 for three. On one, searches for each
  value of `b` all exited with 0, and missed 1,372 records. Should the README say how to back up a
  store that's in use, as with `search s > backup.csv`?
- **A search can wait for more than one writer's turn** (NOTES.md, rule 7), since a waiting writer
  puts it behind every reader that's already in. On ten million records in 2^20 buckets, start
  `check`, then a `remove` of one bucket, and then a search of one bucket. The search took 2.3 s, the
  rest of the `check`, where the `remove` alone takes under 0.1 s. If that `remove` is suspended as
  it waits, as by Ctrl-Z, searches hang even after the `check` has ended (I gave up at 30 s). A
  search that's suspended as it waits blocks writers likewise. Should rule 7 say so?
- **Of two moves that save the same, `tune` can give away the donor's only useful bit.** Make `s`
  with `year=4 orientation=2`, and 200,000 records over 125 years, half `portrait` and half
  `landscape`. Search once for each year from 1951 to 1959 and once for `orientation=portrait`, and
  tune. Expected reads fall from 5.20 to 5.00, but those ten searches then read 1,474 pages, up from
  1,249. The bit that `orientation` keeps doesn't tell its two values apart, so its search reads
  every record. Nor does the one bit that the README's store gives it. Should the donor's values
  count, as the taker's do?
- **The journal can show records that `pages` hides.** After `chmod 600 s/*`, a killed `correct`
  leaves a `journal` with mode 644, which has the changed buckets' records as plain text. Should it
  take the mode of `pages`, or should the README say to protect the folder?
- **After a kill, every search loads the whole journal until a writer comes.** With one of 371 MB, a
  search of one bucket took 739 MB of memory, against 3 MB afterwards. `status` and `check` don't
  mention it. Should they?
- **A repeated header is stored as a picture.** `cat sample.csv sample.csv | attrhash add pictures`
  stores one whose photographer is `photographer`, and exits with 0. Should such a row be refused?
