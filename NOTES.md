# Notes

## Rules that must always hold
1. A search returns every record that matches, once, and no other, even halfway through a reshuffle
   or its undoing. With several values, a search or a remove finds just what its one-value searches
   would find together.
2. A search or a remove reads no bucket twice, and none that fits no combination of its values.
3. A bit changes hands only if that lowers the bucket reads for the recorded searches. Between
   reshuffles, the tally charges each exactly the buckets that it would read if it were made again.
   No group that `tune` deals raises the expected reads for the searches recorded at that moment.
4. Each record lives in exactly one bucket after any kill, power cut or disk failure.
5. Records are added, removed or corrected all together or not at all, and a change that was
   reported stays.
6. A damaged page, journal or tally is reported. It's never passed off as an answer, and never
   decides which bit moves, or which way.
7. No command holds the store's lock while it prints, and every waiting search gets in between the
   groups of a reshuffle. A search waits for one writer's turn at most, however many are waiting.
8. A correction changes only the columns that it sets, and only in the records that it picks, by the
   values that they had before.
9. A correction never changes the number of records. One that's refused changes nothing.
10. A command keeps to one store from start to end, or stops with exit code 2. Swapping a store's
    folder never damages either store.
11. A restored backup never answers with a mix of two states. The one exception, which the owner
    accepts, is a backup restored over an earlier build's journal, if the mix passes `check`.

## Other rules that a user would notice
- An attribute never loses its last bit, even if nobody searches by it.
- Saving reads isn't enough to start a reshuffle. The taker's present bits sort its stored values
  into groups, and the new bit must split at least half of those.
- "The recorded searches" are the latest 1,000.
- The number of buckets is fixed when the store is made.
- Writers are served in any order among themselves. The first makes two empty folders in the store,
  `.gate` and `.next-writer`, and the first recorded search makes `.tallying`. They only serve as
  locks.
- A command's store is the one that STORE named as it started, even for an `add` that's still
  waiting for its input. STORE may be a link, but the files in it may not.
- An earlier build needn't read what this one writes.
- A backup from just before a killed change is refused like any other if that change made the file
  grow, or was the first to a store from an earlier build.
- A record is its values: one that's equal in every column to a stored one is skipped. So give
  pictures a field, such as a file name, that tells them apart.
- Values match byte for byte, with no trimming or change of case. `NAME=` matches an empty value.
- A search prints its records sorted by their columns as text, so the order is the same in any layout.
- A name can't be empty, have a `=` in it or start with a `-`.
- `0` has no leading zero, so a span can start or end with it.
- Bad terms or spans, or too many values, exit with 2 and name the term or column. Nothing is
  removed, corrected or recorded.
- So does a `--set` with no `=`, an unknown column, or a column that's set twice, even to the same
  value. A missing `--set`, or one that isn't UTF-8, also exits with 2.
- A search has several values if it gave some attribute, and not just a field, two different ones,
  even if they lead to the same buckets. In `status`, its line follows the one-value line that has
  the same count and attributes.
- For `create`, a folder that has only hidden files counts as empty. They're left alone.
- A CSV that's missing or is a folder, or a STORE that's a plain file, exits with 2 and names the
  path. One that can't be read, as when access is denied, exits with 1.
- One bad row keeps a whole `add` out.
- A byte-order mark inside quotes is a part of a value, so it doesn't make a row a repeated header.
  A correction may still give a record the header's values.
- Removes and corrections aren't tallied, and nor are searches that name no attribute, since no
  layout helps those.
- If the tally can't be saved, a search still answers and exits with 0, and says so on standard
  error. Removing the store's file `tally` starts a new one.
- A damaged tally stops `status`, `check` and `tune` with exit code 3, but no search, add, remove or
  correction. `tune` deals no further group. One with no checksum, as early builds wrote, is damaged
  too.
- Bits only move during `tune`. A reshuffle that's stopped halfway can stay so for as long as you
  like.
- Before each group, `tune` judges a reshuffle again by its reads alone. On a tie, or with no
  searches recorded, it goes back. Later searches can turn it forwards again.
- A group that goes back counts towards `--groups`, even if no pair was done. If it leaves none
  done, `tune` prints `DONOR keeps its bit: giving it to TAKER no longer saves reads` and goes on.
- While a reshuffle doesn't save reads, the last line of `status` is `that no longer saves reads, so
  tune will undo it`.
- Expected reads count buckets, however many overflow pages each has. During a reshuffle each layout
  counts for its share of the pairs, so a search that's made then may read more or fewer.
- A command that fails on a disk error may still have made its change, whole. It's safe to repeat.
  That includes output that can't be written.
- The store's file doesn't shrink. Overflow pages that are given up are used again.
