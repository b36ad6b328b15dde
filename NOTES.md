# Notes

## Rules that must always hold
1. A search returns every record that matches, once, and no other, even halfway through a reshuffle
   or its undoing. With several values, a search or a remove finds just what its one-value searches
   would find together.
2. A search or a remove looks in no bucket twice, and in none that fits no combination of its
   values. That leaves out the whole check that a journal may need (README.md).
3. A bit changes hands only if that lowers the bucket reads for the recorded searches. Between
   reshuffles, the tally charges each exactly the buckets that it would read if it were made again.
   No group that `tune` deals raises the expected reads for the searches recorded at that moment.
4. After any kill, power cut or disk failure, each record lives in exactly one bucket. An add, a
   remove or a correction is whole or absent, and one that was reported stays.
5. A damaged page, journal or tally is reported. It's never passed off as an answer, and never
   decides which bit moves, or which way.
6. No command holds the store's lock while it prints. A search waits for one writer's turn at most,
   however many are waiting, so every waiting search gets in between the groups of a reshuffle.
7. A correction changes only the columns that it sets, and only in the records that it picks, by the
   values that they had before. It never changes the number of records, and one that's refused
   changes nothing.
8. A command keeps to the store that STORE named as it started, even while `add` waits for its
   input, or else stops with exit code 2. Swapping a store's folder never damages either store.
9. A restored backup never answers with a mix of two states. The one exception, which the owner
   accepts, is a backup restored over an earlier build's journal, if the mix passes `check`.

## Other rules that a user would notice
**Arguments and input**
- A name can't be empty, have a `=` in it or start with a `-`.
- For `create`, a folder that has only hidden files counts as empty. They're left alone.
- A CSV that's missing or is a folder, or a STORE that's a plain file, exits with 2 and names the
  path. One that can't be read, as when access is denied, exits with 1.
- A bad term, span or `--set`, or too many values, exits with 2 and names the term or column. A
  `--set` is bad if it has no `=`, names no column or sets one again, even to the same value. An
  argument that isn't UTF-8, or a missing `--set`, also exits with 2. Nothing is then removed,
  corrected or recorded.
- `0` has no leading zero, so a span can start or end with it.
- A byte-order mark inside quotes is a part of a value, so it doesn't make a row a repeated header.
  A correction may give a record the header's values.

**Searches and the tally**
- A search prints its records sorted by their columns as text, so the order is the same in any layout.
- Removes aren't tallied, and nor are searches that name no attribute, since no layout helps those.
- A search has several values if it gave some attribute, and not just a field, two different ones,
  even if they lead to the same buckets. In `status`, its line follows the one-value line that has
  the same count and attributes.
- If the tally can't be saved, a search still answers and exits with 0, and says so on standard
  error.
- A damaged tally, or one with no checksum as early builds wrote, stops `status`, `check` and `tune`
  with exit code 3, but no search, add, remove or correction. `tune` deals no further group.
  Removing the store's file `tally` starts a new one.

**Reshuffles**
- Saving reads isn't enough to start a reshuffle. The taker's present bits sort its stored values
  into groups, and the new bit must split at least half of those.
- Bits only move during `tune`. A reshuffle that's stopped halfway can stay so for as long as you
  like.
- Before each group, `tune` judges a reshuffle again by its reads alone. On a tie, or with no
  searches recorded, it goes back, and later searches can turn it forwards again. While it would go
  back, the last line of `status` is `that no longer saves reads, so tune will undo it`.
- A group that goes back counts towards `--groups`, even if no pair was done. If it leaves none
  done, `tune` prints `DONOR keeps its bit: giving it to TAKER no longer saves reads` and goes on.
- During a reshuffle, the expected reads count each layout for its share of the pairs, so a search
  that's made then may read more or fewer.

**Files and failures**
- Writers are served in any order among themselves. The first makes two empty folders in the store,
  `.gate` and `.next-writer`, and the first recorded search makes `.tallying`. They only serve as
  locks.
- A command that fails on a disk error, or on output that can't be written, may still have made its
  change, whole. It's safe to repeat.
- Beside a killed change's journal, a backup from just before that change is refused like any other
  if the change made the file grow, or was the first to a store from an earlier build.
