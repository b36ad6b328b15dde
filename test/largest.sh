#!/bin/sh
# Runs each command of the built program, $PROGRAM, on a million records.
set -eu

awk 'BEGIN {
  print "photographer,country,year,title"
  for (n = 0; n < 1000000; n++) print "P" n % 20011 ",C" n % 191 "," 1900 + n % 125 ",Picture " n
}' > pictures.csv

"$PROGRAM" create s photographer=6 country=5 year=3 --field title
"$PROGRAM" add s pictures.csv | grep -qx 'added 1,000,000 records'
"$PROGRAM" search s year=1956 > before 2> err
grep -qx 'found 8,000 records, reading 2048 of 16384 buckets' err

"$PROGRAM" tune s > tuned
grep -qx 'expected reads: 128.00 buckets a search' tuned
"$PROGRAM" search s year=1956 2> err | diff before -
grep -qx 'found 8,000 records, reading 128 of 16384 buckets' err

# Nearly finish another reshuffle, and then undo it.
rm s/tally
"$PROGRAM" search s country=C1 > /dev/null 2>&1
"$PROGRAM" tune s --pairs 8191 --groups 1 > tuned
grep -q '8191 of 8192 pairs done' tuned
rm s/tally
"$PROGRAM" tune s > tuned
grep -q 'keeps its bit: giving it to country no longer saves reads' tuned
"$PROGRAM" search s year=1956 2> err | diff before -
grep -qx 'found 8,000 records, reading 128 of 16384 buckets' err

"$PROGRAM" remove s year=1956 | grep -qx 'removed 8,000 records'
"$PROGRAM" check s | grep -q '^sound: 992,000 records'

"$PROGRAM" search s --span year=1501..2000 > /dev/null 2> err
grep -q '^found 800,000 records' err
"$PROGRAM" remove s --span year=1501..2000 | grep -qx 'removed 800,000 records'
"$PROGRAM" check s | grep -q '^sound: 192,000 records'

# Correct a million records: move them all, crowd them into one bucket, and try to make them equal.
"$PROGRAM" add s pictures.csv | grep -q '^added 808,000 records'
all="--span year=1900..2024"
"$PROGRAM" correct s $all --set year=2000 | grep -qx 'corrected 992,000 records'
"$PROGRAM" correct s $all --set photographer= --set country= | grep -qx 'corrected 1,000,000 records'
"$PROGRAM" correct s 'title=Picture 7' --set title=Seven | grep -qx 'corrected 1 record'
"$PROGRAM" check s | grep -qx 'sound: 1,000,000 records, and 1000000 in the fullest bucket'
code=0
"$PROGRAM" correct s $all --set title=Seven 2> err || code=$?
test "$code" -eq 2
grep -q 'would lose 999,999 records' err
"$PROGRAM" check s | grep -qx 'sound: 1,000,000 records, and 1000000 in the fullest bucket'
