#!/bin/sh
# Gives the built program, $PROGRAM, 500 values for each of four attributes, which make over 60
# billion combinations, and fills its tally with such searches.
set -eu

"$PROGRAM" create s a=3 b=2 c=2 d=1
(echo a,b,c,d; seq 1000 | awk '{ print $1 "," $1 "," $1 "," $1 }') | "$PROGRAM" add s
spans="--span a=1..500 --span b=2..501 --span c=3..502 --span d=4..503"
for _ in $(seq 1001); do "$PROGRAM" search s $spans > /dev/null 2> err; done
echo 'found 497 records, reading 256 of 256 buckets' | diff - err

"$PROGRAM" tune s > tuned
printf '%s\n' 'no move would lower the reads' '1,000 records in 256 buckets' \
  'bits: a=3 b=2 c=2 d=1' \
  '1,000 searches by a and b and c and d, with several values: 256.00 buckets on average' \
  'expected reads: 256.00 buckets a search' | diff - tuned
"$PROGRAM" correct s $spans --set a=1 | grep -qx 'corrected 497 records'
"$PROGRAM" remove s $spans | grep -qx 'removed 497 records'
