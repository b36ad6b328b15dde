#!/bin/sh
# Times one reshuffle of a million records by the built program, $PROGRAM. Spans in the tally
# mustn't make it take more than twice as long. Run it in an empty folder, on a quiet machine.
set -eu

"$PROGRAM" create start photographer=6 country=4 orientation=2 year=8 --field title
awk 'BEGIN {
  print "photographer,country,orientation,year,title"
  for (n = 0; n < 1000000; n++) print "P" n % 20011 ",C" n % 191 "," n % 3 "," 1850 + n % 177 "," n
}' | "$PROGRAM" add start

# Prints how many milliseconds it takes after 1,000 searches for these years.
time_tune() {
  rm -rf s
  cp -r start s
  for n in $(seq 1000); do "$PROGRAM" search s "photographer=P$n" country=C7 "$@" > out 2>&1; done
  sync
  began=$(date +%s%N)
  "$PROGRAM" tune s --groups 8192 > out
  grep -q '^bits: photographer=7' out
  echo $((($(date +%s%N) - began) / 1000000))
}

plain=$(time_tune year=1956)
for years in 1850..2026 1528..2027; do
  spans=$(time_tune --span "year=$years")
  echo "$spans ms for $years, and $plain ms for one year"
  test "$spans" -le $((2 * plain))
done
