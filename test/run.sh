#!/bin/sh
# Drives the built program, $PROGRAM, on real files and pipes. It runs in an empty folder.
set -eu

"$PROGRAM" create pictures photographer=2 country=2 --field title
printf 'photographer,country,title\nKeïta,Mali,Two women\nChambi,Peru,Organist\n' > in.csv
"$PROGRAM" add pictures in.csv

printf 'photographer,country,title\nKeïta,Mali,Two women\n' > expected
"$PROGRAM" search pictures photographer=Keïta | diff expected -

# A search can feed an add to the same store.
"$PROGRAM" search pictures country=Peru | sed s/Organist/Giant/ | "$PROGRAM" add pictures
test "$("$PROGRAM" search pictures photographer=Chambi | wc -l)" -eq 3

code=0
"$PROGRAM" search pictures "$(printf 'title=\377')" 2> err || code=$?
test "$code" -eq 2
grep -q "isn't UTF-8" err

# A correction's value is kept byte for byte, and one that isn't UTF-8 is refused.
"$PROGRAM" correct pictures title=Giant --set photographer=Keïta \
  --set "$(printf 'title= a="b",\r\nc ')"
code=0
"$PROGRAM" correct pictures country=Peru --set "$(printf 'title=\377')" 2> err || code=$?
test "$code" -eq 2
grep -q "isn't UTF-8" err
printf 'photographer,country,title\nKeïta,Peru," a=""b"",\r\nc "\n' > expected
"$PROGRAM" search pictures photographer=Keïta country=Peru | diff expected -

# Output that's lost to a full disk is a disk failure, whichever command printed it.
for command in "create other a=1" "add pictures in.csv" "search pictures" \
  "remove pictures country=Chad" "correct pictures country=Chad --set title=" \
  "status pictures" "tune pictures" "check pictures"; do
  code=0
  "$PROGRAM" $command > /dev/full 2> err || code=$?
  test "$code $(cat err)" = "1 attrhash: standard output: the disk is full" \
    || { echo "$command exited with $code: $(cat err)"; exit 1; }
done

# A tune that can't print stops before its first pair. Such a reshuffle can be undone too.
"$PROGRAM" create early a=2 b=1
(echo a,b; seq -f x,%g 20) | "$PROGRAM" add early
"$PROGRAM" search early b=1
"$PROGRAM" tune early > /dev/full || test $? -eq 1
"$PROGRAM" status early > stopped
grep -q '0 of 4 pairs done' stopped
rm early/tally
"$PROGRAM" tune early --groups 1 > tuned
printf '%s\n' 'a keeps its bit: giving it to b no longer saves reads' '20 records in 8 buckets' \
  'bits: a=2 b=1' 'no searches are recorded' | diff - tuned
