#!/bin/sh
# Stops the built program, $PROGRAM, with a real signal while replies come through a real pipe.
# Then tries the longest name for a region, a folder that is moved, and links, on a real disk.
set -eu
example="$(dirname "$0")/../example"

wait_for_text() {
  for _ in $(seq 300); do
    if grep -qsF -- "$2" "$1"; then return 0; fi
    sleep 0.1
  done
  echo "'$2' never appeared in $1"
  exit 1
}

mkfifo replies
"$PROGRAM" "$example/weekend.json" w < replies > out &
program=$!
exec 3> replies

wait_for_text w/outbox/south/000000004.jsonl 'accept 1 Bo'
echo 'accept 1 Bo' >&3
wait_for_text w/offers.json '"accepted"'
kill -TERM "$program"
wait "$program"
exec 3>&-

cmp out w/report.txt
grep -qF 'SLATE (1 of 4 matches)' out
[ "$(cat w/outbox/*/*.jsonl | grep -c '"kind":"withdrawal"')" = 4 ]

# A flood of lines can't keep it running after a signal, and it says where it stopped.
yes '' | "$PROGRAM" "$example/weekend.json" flooded > out 2> err &
program=$!
wait_for_text flooded/offers.json '"offers"'
kill -TERM "$program"
status=0
wait "$program" || status=$?

[ "$status" = 1 ]
grep -qx 'slate: line [0-9]* and any after it: skipped, as there was no time left' err
cmp out flooded/report.txt

# The longest name that a region may have fits a real folder.
region="$(printf '%255s' '' | tr ' ' n)"
sed "s/north/$region/" "$example/weekend.json" > longest.json
"$PROGRAM" longest.json longest < /dev/null > out
grep -qF 'accept 2 Ann' "longest/outbox/$region"/*.jsonl

# On a real disk too, a run leaves a new folder alone, and finishes once its own is back.
"$PROGRAM" "$example/weekend.json" moved < replies > out 2> err &
program=$!
exec 3> replies
wait_for_text moved/outbox/south/000000004.jsonl 'accept 1 Bo'
mv moved aside
echo 'accept 1 Bo' | "$PROGRAM" "$example/weekend.json" moved > /dev/null
cp -R moved expected
echo 'accept 2 Ann' >&3
exec 3>&-
wait_for_text err 'the folder was moved, removed or replaced'
sleep 2
diff -r moved expected
rm -r moved
mv aside moved
wait "$program"
grep -qF 'referee: Ann' moved/report.txt

# A link to the folder is followed, and so is one that stays inside it.
mkdir -p real/outbox/all
ln -s real linked
ln -s all real/outbox/north
"$PROGRAM" "$example/weekend.json" linked < /dev/null > out
grep -qF 'accept 2 Ann' real/outbox/all/*.jsonl
