#!/bin/sh
# Stops the built program, $PROGRAM, with a real signal while replies come through a real pipe.
. "$(dirname "$0")/helpers.sh"

mkfifo replies
"$PROGRAM" "$example/weekend.json" w < replies > out &
program=$!
exec 3> replies

wait_for_text w/outbox/south/000000004.jsonl 'accept 1 Bo'
echo 'accept 1 Bo' >&3
wait_for_text w/offers.json '"accepted"'
kill -TERM "$program"
wait "$program"
exec 3>&-

cmp out w/report.txt
grep -qF 'SLATE (1 of 4 matches)' out
[ "$(cat w/outbox/*/*.jsonl | grep -c '"kind":"withdrawal"')" = 4 ]
