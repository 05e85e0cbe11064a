#!/bin/sh
# On a real disk too, a run leaves a new folder alone, and finishes once its own is back.
. "$(dirname "$0")/helpers.sh"

mkfifo replies
"$PROGRAM" "$example/weekend.json" moved < replies > out 2> err &
program=$!
exec 3> replies
wait_for_text moved/outbox/south/000000004.jsonl 'accept 1 Bo'
mv moved aside
echo 'accept 1 Bo' | "$PROGRAM" "$example/weekend.json" moved > /dev/null
cp -R moved expected
echo 'accept 2 Ann' >&3
exec 3>&-
wait_for_text err 'the folder was moved, removed or replaced'
sleep 2
diff -r moved expected
rm -r moved
mv aside moved
wait "$program"
grep -qF 'referee: Ann' moved/report.txt
