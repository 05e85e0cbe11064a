#!/bin/sh
# A flood of lines can't keep the built program, $PROGRAM, running after a signal, and it says where
# it stopped.
. "$(dirname "$0")/helpers.sh"

yes '' | "$PROGRAM" "$example/weekend.json" flooded > out 2> err &
program=$!
wait_for_text flooded/offers.json '"offers"'
kill -TERM "$program"
status=0
wait "$program" || status=$?

[ "$status" = 1 ]
grep -qx 'slate: line [0-9]* and any after it: skipped, as there was no time left' err
cmp out flooded/report.txt
