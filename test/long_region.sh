#!/bin/sh
# The longest name that a region may have fits a real folder.
. "$(dirname "$0")/helpers.sh"

region="$(printf '%255s' '' | tr ' ' n)"
sed "s/north/$region/" "$example/weekend.json" > longest.json
"$PROGRAM" longest.json longest < /dev/null > out
grep -qF 'accept 2 Ann' "longest/outbox/$region"/*.jsonl
