#!/bin/sh
# A link to the folder is followed, and so is one that stays inside it.
. "$(dirname "$0")/helpers.sh"

mkdir -p real/outbox/all
ln -s real linked
ln -s all real/outbox/north
"$PROGRAM" "$example/weekend.json" linked < /dev/null > out
grep -qF 'accept 2 Ann' real/outbox/all/*.jsonl
