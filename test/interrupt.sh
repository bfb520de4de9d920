#!/bin/sh
# A signal during the wait still gets a report, and then ends the program.
set -e

printf 'id,payee,amount\np1,Ann,40\np2,Bo,60\n' > batch.csv
: > progress
"$PROGRAM" batch.csv --max-count 2 --max-amount 100 --lose 100 --wait 1m -v > out 2> progress &
pid=$!
until grep -q 'sending file 1' progress; do
  kill -0 "$pid"
  sleep 0.1
done

kill -TERM "$pid"
code=0
wait "$pid" || code=$?
[ "$code" = 143 ]
grep -qx 'sent  *2  *100.00' out
grep -q '^Stopped before the wait expired' out
