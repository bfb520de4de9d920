#!/bin/sh
# A signal that comes while the report is being printed doesn't cut it short.
set -e

# The report is far larger than a pipe, so the program can't finish it until the rest is read.
awk 'BEGIN { print "id,payee,amount"; for (i = 0; i < 50000; i++) printf "p%d,Ann,1\n", i }' \
  > batch.csv
mkfifo report
"$PROGRAM" batch.csv --max-count 100 --max-amount 100 --reject 0 --delay 0s > report &
pid=$!
{
  read -r _heading
  kill -TERM "$pid"
  sleep 3  # This is longer than a canceled write is given to finish.
  cat > out
} < report

code=0
wait "$pid" || code=$?
[ "$code" = 143 ]
[ "$(grep -c ' accepted .* Ann$' out)" = 50000 ]
grep -qx 'control  *50000  *50000.00' out
