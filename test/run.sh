#!/bin/sh
# Runs the built program, $PROGRAM, on a small batch.
set -e

printf 'id,payee,amount\np1,Ann,40\np2,Bo,60\np3,Cy,0.01\n' > batch.csv
"$PROGRAM" batch.csv --max-count 2 --max-amount 100 --reject 0 > out
grep -qx 'accepted  *3  *100.01' out
grep -qx 'control  *3  *100.01' out

code=0
"$PROGRAM" batch.csv --max-count 2 --max-amount 100 --lose 100 --wait 200ms > out || code=$?
[ "$code" = 1 ]
grep -qx 'Resend 3 items totaling 100.01:' out

# Files have left by now, so a lost report mustn't look like a refused batch, which exits with 2.
code=0
"$PROGRAM" batch.csv --max-count 2 --max-amount 100 > /dev/full 2> err || code=$?
[ "$code" = 3 ]
grep -q 'the report is incomplete' err
