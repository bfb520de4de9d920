#!/bin/sh
# On a real disk: a second run is kept out, and a kill or a failed save makes nothing leave twice.
set -e

awk 'BEGIN { print "id,payee,amount"; for (i = 1; i <= 2000; i++) printf "p%d,Ann,1\n", i }' \
  > batch.csv
set -- batch.csv --max-count 1 --max-amount 1 --reject 0 --delay 0s -v

exits_with() {
  expected=$1
  shift
  code=0
  "$@" || code=$?
  [ "$code" = "$expected" ]
}

# Each file holds one item, so the first run's file N holds pN. None of those may be sent again.
check_resend() {
  "$PROGRAM" "$@" --resend --wait 0s > out 2> /dev/null || [ $? = 1 ]
  grep -qx 'unsent  *0  *0.00' out
  awk '
    FILENAME == "progress" { if ($1 == "sending") left["p" ($3 + 0)] = 1; next }
    $5 == "Ann" && ($2 in left) && "p" $1 != $2 { exit 1 }
  ' progress out
}

mkdir books
: > progress
"$PROGRAM" "$@" --ledger books/killed --lose 100 --wait 1m > /dev/null 2> progress &
pid=$!
until grep -q 'sending file 1,' progress; do kill -0 "$pid"; done
ln -s books/killed alias
exits_with 2 "$PROGRAM" "$@" --ledger alias --resend > out 2> err
kill -KILL "$pid"
wait "$pid" || true
grep -q 'another run' err
[ ! -s out ]
check_resend "$@" --ledger alias

# The limit on a file's size leaves room for the batch, and for only some of what follows.
exits_with 1 "$PROGRAM" "$@" --ledger whole --lose 100 --wait 0s > /dev/null 2>&1
limit=$(($(wc -c < whole) / 512 - 10))
{ sh -c 'ulimit -f "$0"; "$@"; echo "exit $?"' "$limit" "$PROGRAM" "$@" --ledger full --lose 100; } \
  2>&1 | cat > progress
grep -qx 'exit 3' progress
grep -q "^reconcile: the ledger couldn't be saved" progress
if grep -q '^Resend' progress; then exit 1; fi
check_resend "$@" --ledger full

exits_with 2 "$PROGRAM" "$@" --ledger missing/ledger > out 2> err
exits_with 2 "$PROGRAM" "$@" --ledger books > out 2> err
exits_with 2 "$PROGRAM" "$@" --ledger new/ > out 2> err
[ ! -e new ]
[ "$(ls -A books)" = killed ]
