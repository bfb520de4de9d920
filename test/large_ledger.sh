#!/bin/sh
# Finishes a million items in a thousand files over three runs.
set -e

awk 'BEGIN {
  print "id,payee,amount"
  for (i = 0; i < 1000000; i++) printf "p%d,Payee,%d.%02d\n", i, i % 997 + 1, i % 100
}' > batch.csv
set -- batch.csv --ledger ledger --max-count 1000 --max-amount 5000000 --delay 0s --wait 0s

"$PROGRAM" "$@" --refuse 50 --lose 20 > first || [ $? = 1 ]
"$PROGRAM" "$@" --resend > second || [ $? = 1 ]
awk 'BEGIN { print "id,status" } $3 == "sent" { print $2 ",accepted" }' second > late.csv
"$PROGRAM" "$@" --acks late.csv > third

# Just the unsent items get a new file, and no earlier answer is lost.
rows() { awk '$5 == "Payee" { print $1, $2, $3 }' "$1"; }
rows first > first_rows
rows third | paste first_rows - | awk '
  $2 != $5 || ($3 == "unsent") != ($4 > 1000) || ($3 != "unsent" && $1 != $4) { exit 1 }
  ($3 == "accepted" || $3 == "rejected") && $3 != $6 { exit 1 }
  END { if (NR != 1000000) exit 1 }
'
