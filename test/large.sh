#!/bin/sh
# Runs a large batch, in tiny files and in huge ones, and checks the report against the input.
set -e

awk 'BEGIN {
  print "id,payee,amount"
  for (i = 0; i < 200000; i++) printf "p%d,Payee,%d.%02d\n", i, i % 997 + 1, i % 100
}' > batch.csv
awk -F, 'NR > 1 { print $1, $3 }' batch.csv > expected

for max_count in 2 100000; do
  code=0
  "$PROGRAM" batch.csv --max-count "$max_count" --max-amount 5000000 --refuse 5 --lose 20 \
    --wait 1s > out || code=$?
  [ "$code" = 1 ]

  # Every item is listed once, with its amount.
  awk '$5 == "Payee" { print $2, $4 }' out | cmp - expected

  # The files are within the limits, and the totals are the sums of the rows above them.
  awk -v max_count="$max_count" '
    function cents(amount) { sub(/\./, "", amount); return amount + 0 }
    $5 == "Payee" {
      if (++file_count[$1] > max_count || (file_cents[$1] += cents($4)) > 500000000) exit 1
      count[$3]++; count["all"]++; count["control"]++
      sum[$3] += cents($4); sum["all"] += cents($4); sum["control"] += cents($4)
    }
    NF == 3 && $1 != "state" {
      if ($2 != count[$1] + 0 || cents($3) != sum[$1] + 0) exit 1
      checked++
    }
    END { if (checked != 6) exit 1 }
  ' out

  awk '$3 == "sent" || $3 == "unsent" { print $2 }' out > unanswered
  awk '$3 == "Payee" { print $1 }' out | cmp - unanswered
done
