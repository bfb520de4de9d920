#!/bin/sh
# Refuses a million sent items in one answers file, and resends them just once.
set -e

awk 'BEGIN { print "id,payee,amount"; for (i = 0; i < 1000000; i++) printf "p%d,Payee,1\n", i }' \
  > batch.csv
awk -F, 'NR == 1 { print "id,status"; next } { print $1 ",refused" }' batch.csv > late.csv
set -- batch.csv --ledger ledger --max-count 1000 --max-amount 1000 --lose 100 --wait 0s

"$PROGRAM" "$@" > first || [ $? = 1 ]
"$PROGRAM" "$@" --acks late.csv --resend > second || [ $? = 1 ]
awk '$5 == "Payee" && $3 == "sent" && $1 > 1000 { n++ } END { exit n != 1000000 }' second

cp ledger before
"$PROGRAM" "$@" --acks late.csv --resend > third 2> err || [ $? = 1 ]
cmp second third
cmp before ledger
grep -q 'skipped 1,000,000 refused rows about an earlier file' err

# One answer in each new file comes after the rest were sent a third time, and they're all listed.
awk '
  BEGIN { print "id,status,file" }
  $5 == "Payee" && $2 !~ /(^p|00)0$/ { print $2 ",refused," $1 }
' third > again.csv
"$PROGRAM" "$@" --acks again.csv --resend > fourth || [ $? = 1 ]
awk 'BEGIN { print "id,status" } $5 == "Payee" && $1 <= 2000 { print $2 ",accepted" }' fourth \
  > read.csv
"$PROGRAM" "$@" --acks read.csv > fifth || [ $? = 1 ]
awk -F, 'NR > 1 { print $1 }' again.csv > expected
[ "$(wc -l < expected)" = 999000 ]
awk '/ was sent again, / { print $1 }' fifth | cmp - expected
