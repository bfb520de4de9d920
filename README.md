# reconcile

Splits a batch of payouts into files within a bank's limits, sends them to a fake bank, and applies the bank's acknowledgments as they arrive: in pieces, out of order and sometimes twice. It then prints where every item stands, and which ones to resend.

## Running it
`stet build` writes the program to tmp/main. A batch is a CSV file with the columns id, payee and amount, like sample.csv.

    $ tmp/main sample.csv --max-count 3 --max-amount 1000 --reject 30 --lose 25 --seed 4
    file  item  state     amount  payee
       1  p1    accepted  400.00  Ann Lee
       1  p2    sent      600.00  Bo Chen
       2  p3    accepted   12.75  Cy Diaz
       2  p4    accepted  250.50  Di Evans
       2  p5    rejected   80.00  Ed Ford
       3  p6    accepted  999.99  Flo Gray

    state     count   amount
    unsent        0     0.00
    sent          1   600.00
    accepted      4  1663.24
    rejected      1    80.00
    all           6  2343.24
    control       6  2343.24

    Resend 1 item totaling 600.00:
    item  amount  payee    why
    p2    600.00  Bo Chen  no answer, so it may have been paid

- `--wait 2s` is how long to wait for answers after the last file is sent, and `-v` shows each file and acknowledgment as it's recorded.
- The control totals are worked out from the batch. With `--control-count` or `--control-total`, nothing is sent unless they match yours.
- The fake bank is inside the program. `--seed`, `--delay`, `--refuse`, `--reject`, `--repeat` and `--lose` set its habits, as `--help` describes.

It exits with 0 if every item was accepted or rejected, 1 if there's something to resend or to check with the bank, 2 if the batch or an option is bad and nothing was sent, and 3 if the report couldn't be written. Nothing is saved, so a second run sends the whole batch again.

## What's proved
- A batch's control totals are the count and the sum of its items, and no two items share an id.
- Splitting puts every item in exactly one file, and no file is over the count or amount limit. It fails only if one item alone is over the amount limit.
- The ledger holds each item once, with one state, and never drops one or changes its amount. The four states' counts and amounts always add up to the control totals.
- An acknowledgment moves just the items that it names, to the state that it gives them, except that an accepted item stays accepted.
- An acknowledgment that comes again moves nothing, whatever happened in between. Two acknowledgments leave the same states in either order.
- An item that's accepted or rejected is never picked to resend. A sent one is picked only once the wait has expired, and then every sent or unsent item is. Telling when the wait has expired is only tested.

## What's only tested
- That the tasks give the ledger the right events: no file is sent twice, an item that the bank holds is never shown as unsent, and a failed fetch loses no acknowledgment. Simulated runs reorder the tasks, lose and delay calls, and cancel the work, and compare the totals with the control totals and the states with the bank's records after every step.
- Reading the CSV file and the options, the fake bank, the wait, signals, the list of things to check with the bank, the report's text and the exit codes.
