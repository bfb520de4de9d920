# reconcile

This command is for a payments clerk who has a batch of payouts to send to a bank. It splits the batch into files within the bank's limits, sends them, and applies the bank's acknowledgments, which come in pieces, out of order and sometimes twice. It then reports where each payout, or *item*, stands. The bank is a fake one inside the program, so no money moves.

## Reading the report
Each item is in one of four states, and the states' counts and amounts always add up to the batch's *control totals*.

| State | What it means |
|-|-|
| unsent | The item's file hasn't left, or the bank refused that whole file. |
| sent | Its file has left, and the bank hasn't answered for the item. |
| accepted | The bank has agreed to pay it. |
| rejected | The bank won't pay it. It needs mending, so it isn't listed to resend. |

Once the wait for answers is over, the items with no answer are listed under "Resend", each with a reason. A file is *partly answered* if the bank has accepted or rejected any item in it.

| Reason | What to do |
|-|-|
| the bank refused its file | It's safe to send the item again, and `--resend` does. |
| its file was never sent | An earlier run stopped before the file left. `--resend` sends the item. |
| no answer, so it may have been paid | Ask the bank what became of it. `--resend` doesn't send it. |
| its file was refused but partly answered, so it may have been paid | Ask the bank, which seems to have read this file or an earlier one that the item left in. `--resend` doesn't send it. |

Anything that doesn't fit is listed under "Check with the bank".

| Entry | What happened |
|-|-|
| was answered, but isn't in the batch | The bank or an answers file named an unknown id, which was skipped. |
| was answered while it was unsent | The bank answered an item whose file it refused or was never sent. The answer stands. |
| was both accepted and rejected, and counts as accepted | The bank contradicted itself, so the item may have been paid. |
| was sent again, but an earlier file was partly answered | The bank seems to have read the earlier file too, so the item may have been paid twice. |

## Sending a batch
`stet build` writes the program to tmp/main. A batch is a CSV file with the columns id, payee and amount, like sample.csv. `--max-count` and `--max-amount` are the bank's limits for one file. Here the other options make the fake bank reject one item and lose one answer.

    $ tmp/main sample.csv --max-count 3 --max-amount 1000 --reject 30 --lose 25 --seed 4
    file  item  state     amount  payee
       1  p1    accepted  400.00  Ann Lee
       1  p2    sent      600.00  Bo Chen
       2  p3    accepted   12.75  Cy Diaz
       2  p4    accepted  250.50  Di Evans
       2  p5    rejected   80.00  Ed Ford
       3  p6    accepted  999.99  Flo Gray

    state     count   amount
    unsent        0     0.00
    sent          1   600.00
    accepted      4  1663.24
    rejected      1    80.00
    all           6  2343.24
    control       6  2343.24

    Resend 1 item totaling 600.00:
    item  amount  payee    why
    p2    600.00  Bo Chen  no answer, so it may have been paid

If you give `--control-count` or `--control-total`, nothing is sent unless the batch matches them. `--wait` sets how long to wait for answers after the last file, which is two seconds unless you say. `-v` shows each file and acknowledgment as it's recorded, and `--help` describes the fake bank's options.

| Exit code | What it means |
|-|-|
| 0 | Every item is accepted or rejected, and there's nothing to check with the bank. |
| 1 | An item has no answer, or there's something to check with the bank. |
| 2 | The run was refused, and nothing was sent. The message says why. |
| 3 | The report couldn't be written, or a save failed midway. Files may have left. |

## Finishing a batch with a ledger
A *ledger* is a file that remembers a batch between runs. If nothing is at the path that `--ledger` names, the run starts a ledger there and sends the batch. Here the bank refuses file 3 and loses p2's answer.

    $ tmp/main sample.csv --max-count 3 --max-amount 1000 --ledger june.ledger --refuse 30 --lose 25 --seed 4
    file  item  state     amount  payee
       1  p1    accepted  400.00  Ann Lee
       1  p2    sent      600.00  Bo Chen
       2  p3    accepted   12.75  Cy Diaz
       2  p4    accepted  250.50  Di Evans
       2  p5    accepted   80.00  Ed Ford
       3  p6    unsent    999.99  Flo Gray

    state     count   amount
    unsent        1   999.99
    sent          1   600.00
    accepted      4   743.25
    rejected      0     0.00
    all           6  2343.24
    control       6  2343.24

    Resend 2 items totaling 1599.99:
    item  amount  payee     why
    p2    600.00  Bo Chen   no answer, so it may have been paid
    p6    999.99  Flo Gray  the bank refused its file

A later run goes on from the ledger, even after a kill or a power cut, and sends nothing unless you ask. `--resend` puts the items that are safe to send in new files, within this run's limits.

    $ tmp/main sample.csv --max-count 3 --max-amount 1000 --ledger june.ledger --resend
    file  item  state     amount  payee
       1  p1    accepted  400.00  Ann Lee
       1  p2    sent      600.00  Bo Chen
       2  p3    accepted   12.75  Cy Diaz
       2  p4    accepted  250.50  Di Evans
       2  p5    accepted   80.00  Ed Ford
       4  p6    accepted  999.99  Flo Gray

    state     count   amount
    unsent        0     0.00
    sent          1   600.00
    accepted      5  1743.24
    rejected      0     0.00
    all           6  2343.24
    control       6  2343.24

    Resend 1 item totaling 600.00:
    item  amount  payee    why
    p2    600.00  Bo Chen  no answer, so it may have been paid

When the bank tells you what became of p2, write that in an *answers file*, which is a CSV file with the columns id and status. A status is `accepted`, `rejected` or `refused`. `--acks` applies the file before anything is sent, and applying it again changes nothing. This run finishes the batch.

    $ printf 'id,status\np2,accepted\n' > late.csv
    $ tmp/main sample.csv --max-count 3 --max-amount 1000 --ledger june.ledger --acks late.csv
    file  item  state     amount  payee
       1  p1    accepted  400.00  Ann Lee
       1  p2    accepted  600.00  Bo Chen
       2  p3    accepted   12.75  Cy Diaz
       2  p4    accepted  250.50  Di Evans
       2  p5    accepted   80.00  Ed Ford
       4  p6    accepted  999.99  Flo Gray

    state     count   amount
    unsent        0     0.00
    sent          0     0.00
    accepted      6  2343.24
    rejected      0     0.00
    all           6  2343.24
    control       6  2343.24

### If the bank says later that it refused a file, or never got it
Give each of that file's items a `refused` row, with the file's number in a column named `file`. The items become unsent, and `--resend` sends them. In this new ledger nothing is answered at first. The bank then says that it never got file 1, and that it paid the rest.

    $ tmp/main sample.csv --max-count 3 --max-amount 1000 --ledger july.ledger --lose 100 > /dev/null
    $ printf 'id,status,file\np1,refused,1\np2,refused,1\n' > lost.csv
    $ printf 'p3,accepted,\np4,accepted,\np5,accepted,\np6,accepted,\n' >> lost.csv
    $ tmp/main sample.csv --max-count 3 --max-amount 1000 --ledger july.ledger --acks lost.csv --resend
    file  item  state     amount  payee
       4  p1    accepted  400.00  Ann Lee
       4  p2    accepted  600.00  Bo Chen
       2  p3    accepted   12.75  Cy Diaz
       2  p4    accepted  250.50  Di Evans
       2  p5    accepted   80.00  Ed Ford
       3  p6    accepted  999.99  Flo Gray

    state     count   amount
    unsent        0     0.00
    sent          0     0.00
    accepted      6  2343.24
    rejected      0     0.00
    all           6  2343.24
    control       6  2343.24

A `refused` row with no number is about the first file that its item was put in. A row about an earlier file than its item's latest is skipped, and standard error counts such rows. So it's safe to add to an answers file, sort it or use it again.

## Limits
These can pay someone twice:
- **Only the ledger knows what was sent.** A run without `--ledger`, or with a new or mistyped path, sends the whole batch again. An old copy of a ledger can send items again too. So keep one ledger for each batch, and never restore it from a backup.
- **A `refused` row is believed.** Write one only for a file that the bank did refuse.
- **An answer counts for the last file that its item left in.** So if all of a file was resent and the bank then answers the old file after all, the answers count for the new file, and nothing is listed.
- **Ids that only look alike are different ids,** and both are paid. That goes for a Latin a and a Cyrillic а, and for a symbol that's drawn as a blank, such as the Braille U+2800. An id with an invisible character, such as a zero-width space, is refused.
- **The ledger relies on its disk** to keep what it has synced, and to write a sector whole or not at all.

These are the others:
- A batch that's cut short in its last amount can pay 9.00 for 999.99. Only `--control-total` catches that.
- Each row of a CSV file has to be one line. A line break in any cell refuses the run, so take out a note or an address of several lines first.
- Nothing takes an entry off the list to check with the bank, so a batch that has one never exits with 0 again.
- A run is refused if it gives an option with a value twice. To apply two answers files, use two runs, and leave `--resend` for the second.
- A later run is refused if its batch isn't the ledger's, or if the ledger is damaged or in use. `--acks` and `--resend` are refused if there's no ledger yet.
- A file that was just leaving when a run was killed counts as sent, though the bank may never have got it.
- If the bank can't be reached at the end of the wait, it's tried for another minute. The report then tells you to ask about the sent items, and doesn't list them to resend.
- If a save fails midway, no more files leave, and the report may show answers that the ledger doesn't have. Give those again with `--acks`.
- The fake bank remembers nothing between runs.

## What's proved
`stet prove` shows that these rules hold for every input. Each is proved for its own step of one run. That the steps fit together, so that nobody is paid twice across runs, is only tested.

- **Reading.** Each row that isn't blank is exactly one item or one answer, with that row's values. The control totals are the items' count and sum. No two items share an id, and no id holds an invisible character. No `refused` row names a higher file than its item's latest.
- **Splitting.** Each item goes in exactly one file, within the limits. Splitting fails only if one item alone is over the amount limit.
- **States.** Each item has one state, and is never dropped or given another amount. The states always add up to the control totals.
- **Answers.** An acceptance or a rejection moves just its own item, and an accepted item stays accepted. A sent item becomes unsent only if the bank or a `refused` row refuses the file that it last left in.
- **Order.** Two acknowledgments leave the same states in either order. So do an acknowledgment and a refusal, which also leave the same things to check.
- **Repeats.** An acknowledgment that comes again moves nothing. An answers file that's applied again moves nothing and adds nothing to check, unless an item has since left in the very file that its row refuses.
- **Things to check.** An id is listed in just the four cases above, and is never taken off the list.
- **Sending.** A first run's files are the whole batch, and leave only if it matches any control totals that you gave. A run sends each file at most once, and marks it as sent first.
- **Resending.** A later run sends nothing without `--resend`. With it, the new files hold just the unsent items that have no partly answered file. That's checked again as each file is about to leave.
- **Waiting.** No acknowledgment is made up or skipped as it's fetched from the bank. The wait expires only once a fetch that began at the deadline or later has worked.
- **Saving.** No file leaves while a save is due, or after one has failed. New bytes are synced before they count as saved, and the ledger's format loses nothing. A run that's refused has sent nothing and completed no save.
- **The list to resend.** No item is picked twice, and an answered one never is. A sent one is picked just when the wait has expired. An unsent one always is, unless a signal or a failed save stopped the run.
- **The ending.** The exit code is 0 or 1 as the table says, unless a signal ends the run, a save fails or the report can't be written. Signals are caught from before the first file leaves until the report is written.

## What's only tested
- **Nobody is paid twice across runs, and nothing saved is lost.** Simulated runs are killed, lose power, meet a failing disk and overlap, against a bank that fails the test if it gets an item twice. Random series of runs are compared with a plain model of the rules.
- **A whole run does what its steps promise.** It sends every file that it may, waits as long as you asked, ends, and shows what the bank really said. Simulated runs lose, delay and reorder the calls to the bank, and the totals and states are checked after every step.
- **The report is printed as it was worked out,** with the right reasons and its lists in order.
- **Lines are cut into cells, and numbers are read, correctly.** A good batch is taken, and the first bad row is named.
- **The ledger holds every change,** and one from an earlier version still opens. One that's damaged, in use or for another batch is refused and left as it was.
- **The options, the fake bank and each kind of signal work as described.**

It isn't proved that the program can't crash. It panics if its own records disagree or a sum overflows, which only a bug could cause.

## For the next programmer
NOTES.md has the rules that must always hold, and the finer ones that this page leaves out. Start reading at src/main.stet. The tests of the whole command are in src/end_to_end/, by rule, and the scripts in test/ try the built program. A change has to pass `stet prove --thorough` and `stet test --thorough --scripts`.
