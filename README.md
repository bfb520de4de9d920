# reconcile

Splits a batch of payouts into files within a bank's limits, sends them to a fake bank, and applies the bank's acknowledgments as they arrive: in pieces, out of order and sometimes twice. It then prints where every item stands, and which ones to resend.

## Running it
`stet build` writes the program to tmp/main. A batch is a CSV file with the columns id, payee and amount, like sample.csv.

    $ tmp/main sample.csv --max-count 3 --max-amount 1000 --reject 30 --lose 25 --seed 4
    file  item  state     amount  payee
       1  p1    accepted  400.00  Ann Lee
       1  p2    sent      600.00  Bo Chen
       2  p3    accepted   12.75  Cy Diaz
       2  p4    accepted  250.50  Di Evans
       2  p5    rejected   80.00  Ed Ford
       3  p6    accepted  999.99  Flo Gray

    state     count   amount
    unsent        0     0.00
    sent          1   600.00
    accepted      4  1663.24
    rejected      1    80.00
    all           6  2343.24
    control       6  2343.24

    Resend 1 item totaling 600.00:
    item  amount  payee    why
    p2    600.00  Bo Chen  no answer, so it may have been paid

- Each row has to be one line. A batch is refused if any cell holds a line break, even in a column that isn't used, so take out a note or an address of several lines first.
- A batch is refused if an id holds an invisible character, such as a zero-width space. Letters that only look alike aren't caught: a Latin a and a Cyrillic а make different ids, and both are paid. Nor is a symbol that's drawn as a blank, such as the Braille U+2800.
- `--wait 2s` is how long to wait for answers after the last file is sent, and `-v` shows each file and acknowledgment as it's recorded.
- If the bank can't be reached at the end of the wait, it's tried for another minute. After that, the report tells you to ask the bank about the sent items, and doesn't list them to resend.
- The control totals are worked out from the batch. With `--control-count` or `--control-total`, nothing is sent unless they match yours. Only `--control-total` catches a batch that's cut short in its last amount, which would otherwise pay 9.00 for 999.99.
- A run is refused if it gives an option with a value twice. To apply two answers files, use two runs, and leave `--resend` for the second.
- The fake bank is inside the program. `--seed`, `--delay`, `--refuse`, `--reject`, `--repeat` and `--lose` set its habits, as `--help` describes.

It exits with 0 if every item was accepted or rejected, 1 if there's something to resend or to check with the bank, 2 if the run was refused and nothing was sent, and 3 if the report couldn't be written or a save failed midway. Without `--ledger` nothing is saved, so a second run sends the whole batch again.

## Finishing a batch over several runs
`--ledger PATH` saves the batch, each item's state and file, and the list to check with the bank. If nothing is at PATH, the run starts a ledger and sends the batch. Here the bank refuses one file and loses one answer. These reports leave out the totals.

    $ tmp/main sample.csv --max-count 3 --max-amount 1000 --ledger june.ledger --refuse 30 --lose 25 --seed 4
    file  item  state     amount  payee
       1  p1    accepted  400.00  Ann Lee
       1  p2    sent      600.00  Bo Chen
       2  p3    accepted   12.75  Cy Diaz
       2  p4    accepted  250.50  Di Evans
       2  p5    accepted   80.00  Ed Ford
       3  p6    unsent    999.99  Flo Gray

    Resend 2 items totaling 1599.99:
    item  amount  payee     why
    p2    600.00  Bo Chen   no answer, so it may have been paid
    p6    999.99  Flo Gray  the bank refused its file

A later run goes on from the ledger, and sends nothing unless you ask. `--resend` sends the unsent items, in new files. It never sends one that's sent, accepted or rejected, or the rest of a file that was partly answered, though the report may list it. `--max-count` and `--max-amount` apply only to what this run sends.

    $ tmp/main sample.csv --max-count 3 --max-amount 1000 --ledger june.ledger --resend
    file  item  state     amount  payee
       1  p1    accepted  400.00  Ann Lee
       1  p2    sent      600.00  Bo Chen
       2  p3    accepted   12.75  Cy Diaz
       2  p4    accepted  250.50  Di Evans
       2  p5    accepted   80.00  Ed Ford
       4  p6    accepted  999.99  Flo Gray

    Resend 1 item totaling 600.00:
    item  amount  payee    why
    p2    600.00  Bo Chen  no answer, so it may have been paid

When the bank tells you what became of p2, put that in a CSV file with the columns id and status. A status is `accepted`, `rejected` or `refused`. `--acks` applies the file before anything is sent, and applying it again changes nothing.

    $ printf 'id,status\np2,accepted\n' > late.csv
    $ tmp/main sample.csv --max-count 3 --max-amount 1000 --ledger june.ledger --acks late.csv
    file  item  state     amount  payee
       1  p1    accepted  400.00  Ann Lee
       1  p2    accepted  600.00  Bo Chen
       2  p3    accepted   12.75  Cy Diaz
       2  p4    accepted  250.50  Di Evans
       2  p5    accepted   80.00  Ed Ford
       4  p6    accepted  999.99  Flo Gray

If the bank says later that it refused a file, or never got it, give each of that file's items the status `refused`. That can happen to a file that was just leaving when a run was killed. The items become unsent, and `--resend` sends them, in the same run or a later one. Here, with a new ledger, nothing is answered, and the bank then says that it never got file 1. The report leaves out the items to resend too.

    $ tmp/main sample.csv --max-count 3 --max-amount 1000 --ledger july.ledger --lose 100 > /dev/null
    $ printf 'id,status\np1,refused\np2,refused\n' > lost.csv
    $ tmp/main sample.csv --max-count 3 --max-amount 1000 --ledger july.ledger --acks lost.csv --resend
    file  item  state     amount  payee
       4  p1    accepted  400.00  Ann Lee
       4  p2    accepted  600.00  Bo Chen
       2  p3    sent       12.75  Cy Diaz
       2  p4    sent      250.50  Di Evans
       2  p5    sent       80.00  Ed Ford
       3  p6    sent      999.99  Flo Gray

A `refused` row is about one file. Give that file's number, as the report shows it, in a column named `file`. With a blank cell or no such column, the row is about the first file that its item was ever put in. A row about an earlier file than its item's latest changes nothing, and standard error counts such rows. So it's safe to add to an answers file, sort it or run it again. Had the bank not answered file 4, but refused it too, these rows would say so:

    id,status,file
    p1,refused,4
    p2,refused,4

A `refused` row counts only for its own item. If any item of that file is accepted or rejected, the row's item gets the warning that it may have been paid, and isn't sent. An item that's itself accepted or rejected stays so, and is listed to check with the bank.

That answer may come only after the item was resent. The item is then listed to check with the bank, as "p1 was sent again, but an earlier file was partly answered". It keeps its state, and `--resend` never sends it again. An answer counts for the last file that its own item left in.

- **A new path or an old copy of a ledger can pay twice.** Only the ledger knows what was sent, so keep one for each batch, and don't restore it from a backup.
- A `refused` row is believed, so give only a file that the bank did refuse. A number that's higher than the item's latest file makes a bad row.
- A batch with something to check with the bank never exits with 0 again, since nothing takes an entry off that list.
- A run is refused if the batch isn't the ledger's, if the ledger is damaged, in use or can't be saved, if the answers file has a bad row, or if `--acks` or `--resend` finds no ledger.
- After a kill or a power cut, the ledger needs no repair, and `--resend` sends the files that were still to go. That relies on a disk that keeps what it has synced, and writes a sector whole or not at all.
- If a save fails midway, no more files leave, and the report may show answers that the ledger doesn't have. Give those again with `--acks`.
- The fake bank remembers nothing between runs.

## What's proved
Reading and splitting:
- In a batch that's sent, each line below the header that isn't a blank row is exactly one item, in order, with that line's id, payee and amount. In the same way, each row of an answers file is exactly one answer, with that row's id and status, and a `refused` row's file number. That number is never higher than its item's latest file. Cutting a line into cells, reading an amount from its digits, and refusing a `file` cell that can't be read as a number, are only tested.
- A batch's control totals are the count and the sum of its items, and no two items share an id.
- No id in a batch, or in a file that's sent, holds an invisible character, as Stet's Unicode tables define those.
- Splitting puts every item in exactly one file, and no file is over the count or amount limit. It fails only if one item alone is over the amount limit.

Where each item stands:
- The ledger holds each item once, with one state, and never drops one or changes its amount. The four states' counts and amounts always add up to the batch's control totals, in a later run too.
- Sending a file makes its unsent items sent. The bank's refusal of it makes its sent items unsent again, and nothing but a refusal does that.
- An acknowledgment moves just the items that it names, to the state that it gives them, except that an accepted item stays accepted.
- An acknowledgment that comes again moves nothing, whatever happened in between. Two acknowledgments leave the same states in either order.
- An answers file's `accepted` and `rejected` rows move items as an acknowledgment does. A `refused` row makes its item unsent if it's about the item's latest file, the item is sent and no row accepts or rejects it, and moves nothing else. No row changes an item's file.
- Whatever an answers file holds, it makes an item unsent only if a row refuses the file that the item last left in. Rows that were applied before move nothing, in any order, unless an item has since left in the very file that its row is about. Handing the rows to the ledger is only tested.
- An id is listed to check with the bank in just five cases, and is never taken off the list:
  - It isn't in the batch, but an acknowledgment or an answers file names it.
  - Its item is accepted or rejected while it's unsent.
  - Its item is accepted or rejected, and the bank refuses its file, or a `refused` row its latest one.
  - Its item is both accepted and rejected.
  - Its item was sent again, and an earlier file that it left in is partly answered.
- A refusal and an acknowledgment leave the same states and the same list entries in either order. The list's order is only tested.

Sending and waiting:
- A first run's files are the whole batch, and `--acks` or `--resend` refuses that run.
- A later run sends nothing without `--resend`. With it, the files hold just the unsent items that have no warning once the answers are applied. They're in batch order, and numbered on from the ledger's highest.
- In a later run, a file leaves only if each of its items is still unsent, and no file that the item has left in is partly answered.
- A run offers the bank only its own files, each at most once, and only if the batch matches any control totals that you gave.
- A file is marked as sent before it leaves, and that's taken back just when the bank says that it refused it.
- Each fetch from the bank passes on all the acknowledgments that it got, and no others. A fetch that fails skips none.
- The wait expires only after a fetch that began at the deadline or later, and that worked.

Saving:
- No file leaves while a save is due, or after one has failed. A run ends with no save due, unless one failed. That the saves hold every change, such as a file being sent, is only tested.
- New bytes are synced before the ledger counts them as saved, and that count is synced too. The format for the batch and its changes loses nothing. Putting the right bytes in the right place, and reading them back in a later run, are only tested.
- Without `--ledger`, no ledger is opened or made. A run that's refused has completed no save.

The report and the exit code:
- No item is picked twice to resend, and an accepted or rejected one is never picked. A sent one is picked just when the wait has expired. An unsent one is always picked, unless a signal or a failed save stopped the run, when nothing is.
- An item gets the warning that its file was partly answered just when it's unsent, and an item of its file is accepted or rejected. Every earlier file that it left in counts too, and an answer counts for its item's latest file and the last one that it left in.
- A batch counts as reconciled just when no item is unsent or sent and there's nothing to check with the bank. Unless a signal ends the program, a save fails or the report can't be written, a run exits with 0 if it's reconciled and with 1 if not. Once the options are read, 2 means that nothing was sent.
- Signals are caught without a break, from before the first file leaves until the report is written. Which signals are caught, and that the report outlasts one, is only tested.

Each rule is proved for its own part of one run. The proofs don't cover the messages between the program's tasks, what one run leaves on the disk for the next, the bank, or the text of the report. So it's tested, and not proved, that nobody is paid twice across runs. Nor do the proofs say that a run ends, or that it can't panic.

## What's only tested
- That the tasks fit together: the one that owns the ledger gets each event once and its reply comes back, the report gets that ledger, and each fetch goes on from where the last one stopped. So it's only tested that, over a whole run, an item that the bank holds is never shown as unsent (unless it said that it refused the file), one that it answered in time is never listed to resend, and a run ends early only with nothing waiting. Simulated runs reorder the tasks, lose and delay calls, and cancel the work, and compare the totals with the control totals and the states with the bank's records after every step.
- That every change is saved, a file's sending before the file leaves, and that a later run finds them all, so that nobody is paid twice across runs. Simulated runs are killed, lose power, meet a failing disk and overlap, against a bank that fails the test if it gets an item twice. Generated series of runs are compared with a plain model, and each answers file is applied twice. Generated answers files mix old and new `refused` rows, and what's resent is compared with the files that the bank refused.
- That a ledger from before `refused` or the `file` column was added still opens, and shows what it did, apart from listing and warning of an item that may have been paid twice.
- That a ledger is refused if it's damaged, in use or for another batch, and that a refusal leaves its bytes as they were. Damage is found by a 32-bit checksum.
- That every file is offered unless a signal comes, a save fails or an answer puts it in doubt, that the deadline is `--wait` after the last file, and that the run ends then, or a minute later if the bank is out of reach.
- That the report prints the states, the items to resend, their reasons and the things to check as they were worked out, and that one long id or payee doesn't lengthen its other rows. The command is run against a bank that gives generated answers, with contradictions and unknown ids, and its report and exit code are compared with a plain model's.
- That a good batch is accepted, that a cell with a line break is refused, and that the message names the first bad row.
- Reading the options and refusing a repeated one, the count of rows about an earlier file, the fake bank, and signals.

## What's checked at run time
The program panics if the task that owns the ledger stops before the others, if the report meets an item that has no file or isn't at its place in the ledger, if a resent item isn't in the batch, or if a sum in the report or a file's number overflows. Only a bug could cause these.
