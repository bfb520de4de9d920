# Reviews

## 2027-01-07, at 102af00

### Bug: the program's own advice sends payouts twice
The bank never got files 1 and 3. Their items are resent in files 4 (p1, p2) and 5 (p6). The bank then refuses file 5 alone, and still has file 4.

    $ run() { tmp/main sample.csv --max-count 3 --max-amount 1000 --ledger j --lose 100 --wait 0s "$@"; }
    $ run
    $ printf 'id,status\np1,refused\np2,refused\np6,refused\n' > lost.csv
    $ run --acks lost.csv --resend
    $ run --acks lost.csv --resend
    reconcile: these answers were applied before, so they change nothing. If the bank has
    also refused the file that an item was resent in, add one more refused row for it.
    $ echo p6,refused >> lost.csv
    $ run --acks lost.csv --resend

- **Right:** a clerk who does just what the message says gets p6 sent again, and nothing else. p1 and p2 stay sent in file 4, which the bank never refused. NOTES.md's rule 6 says that nobody is paid twice on our word.
- **Seen:** p6 leaves in file 7, and p1 and p2 leave again too, in file 6. That's 1000.00 sent twice, with nothing on standard error and nothing to check with the bank.

The open question in NOTES.md knows that an edited answers file can pay twice. The bug is that the message tells the clerk to make that edit. So does README.md ("repeat one of the `refused` rows"), just below its warning not to add to an old file.

### For the owner to decide
Each was seen, and follows a rule or a gap that's written down.
1. **Sorting an old answers file pays twice.** After `p2,refused` and `p1,refused` are applied with `--resend`, the same rows in the other order send both again, with no warning. This is the open question in NOTES.md.
2. **A real second refusal is skipped if its rows match an earlier file's,** even in a new file. The items stay sent, though the ticket says that they become unsent. Standard error says so, with the advice above.
3. **A refused file that's partly answered after the resend raises no warning.** With p1 and p2 sent in file 1, give `p1,refused` with `--resend`, and p1 is accepted in file 4. Then give `p2,accepted`. The bank evidently read file 1, so p1 may have been paid twice, but nothing is listed, and the run exits with 0 once the rest are answered. Had p2's answer come first, p1 would have been held back. Should p1 be listed to check with the bank?
4. **One mistyped id keeps a ledger from ever reconciling.** After `P1,accepted` on a reconciled ledger, every later run lists P1 to check with the bank, since nothing takes an entry off that list.
5. **Ids that look the same are both sent,** even `é` written as one character and as `e` with an accent, which Unicode counts as the same text.
6. **Copying an earlier copy over a ledger that's in use goes unnoticed by that run.** It exits with 0, and the next run refuses the ledger as damaged. Replacing it with `mv` is noticed, and exits with 3.

### Tried, with nothing else found
- 1,000 random series of 10 runs, with `--acks`, `--resend`, repeats and changing limits, against a separate model: states, files, totals, reasons, things to check and exit codes.
- 150 runs on 3,000 items, with SIGKILL, SIGINT, SIGTERM or SIGHUP at a random moment or a limit on file size, each followed by a later run.
- A ledger cut short at every byte, and with a bit flipped in every byte. Ledgers reached through links, in use, and saved by the build before `refused`. A folder, a pipe and the batch itself as the ledger.
- About 45 odd batches: byte-order marks, quotes, line ends, control characters, long ids, a second header and the largest amounts. Extreme options, closed or full outputs, and `nohup`.
- A million items: 3 to 7 s to send, to refuse and resend, or to list a million unknown ids. 100,000 files of one item with a ledger took 15 s.

### What's called proved
README.md said more about saving than the claims do. In a scratch copy, all 156 claims were still proved with each of these slips: a file's sending is never saved, an answers file is never saved, a later run skips the bank's saved refusals, and new bytes go to the wrong place in the ledger. README.md now calls that part only tested.

## 2027-01-07, second review, at 66deb8d
The code is the same as in the review above, so its bug is still open.

### Bug: with `--acks` given twice, the first file is dropped in silence, and a payout can be paid twice
The first run is README.md's: p2 is left sent, and p6 unsent. The bank then tells the clerk, in two files, that it paid both.

    $ run() { tmp/main sample.csv --max-count 3 --max-amount 1000 --ledger j "$@"; }
    $ run --refuse 30 --lose 25 --seed 4
    $ printf 'id,status\np6,accepted\n' > mon.csv
    $ printf 'id,status\np2,accepted\n' > tue.csv
    $ run --acks mon.csv --acks tue.csv --resend

- **Right:** p6 isn't sent. Either both files are applied, or the run is refused with 2, as `--acks mon.csv tue.csv` is. README.md says that `--acks` applies its file before anything is sent, and NOTES.md's rule 6 that nobody is paid twice on our word. With one file in each run, p6 stays in file 3 and is listed to check with the bank.
- **Seen:** mon.csv has no effect. p6 leaves again in file 4, so 999.99 is paid twice. Standard error is empty, nothing is listed to check, and the run exits with 0.

The first file needn't even exist. The last value wins for other options too: `--control-count 5 --control-count 6` sends the six items, and `--ledger j --ledger k` starts k and sends the whole batch again.

### For the owner to decide
Each was seen, and follows a rule or a gap that's written down.
1. **Mending a mistyped id in an answers file pays its other items twice.** Give `p1,refused` and `P2,refused` with `--resend`. p1 leaves in file 4, and P2 is listed as unknown. Correct it to `p2` and run the same command before p1 is answered: p1 leaves again in file 5, with no warning. It's NOTES.md's open question again, and likelier than sorting the file.
2. **A batch that's cut short in its last amount pays the wrong amount.** Without its last 6 bytes, sample.csv pays Flo Gray 9.00 for 999.99, and exits with 0. `--control-total` catches that, but `--control-count` doesn't. A totals row with an id and a payee, such as `Total,Total,30`, is sent as a payout too. Should `--control-total` be required?
3. **A mistyped `--ledger` path sends the whole batch again,** when the clerk only meant to look at the report. README.md warns of it, but the run doesn't say that it's starting a ledger. Should starting one take a flag?
4. **An item with the "partly answered" warning keeps its ledger from ever reconciling.** With p1 and p2 sent in file 1, give `p1,accepted` and `p2,refused`. If the bank confirms that it didn't pay p2, nothing makes `--resend` send it. If it did pay, `p2,accepted` lists it to check with the bank for good. Every later run exits with 1.

### Tried, with nothing else found
- About 1,300 runs on a real disk, first ones and resends, with an error, SIGKILL or SIGTERM injected at one of the file system calls after another, each followed by a later run. Nothing left twice, and no draft file outlasted the later run. When the disk refused to open anything just after a new ledger got its name, the run exited with 2 and left that ledger there, with nothing sent. `--resend` then sent it all.
- Pauses of a minute or more: a suspended process, one slow sync, and `-v` into a pipe that nobody reads. Two signals in a row, a non-blocking output, and few file handles.
- 100 races of 12 runs for one new ledger. Each sent the batch just once.
- A ledger that's removed or renamed while in use, or whose folder is renamed. Emptying it goes unnoticed by that run, like case 6 above. Dangling links, odd names, and the report appended to the ledger.
- A batch and an answers file from a pipe, the report or the ledger as input, UTF-16 and Latin-1, and odd numbers and times in the options.
- 20,000 random batches with quotes, long cells and amounts of up to 22 digits, against a separate reader.
- A million files of one item (7 to 9 s), 200,000 columns (0.3 s), and the 30th resend of 100,000 items (0.9 s).

I didn't try a real power cut, or files that the user has no permission for.
