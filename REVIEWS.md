# Reviews

## 2027-01-07, at 102af00

### Bug: the program's own advice sends payouts twice
The bank never got files 1 and 3. Their items are resent in files 4 (p1, p2) and 5 (p6). The bank then refuses file 5 alone, and still has file 4.

    $ run() { tmp/main sample.csv --max-count 3 --max-amount 1000 --ledger j --lose 100 --wait 0s "$@"; }
    $ run
    $ printf 'id,status\np1,refused\np2,refused\np6,refused\n' > lost.csv
    $ run --acks lost.csv --resend
    $ run --acks lost.csv --resend
    reconcile: these answers were applied before, so they change nothing. If the bank has
    also refused the file that an item was resent in, add one more refused row for it.
    $ echo p6,refused >> lost.csv
    $ run --acks lost.csv --resend

- **Right:** a clerk who does just what the message says gets p6 sent again, and nothing else. p1 and p2 stay sent in file 4, which the bank never refused. NOTES.md's rule 6 says that nobody is paid twice on our word.
- **Seen:** p6 leaves in file 7, and p1 and p2 leave again too, in file 6. That's 1000.00 sent twice, with nothing on standard error and nothing to check with the bank.

The open question in NOTES.md knows that an edited answers file can pay twice. The bug is that the message tells the clerk to make that edit. So does README.md ("repeat one of the `refused` rows"), just below its warning not to add to an old file.

### For the owner to decide
Each was seen, and follows a rule or a gap that's written down.
1. **Sorting an old answers file pays twice.** After `p2,refused` and `p1,refused` are applied with `--resend`, the same rows in the other order send both again, with no warning. This is the open question in NOTES.md.
2. **A real second refusal is skipped if its rows match an earlier file's,** even in a new file. The items stay sent, though the ticket says that they become unsent. Standard error says so, with the advice above.
3. **A refused file that's partly answered after the resend raises no warning.** With p1 and p2 sent in file 1, give `p1,refused` with `--resend`, and p1 is accepted in file 4. Then give `p2,accepted`. The bank evidently read file 1, so p1 may have been paid twice, but nothing is listed, and the run exits with 0 once the rest are answered. Had p2's answer come first, p1 would have been held back. Should p1 be listed to check with the bank?
4. **One mistyped id keeps a ledger from ever reconciling.** After `P1,accepted` on a reconciled ledger, every later run lists P1 to check with the bank, since nothing takes an entry off that list.
5. **Ids that look the same are both sent,** even `é` written as one character and as `e` with an accent, which Unicode counts as the same text.
6. **Copying an earlier copy over a ledger that's in use goes unnoticed by that run.** It exits with 0, and the next run refuses the ledger as damaged. Replacing it with `mv` is noticed, and exits with 3.

### Tried, with nothing else found
- 1,000 random series of 10 runs, with `--acks`, `--resend`, repeats and changing limits, against a separate model: states, files, totals, reasons, things to check and exit codes.
- 150 runs on 3,000 items, with SIGKILL, SIGINT, SIGTERM or SIGHUP at a random moment or a limit on file size, each followed by a later run.
- A ledger cut short at every byte, and with a bit flipped in every byte. Ledgers reached through links, in use, and saved by the build before `refused`. A folder, a pipe and the batch itself as the ledger.
- About 45 odd batches: byte-order marks, quotes, line ends, control characters, long ids, a second header and the largest amounts. Extreme options, closed or full outputs, and `nohup`.
- A million items: 3 to 7 s to send, to refuse and resend, or to list a million unknown ids. 100,000 files of one item with a ledger took 15 s.

### What's called proved
README.md said more about saving than the claims do. In a scratch copy, all 156 claims were still proved with each of these slips: a file's sending is never saved, an answers file is never saved, a later run skips the bank's saved refusals, and new bytes go to the wrong place in the ledger. README.md now calls that part only tested.
