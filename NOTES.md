# Notes

## Rules that must always hold
1. Every payout is in exactly one file, its latest, and no file is over the count or amount limit of the run that made it.
2. Every payout is in exactly one state: unsent, sent, accepted or rejected. In every run, the states' amounts add up to the batch's control total, and their counts to its control count.
3. An acknowledgment that comes again moves nothing, and an answers file that's applied again changes nothing, even after a resend.
4. The order in which the bank's acknowledgments are applied doesn't change where a sent payout ends up.
5. Nobody is paid twice on our word, across all runs with one ledger, however they end or overlap, and however an answers file is edited, sorted or repeated.
   - No file is sent twice. A payout is sent again only if the bank refused every file that it left in, and has answered nothing in any of them.
   - A `refused` row is the bank's refusal of one numbered file, for its own payout alone. It never moves an accepted or rejected one.
   - A payout whose answer has arrived is never listed to resend.
   - A payout that the bank may have is never shown as unsent, even after a kill or a power cut. The owner has made one exception: the rest of a refused file that was partly answered is shown as unsent, with a warning.
6. A payout that was sent again is listed to check with the bank if an earlier file that it left in is partly answered.
7. No payout is forgotten: once the wait has expired, each one has an answer or is listed to resend.
8. In a batch that's sent, every line below the header that isn't a blank row is exactly one payout, with that line's id, payee and amount.
9. No id that's sent holds an invisible character.
10. A later run loses nothing that an earlier one saved, whichever version of the program saved it, and needs no repair by hand after a kill or a power cut. All that a report shows has been saved, unless a save failed midway.
11. A run that exits with 2 has sent nothing, prints nothing on standard output, and leaves the ledger as it was.

## Other rules
- A run that gives an option with a value more than once is refused, even with the same value, and the message names the option. `--resend` and `-v` may be repeated.
- A batch with any bad row is refused whole, and the message names the first one's line. A row needs an id that no other has, a payee, and an amount above zero, in plain digits with at most two decimals.
- A line break (LF or CR) anywhere in a cell makes a bad row, even in the header, an unused column or a row that's otherwise blank. The message names the line on which the row begins, and says to look for a stray quote or a cell with several lines. A quote that's never closed gets the same message.
- Once the spaces around it are dropped, an id may hold only letters, marks, numbers, punctuation, symbols and the ordinary space, in any script, and nothing that Unicode calls default ignorable. The message for any other id gives its first such character, in the form U+200B. A symbol that's drawn as a blank, such as U+2800, is allowed. Payees and unused columns aren't held to this.
- A row is blank if its cells hold only spaces and zero-width characters. It's skipped, and has no id to refuse.
- Ids are compared exactly, apart from the spaces around them. Column names may be in any case and order, and other columns and blank rows are ignored. A batch is refused if it has two id, payee or amount columns, or a row with more or fewer cells than the header.
- An item that the run would send, and that's above the amount limit for a file, refuses the whole run, before anything is sent or saved.
- An empty batch makes no files, and counts as reconciled.
- Files keep the batch's order, and a new one starts when the next item doesn't fit. They aren't packed to be as few as possible.
- An item is sent from just before its file leaves. It's unsent again only if the bank says that it refused the file, in its reply or through a `refused` row. If the call gets no reply, it stays sent, and the call isn't repeated.
- An answer for an unsent item is applied, and one for an unknown id is skipped. The report lists both, to check with the bank. An item whose file the bank refuses counts as unsent for this, whether the answer or the refusal comes first.
- An item that's both accepted and rejected counts as accepted, whichever came first, and is listed to check with the bank.
- A run ends as soon as no item is waiting for an answer, and reads no later one.
- The wait expires only once a fetch that began after the deadline has worked. A bank that's out of reach is tried for a minute. The run then lists only the refused files' items to resend, tells the clerk to ask the bank about the sent ones, and exits with 1.
- The items to resend are those with no answer: the ones that were sent, and the ones whose file the bank refused or was never offered. A rejected item isn't listed, since it needs mending first.
- If the bank refuses a file but answers some of its items, in either order, the others stay unsent and are listed to resend. Their reason is "its file was refused but partly answered, so it may have been paid". The rest of a file that was never offered gets the same warning if any of it is answered, and otherwise has the reason "its file was never sent". If an item's latest file was never offered, an answer in the last one that was gives it the warning too. Only an acceptance or a rejection makes a file partly answered.
- For rule 6, an acceptance or a rejection counts for the last file that its item left in. A file has left even if the bank then refused it. Each other item that left in that file, and has since left in a later one, is listed once as "p1 was sent again, but an earlier file was partly answered". These come in batch order, after any entries for the answered item. The item keeps its state, and whenever it's unsent it has the warning.
- The report never shortens an id or a payee. A row in which one is over 200 bytes may be out of line with the others.
- SIGINT, SIGTERM or SIGHUP stops the sending and the wait, and the report then lists nothing to resend. A file that's already being recorded as sent still leaves. Once sending has begun, the report is printed in full whenever the signal comes, however slowly it's read, unless a second Ctrl-C follows. The program then ends by that signal, or with 3 if the report couldn't be written or a save failed.
- With nothing at `--ledger`'s path, a run starts a ledger there and sends the batch. Otherwise it goes on from the ledger, and sends nothing without `--resend`. Either way it waits, reports and exits for the whole batch, with rows in batch order and things to check in the order found.
- A run is refused if the batch's ids, payees, amounts or order differ from the ledger's ("another batch"), or if `--acks` or `--resend` has no ledger to go on from ("no ledger"). So is one whose ledger is empty, damaged, not a ledger, in use by another run, or can't be saved at the start. A ledger that has lost its end is damaged. Bytes after its last save, as a crash leaves, are dropped.
- An answers file is read by the batch's rules for lines, columns, blank rows and ids, except that an id may repeat. A status is `accepted`, `rejected` or `refused`, in any case, with the spaces around it dropped. A bad row refuses the run, and the message names the file and the line. The rows are applied in order, before anything is sent.
- An answers file may have one `file` column, whose cell is ignored except on `refused` rows. There, without the spaces around it, it has to be blank or plain digits above zero, and no higher than its item's latest file when the run begins. Leading zeros are allowed, and an unknown id may have any such number. A blank cell, or no such column, means the first file that the item was ever put in, even one that was never offered.
- A `refused` row about its item's latest file makes a sent item unsent, in the same file, with the reason "the bank refused its file" or the warning. It leaves an unsent item as it is, with nothing to check. An accepted or rejected item is listed as "answered while it was unsent", and an unknown id as for any other status.
- A `refused` row about a lower number changes nothing and lists nothing, whatever its item's state, and even if the item was never in that file. Standard error says once how many rows were about an "earlier file", and that a new refusal needs the number of the file that the bank refused.
- `--resend` sends the unsent items that have no warning, split afresh in batch order, in files numbered on from the ledger's highest. If the bank answers an item or its file while it's waiting to be resent, its new file is held back whole.
- Once a save fails midway, no more files leave and the run doesn't wait for answers. The report lists nothing to resend, standard error says why, and the exit code is 3. A later run's first save counts as midway if the disk won't let it be taken back.
