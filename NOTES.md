# Notes

## Rules that must always hold
1. Every payout is in exactly one file, its latest, and no file is over the count or amount limit of the run that made it.
2. Every payout is in exactly one state: unsent, sent, accepted or rejected. In every run, the states' amounts add up to the batch's control total, and their counts to its control count.
3. An acknowledgment that comes again moves nothing, and an answers file that's applied again changes nothing, even after a resend.
4. The order in which the bank's acknowledgments are applied doesn't change where a sent payout ends up.
5. Nobody is paid twice on our word, across all runs with one ledger, however they end or overlap, and however an answers file is edited, sorted or repeated.
   - No file is sent twice. A payout is sent again only if the bank refused every file that it left in, and has answered nothing in any of them.
   - A `refused` row is the bank's refusal of one numbered file, for its own payout alone. It never moves an accepted or rejected one.
   - A payout whose answer has arrived is never listed to resend.
   - A payout that the bank may have is never shown as unsent, even after a kill or a power cut. The owner has made one exception: the rest of a refused file that was partly answered is shown as unsent, with a warning.
6. A payout that was sent again is listed to check with the bank if an earlier file that it left in is partly answered.
7. No payout is forgotten: once the wait has expired, each one has an answer or is listed to resend.
8. In a batch that's sent, every line below the header that isn't a blank row is exactly one payout, with that line's id, payee and amount.
9. No id that's sent holds an invisible character.
10. A later run loses nothing that an earlier one saved, whichever version of the program saved it, and needs no repair by hand after a kill or a power cut. All that a report shows has been saved, unless a save failed midway.
11. A run that exits with 2 has sent nothing, prints nothing on standard output, and leaves the ledger as it was.

## Other rules
The batch:
- A batch with any bad row is refused whole, and the message names the first one's line. A row needs an id that no other has, a payee, and an amount above zero, in plain digits with at most two decimals.
- A line break (LF or CR) makes a bad row even in the header, an unused column or a row that's otherwise blank. The message names the line on which the row begins, and says to look for a stray quote or a cell with several lines. A quote that's never closed gets the same message.
- Ids are compared exactly, once the spaces around them are dropped. An id may hold only letters, marks, numbers, punctuation, symbols and the ordinary space, in any script, and nothing that Unicode calls default ignorable. The message for any other id gives its first such character, in the form U+200B.
- Column names may be in any case and order, and other columns are ignored. A batch is refused if it has two id, payee or amount columns, or a row with more or fewer cells than the header.
- A row is blank, and is skipped, if its cells hold only spaces and zero-width characters.
- An empty batch makes no files, and counts as reconciled.

Sending and waiting:
- Files keep the batch's order, and a new one starts when the next item doesn't fit. They aren't packed to be as few as possible. A resend's files are numbered on from the ledger's highest.
- An item that the run would send, and that's above the amount limit for a file, refuses the whole run.
- If the call that sends a file gets no reply, its items stay sent, and the call isn't repeated.
- If the bank answers an item or its file while it's waiting to be resent, its new file is held back whole.
- A bank that stays out of reach still leaves the unsent items listed to resend, and the run exits with 1.
- A run ends as soon as no item is waiting for an answer, and reads no later one.
- SIGINT, SIGTERM or SIGHUP stops the sending and the wait, and the report then lists nothing to resend. A file that's already being recorded as sent still leaves. Once sending has begun, the report is printed in full whenever the signal comes, however slowly it's read, unless a second Ctrl-C follows. The program then ends by that signal, or with 3 if the report couldn't be written or a save failed.

The report:
- Every run waits, reports and exits for the whole batch, with rows in batch order and things to check in the order found. The items that one answer lists as sent again come in batch order, after any entries for the answered item. Each is listed once, and keeps its state.
- An unsent item has the "partly answered" reason if its latest file is partly answered, even one that never left, or any file that it left in. A file has left even if the bank then refused it. An answer counts for its item's latest file, as well as the last one that it left in.
- The report never shortens an id or a payee. A row in which one is over 200 bytes may be out of line with the others.

The ledger:
- A batch isn't the ledger's if its ids, payees, amounts or order differ.
- A run is refused if its ledger is empty, isn't a ledger, or can't be saved at the start. One that has lost its end or fails its 32-bit checksum is damaged. Bytes after its last save, as a crash leaves, are dropped.
- Once a save fails midway, the run doesn't wait for answers, and standard error says why. A later run's first save counts as midway if the disk won't let it be taken back.

An answers file:
- It's read by the batch's rules for lines, columns, blank rows and ids, except that an id may repeat. A status may be in any case, with spaces around it. A bad row refuses the run, and the message names the file and the line. The rows are applied in order.
- The `file` cell is ignored except on `refused` rows. There, without the spaces around it, it has to be blank or plain digits above zero, and no higher than its item's latest file when the run begins. Leading zeros are allowed, and an unknown id may have any such number. A blank means the item's first file even if that never left.
- A `refused` row about its item's latest file leaves the item in that file. For an unsent item it changes and lists nothing. An accepted or rejected item is listed as "answered while it was unsent", and an unknown id as for any other status.
- A `refused` row about a lower number lists nothing, whatever its item's state, and is skipped even if the item was never in that file. Standard error says that a new refusal needs the number of the file that the bank refused.

The options:
- An option with a value can't be repeated even with the same value, and the message names it.
