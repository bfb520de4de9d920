# Notes

## Open questions
- **What if the bank both accepts and rejects an item?** The spec doesn't say, and the order of arrival means nothing. The item counts as accepted, whichever came first, because calling a paid item rejected invites a second payment. The report names it for the clerk to check.
- **Which items are to be resent?** Those that have no answer: the ones that were sent, and the ones whose file the bank refused. A rejected item isn't, since it needs mending first. A sent item may have been paid with its acknowledgment lost, so the list says which kind each is.
- **What if one item is above the amount limit for a file?** It can't be in any file, so the whole batch is refused before anything is sent.

## Rules that must always hold
1. Every payout is in exactly one file, and no file is over the bank's count or amount limit.
2. Every payout is in exactly one state: unsent, sent, accepted or rejected.
3. The states' amounts add up to the batch's control total, and their counts to its control count.
4. An acknowledgment that comes again moves nothing.
5. The order in which the bank's acknowledgments are applied doesn't change where a sent payout ends up.
6. Nobody is paid twice on our word: no file is sent twice, a payout that the bank may have is never shown as unsent, and one that it has answered is never listed to resend.
7. No payout is forgotten: once the wait has expired, each one has an answer or is listed to resend.
