# reconcile

Splits a batch of payouts into files, sends them to a fake bank, and applies the bank's acknowledgments as they arrive.
