// The command line. The comments on `Options` are the text of --help.
import cli
import ./batch { Amount, Money }
import ./fake_bank { Percent }
import ./split

// Sends a batch of payouts to a fake bank, and prints where each one stands.
pub data Options {
  batch: cli.File,          // a CSV file with the columns id, payee and amount
  max_count: split.Count,   // the most items that a file may hold
  max_amount: Amount,       // the most that a file's amounts may add up to
  control_count: Int?,      // send nothing unless the batch has this many items
  control_total: Money?,    // send nothing unless its amounts add up to this
  ledger: cli.File?,        // start a ledger here, or go on from the one that's here
  acks: cli.File?,          // first apply the answers in this CSV file of ids and statuses
  resend: Bool,             // send the ledger's unsent items, unless they may have been paid
  wait: Duration = 2s,      // how long to wait for answers after the last file is sent
  verbose: Bool,            // print each file and acknowledgment on standard error
  seed: Int = 1,            // fake bank: the seed for its choices
  delay: Duration = 500ms,  // fake bank: the longest that an acknowledgment takes
  refuse: Percent = 0,      // fake bank: the chance that it refuses a file
  reject: Percent = 10,     // fake bank: the chance that it rejects an item
  repeat: Percent = 20,     // fake bank: the chance that an acknowledgment comes twice
  lose: Percent = 0,        // fake bank: the chance that an acknowledgment never comes
}

pub Options is cli.Cli {
  batch as "BATCH",
  max_count as "--max-count N",
  max_amount as "--max-amount AMOUNT",
  control_count as "--control-count N",
  control_total as "--control-total AMOUNT",
  ledger as "--ledger PATH",
  acks as "--acks FILE",
  verbose as "-v --verbose",
  refuse as "--refuse PERCENT",
  reject as "--reject PERCENT",
  repeat as "--repeat PERCENT",
  lose as "--lose PERCENT"
}

pub fn Options.limits(self) -> split.Limits {
  split.Limits { max_count: @max_count, max_amount: @max_amount }
}
