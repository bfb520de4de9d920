// The bank's endpoint, and what it says about the files that it's sent.
import ./batch { Id }
import ./split { File }

// The bank speaks in two ways. Its endpoint gives the program acknowledgments, made of Answers.
// What it tells the clerk comes in an answers file, made of Notices, and only those can say that a
// file was refused. Ledgers keep both as they came, so their field names are saved data.
pub type Verdict = accept | reject
pub data Answer { id: Id, verdict: Verdict }

// An acknowledgment answers some of the items that were sent. It may come late, twice or never.
pub data Ack { reference: Text, answers: List<Answer> }

pub type Status = accepted | rejected | refused

// One row of an answers file.
pub data Notice {
  id: Id,
  status: Status,
  file: Int? = none,  // the file that was refused, or none for the first that the item was put in
}

pub port Bank {
  // Only `:refused` means that the bank doesn't have the file. A call that timed out may arrive.
  submit(file: File) within 5s -> received | refused

  // Returns the acknowledgments that the bank has given out, without the first `skip` of them.
  // Fetching doesn't remove them, so a lost reply loses none.
  fetch_acks(skip: Size) within 5s -> List<Ack>
}
