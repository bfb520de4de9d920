// What the bank says about the files that it's sent.
import ./batch { Id }

pub type Verdict = accept | reject
pub data Answer { id: Id, verdict: Verdict }

// An acknowledgment answers some of the items that were sent. It may come late, twice or never.
pub data Ack { reference: Text, answers: List<Answer> }
