// What the tax service said, as the sender reports it.
import json { Json }
import ./documents { Id, Ordinal }

pub type Verdict = authorized | rejected

pub data Response {
  document: Id,
  batch: Ordinal,
  outcome: Verdict,
  detail: Text = "",  // the protocol number of an authorization, or the reason for a rejection
}

pub Response is Json
