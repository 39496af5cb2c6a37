// What the tax service said, as the sender reports it.
import json { Json }
import ./documents { Id, Ordinal }

// In the order in which a run applies them: the more one settles, the sooner.
pub type Verdict =
  | authorized
  | rejected
  | processing  // The service has the document, and hasn't decided.
  | not_received

pub data Response {
  document: Id,
  batch: Ordinal,
  query: Size = 0,  // which query about that batch it answers, or 0 if it answers the batch itself
  outcome: Verdict,
  detail: Text = "",  // the protocol number of an authorization, or the reason for a rejection
}

pub Response is Json

// Orders a run's responses, so that the order of the files doesn't matter. Of those that agree, the
// answer to the latest request comes first.
pub fn in_order(responses: [Response]) -> List<Response> {
  responses.sorted_by(response => (Int(response.outcome), -response.batch, -response.query))
}
