// What the tax service said, as the sender reports it.
import json { Json }
import ./documents { Id, Ordinal }

// In the order in which a run applies them. An authorization is final, so the rejections go before
// it, and it can be seen to be late. What would have a document sent again goes last.
pub type Verdict =
  | rejected
  | authorized
  | processing  // The service has the document, and hasn't decided.
  | not_received

pub data Response {
  document: Id,
  batch: Ordinal,
  query: Size = 0,  // which query about that batch it answers, or 0 if it answers the batch itself
  outcome: Verdict,
  detail: Text = "",  // the protocol number of an authorization, or the reason for a rejection
}

pub Response is Json

// Whether it answers an earlier request than this one. That's what makes a response late.
pub spec fn Response.is_before(self, batch: Int, query: Int) -> Bool {
  @batch < batch or (@batch == batch and @query < query)
}

// Orders a run's responses, so that the order of the files doesn't matter. Of those that agree, the
// answer to the latest request comes first.
pub fn in_order(responses: [Response]) -> List<Response> {
  claim is_permutation(result, responses)
  claim every i, later in result {
    every earlier in result[..i] {
      Int(earlier.outcome) < Int(later.outcome)
        or (earlier.outcome == later.outcome and not earlier.is_before(later.batch, later.query))
    }
  }

  responses.sorted_by(said => {
    (Int(said.outcome), -said.batch, -said.query, said.document[..], said.detail[..])
  })
}
