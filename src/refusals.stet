// Why a line of input or a withdrawal was refused. The rest of the run goes on without it.
pub table Refusal        | message: Str {
  conflict               | "it differs from the same revision in the outbox"
  already_authorized     | "it's authorized, so it can't be revised"
  outcome_unknown        | "it can't be revised until its outcome is known"
  other_issuer           | "it has gone in its issuer's batch, so a revision must keep that issuer"
  unknown_document       | "the outbox has no such document"
  never_sent             | "the document wasn't in that batch"
  never_queried          | "no such query has asked about the document"
  needs_query            | "only the answer to a query can say not_received"
  withdrawing_authorized | "it's authorized, so it can't be withdrawn"
  withdrawing_in_doubt   | "it can't be withdrawn until its outcome is known"
}
