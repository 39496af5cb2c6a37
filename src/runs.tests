// How one run weighs several responses about a document. simulations/ has the tests of many runs.
import ./responses { Verdict }
import ./samples { document, minute, outbox_of, response }

// Returns the outbox after a run that's given just these responses, and sends nothing.
fn after_run(take outbox: Outbox, heard: List<Response>) -> Outbox {
  limits = packing.Limits { batch_size: 2, max_open: 0 }
  _ = perform(
    edit outbox,
    Input { documents: [], responses: heard, limits, query_after: 1h },
    [],
    minute(0),
  )
  outbox
}

// The document "a" was given up as lost in batch 1, and is unanswered in batch 2. Each batch has
// been queried twice.
fn sent_twice() -> Outbox {
  var outbox = outbox_of([document("a")])
  for batch in 1..=2 {
    if batch == 2 { outbox.hear(response("a", 1, :not_received, query: 1)) }
    _ = outbox.make_batch(["a"], minute(0))
    for _ in 0..2 { _ = outbox.query(batch, ["a"], minute(0)) }
  }

  outbox
}

// Each request that was made in `sent_twice`, as its batch and its query, the earliest first.
const requests_made: List<(Int, Size)> = [(1, 0), (1, 1), (1, 2), (2, 0), (2, 1), (2, 2)]

test "of a run's authorization and rejection, the answer to the later request stands" {
  for granted_at, (batch, query) in requests_made {
    for refused_at in 3..6 {
      refusal = response("a", 2, :rejected, requests_made[refused_at].1)
      entry =
        after_run(sent_twice(), [response("a", batch, :authorized, query), refusal]).entries["a"]
      if granted_at < refused_at {
        expect entry.standing() == :rejected and entry.is_disputed()
      } else {
        expect entry.standing() == :authorized
      }
    }
  }
}

test "of a run's authorizations, the answer to the latest request is the one that's kept" {
  all = requests_made.map(((batch, query)) => {
    Response { ..response("a", batch, :authorized, query), detail: "{batch}.{query}" }
  })

  for count in 1..=all.size {
    granted = after_run(sent_twice(), copy all[..count]).entries["a"].authorization
    expect granted?.protocol == all[count - 1].detail and granted?.batch == all[count - 1].batch
  }
}

test "the order of a run's responses makes no difference" {
  var all = List<Response>()
  for (batch, query) in requests_made {
    for verdict in Verdict.all {
      for detail in ["x", "y"] {
        all.push(Response { ..response("a", batch, verdict, query), detail })
      }
    }
  }

  outbox = sent_twice()
  for one in all {
    for other in all {
      expect after_run(outbox, [one, other]) == after_run(outbox, [other, one])
    }
  }
}

test "a late authorization's protocol number is kept, for a confirmation that has none" {
  late = Response { ..response("a", 1, :authorized), detail: "135" }
  disputed = after_run(sent_twice(), [late, response("a", 2, :rejected)])
  bare = Response { ..response("a", 2, :authorized, query: 2), detail: "" }
  expect after_run(disputed, [bare]).entries["a"].authorization?.protocol == "135"

  newer = Response { ..bare, query: 1, detail: "136" }
  expect after_run(disputed, [bare, newer]).entries["a"].authorization?.protocol == "136"
}
