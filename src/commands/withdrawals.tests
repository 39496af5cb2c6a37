// Withdrawing a document, and what later responses and revisions do to that.
import server/scenarios
import ./harness {
  answer, blocking, document, granted, lost, noon, printed, run, sale, status, take_request,
  with_outbox, with_queried_sale,
}

with scenarios

fn withdrawing(ids: [Text]) -> Text { ids.map(id => "--withdraw {id}").join(" ") }

test "a withdrawal is remembered until a later run takes a higher revision" {
  with_outbox(() => {
    unchanged = printed([
      "needed, but withdrawn: inv-1",
      "0 ready, 1 waiting, 0 unanswered, 0 authorized, 0 rejected, 1 withdrawn",
    ])

    expect run("10:00", sale() + sale(revision: 2), options: "--withdraw inv-1") == unchanged
    expect run("10:01") == unchanged
    for revision in 1..=2 { expect run("10:01", sale(revision: revision)) == unchanged }
    expect run("10:01", options: "--withdraw inv-1") == unchanged

    expect status() == """
      DOCUMENT  KIND     DEADLINE              STANDING   DETAIL
      inv-1     invoice  2027-01-09T12:00:00Z  withdrawn
      ret-1     return   2027-01-10T12:00:00Z  waiting    needs inv-1 (withdrawn)

      """

    expect run("10:02", sale(revision: 3)) == printed([
      "batch 1: 1 document",
      "0 ready, 1 waiting, 1 unanswered, 0 authorized, 0 rejected",
    ])
  })
}

test "an unanswered document can't be withdrawn, until a query finds that it was lost" {
  with_queried_sale(0, () => {
    expect run("10:05", options: "--withdraw inv-1 --withdraw ret-1", sender: :up)
      == printed(
        [
          "query 1 about batch 1: 1 document",
          "0 ready, 0 waiting, 1 unanswered, 0 authorized, 0 rejected, 1 withdrawn",
        ],
        refused: ["the withdrawal of inv-1: it can't be withdrawn until its outcome is known"],
      )

    expect run("10:06", [], [lost], "--withdraw inv-1")
      == printed(["0 ready, 0 waiting, 0 unanswered, 0 authorized, 0 rejected, 2 withdrawn"])
  })
}

test "a run names the withdrawn dependencies as it does the missing ones, and just after them" {
  with_outbox(() => {
    ids: List<Text> = ["a", "b", "c", "d", "e", "f", "unneeded"]
    documents = ids.map(id => document(id)) + [
      document("x", "return", deadline: noon(20), needs: ["f", "y", "gone", "b"]),
      document("y", "return", needs: ["x", "b", "e", "d", "c", "a"]),
    ]

    expect run("10:00", documents, options: withdrawing(ids)) == printed([
      "needed, but not in the outbox: gone",
      "needed, but withdrawn: f, b, e, d, c and 1 more",
      "in a cycle of dependencies: x, y",
      "0 ready, 2 waiting, 0 unanswered, 0 authorized, 0 rejected, 7 withdrawn",
    ])
  })
}

// inv-1 was queried twice, and was withdrawn once the first query had this outcome. The wait for
// the next query ends at 10:15.
fn with_withdrawn_invoice(outcome: Str, scene: fn()) {
  with_queried_sale(2, () => {
    said = answer("inv-1", 1, 1, outcome, "a detail")
    expect run("10:11", [], [said], "--withdraw inv-1", sender: :up).exit_code == 0
    scene()
  })
}

test "a withdrawn document that turns out to be authorized is shown as that" {
  with_withdrawn_invoice("not_received", () => {
    expect run("10:12", responses: [granted]) == printed([
      "batch 2: 1 document",
      "authorized though withdrawn: inv-1",
      "0 ready, 0 waiting, 1 unanswered, 1 authorized, 0 rejected",
    ])

    expect status("inv-1").ends_with("batch 1: 135270000000001 (was withdrawn)\n")
    expect run("10:13", options: "--withdraw inv-1").exit_code == 1
  })
}

test "a withdrawn document is queried only while it's in doubt again, and isn't sent after that" {
  (outcome, late) =
    each(("not_received", answer("inv-1", 1, 2, "processing")), ("rejected", granted))

  with_withdrawn_invoice(outcome, () => {
    needed = "needed, but withdrawn: inv-1"
    counts = "0 ready, 1 waiting, 0 unanswered, 0 authorized, 0 rejected, 1 withdrawn"
    expect run("10:15") == printed([needed, counts])

    expect run("10:16", [], [late], "--withdraw inv-1")
      == printed(["query 3 about batch 1: 1 document", needed, counts])
    expect blocking() == "[]"
    _ = take_request(1, query: 3)

    for time in ["10:17", "10:30"] {
      expect run(time, responses: [answer("inv-1", 1, 3, "not_received")])
        == printed([needed, counts])
    }
  })
}

test "a run names the documents that turn out to be authorized though withdrawn, once" {
  with_outbox(() => {
    // They don't arrive in the order of their names, and a higher revision brings back "back".
    ids: List<Text> = ["g", "back", "a", "b", "c", "d", "e"]
    _ = run("10:00", ids.map(id => document(id)), sender: :up)
    _ = run("10:05", [], ids.map(id => answer(id, 1, 0, "rejected")), withdrawing(ids))
    _ = run("10:10", [document("back", revision: 2)], options: "--max-open 0")

    all = ids.map(id => answer(id, 1, 0, "authorized"))
    counts = "0 ready, 0 waiting, 0 unanswered, 7 authorized, 0 rejected"
    expect run("10:15", responses: all) == printed([
      "authorized in an older revision: back",
      "authorized though withdrawn: g, a, b, c, d and 1 more",
      counts,
    ])
    expect run("10:20", responses: all) == printed([counts])
  })
}
