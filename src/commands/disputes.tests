// Late authorizations that a rejection overrules, and how the dispute is then settled.
import server/scenarios
import ./harness {
  answer, document, granted, input_file, lost, printed, request, run, sale, status, with_outbox,
  with_queried_sale,
}

with scenarios

// It answers a later request than `granted` does.
const rejected: Text = answer("inv-1", 1, 1, "rejected")

const disputed_lines: List<Text> = [
  "blocking rejections: inv-1",
  "0 ready, 1 waiting, 0 unanswered, 0 authorized, 1 rejected",
]

test "a late authorization doesn't undo a rejection that arrives in the same run" {
  (first, second) = each((granted, rejected), (rejected, granted))
  with_queried_sale(1, () => {
    expect run("10:06", [], [first], input_file("--responses", [second])) == printed(disputed_lines)
    expect status("inv-1").ends_with("(disputed by a late authorization)\n")

    // The next query settles it.
    expect run("10:10").stdout.starts_with("query 2 about batch 1")
    expect run("10:11", responses: [answer("inv-1", 1, 2, "authorized")]).stdout
      .starts_with("batch 2: ")
  })
}

test "a late authorization doesn't undo a rejection whose document has been revised" {
  with_queried_sale(1, () => {
    _ = run("10:06", sale(revision: 2), [rejected], "--max-open 0")

    // Neither the revision nor the return is sent.
    expect run("10:07", responses: [granted]) == printed(disputed_lines)
    expect status("inv-1").ends_with("(disputed by a late authorization)\n")

    // The revision goes once a new query has confirmed the rejection.
    expect run("10:10").stdout.starts_with("query 2 about batch 1")
    expect run("10:11", responses: [answer("inv-1", 1, 2, "rejected")]).stdout
      .starts_with("batch 2: ")
    expect request(2) is some(batch) and batch.contains("<inv-1 r2/>")
  })
}

test "a late authorization doesn't undo a rejection whose document has been sent again" {
  with_queried_sale(2, () => {
    _ = run("10:11", responses: [lost], sender: :up)
    expect run("10:12", responses: [answer("inv-1", 1, 2, "rejected"), granted])
      == printed(["0 ready, 1 waiting, 1 unanswered, 0 authorized, 0 rejected"])
  })
}

test "a dispute is settled even if the late authorization is given to every run" {
  with_queried_sale(1, () => {
    expect run("10:10", responses: [granted, rejected], sender: :up).stdout
      .starts_with("query 2 about batch 1")

    all: List<Text> = [granted, rejected, answer("inv-1", 1, 2, "rejected")]
    counts = "0 ready, 1 waiting, 1 unanswered, 0 authorized, 0 rejected"
    expect run("10:11", sale(revision: 2), all, sender: :up)
      == printed(["batch 2: 1 document", counts])
    expect run("10:11", sale(revision: 2), all) == printed([counts])
  })
}

test "a not_received doesn't end a dispute once a later query has said processing" {
  with_outbox(() => {
    _ = run("10:00", [document("a")], sender: :up)
    _ = run("10:05", sender: :up)
    _ = run(
      "10:10",
      [],
      [answer("a", 1, 1, "rejected"), answer("a", 1, 0, "authorized")],
      sender: :up,
    )

    // The third query is made, and its answer comes in the last run or the one before.
    _ = run("10:15", sender: :up)
    var responses: List<Text> = [answer("a", 1, 3, "processing"), answer("a", 1, 2, "not_received")]
    is_apart = each(false, true)
    if is_apart {
      _ = run("10:20", responses: [responses.remove(0)], sender: :up)
    }

    expect run("10:25", [document("a", revision: 2)], responses)
      == printed(
        [
          "query {if is_apart { 5 } else { 4 }} about batch 1: 1 document",
          "0 ready, 0 waiting, 0 unanswered, 0 authorized, 1 rejected",
        ],
        refused: ["document a: it can't be revised until its outcome is known"],
      )
  })
}
