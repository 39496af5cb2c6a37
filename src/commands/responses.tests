// Which responses count, and what's kept of them. disputes.tests has those that contradict others.
import server/scenarios
import ./harness {
  answer, document, granted, input_file, lost, printed, run, sale, status, with_outbox,
  with_queried_sale,
}

with scenarios

test "a response can't authorize a document that wasn't sent yet" {
  with_outbox(() => {
    result = run("10:00", sale(), [granted])
    expect result.exit_code == 1
    expect result.stderr
      == "outbox: refused the response about inv-1 in batch 1: the outbox has no such document\n"
  })
}

test "an answer to a query that left the document out is refused, though others named it" {
  with_outbox(() => {
    _ = run("10:00", [document("a"), document("b")], sender: :up)
    _ = run("10:05", sender: :up)
    mended = document("a", revision: 2)
    expect run(
      "10:10",
      [mended],
      [answer("a", 1, 1, "rejected")],
      "--max-open 0",
      sender: :up,
    ).stdout.starts_with("query 2 about batch 1: 1 document\n")
    expect run("10:15", responses: [answer("a", 1, 0, "authorized")], sender: :up).stdout
      .starts_with("query 3 about batch 1: 2 documents\n")

    expect run("10:20", responses: [answer("a", 1, 2, "rejected")])
      == printed(
        [
          "query 4 about batch 1: 2 documents",
          "0 ready, 0 waiting, 1 unanswered, 0 authorized, 1 rejected",
        ],
        refused: ["the response about a in batch 1: no such query has asked about the document"],
      )
  })
}

test "a lost document isn't sent again if the same run hears that it arrived" {
  rejected = answer("inv-1", 1, 0, "rejected", "bad NCM")
  (first, second) = each((lost, rejected), (rejected, lost))
  with_queried_sale(1, () => {
    expect run("10:06", [], [first], input_file("--responses", [second])) == printed([
      "blocking rejections: inv-1",
      "0 ready, 1 waiting, 0 unanswered, 0 authorized, 1 rejected",
    ])
  })
}

test "a response with no detail doesn't lose the protocol number or the reason" {
  full: List<Text> = [
    answer("a", 1, 0, "authorized", "135"),
    answer("b", 1, 0, "rejected", "bad NCM"),
  ]
  bare: List<Text> = [answer("a", 1, 1, "authorized"), answer("b", 1, 1, "rejected")]
  responses_by_run = each<List<List<Text>>>([full + bare], [full, bare], [bare, full])

  with_outbox(() => {
    _ = run("10:00", [document("a"), document("b")], sender: :up)
    _ = run("10:05", sender: :up)
    for responses in responses_by_run { expect run("10:10", [], responses).exit_code == 0 }
    expect status() == """
      DOCUMENT  KIND     DEADLINE              STANDING    DETAIL
      a         invoice  2027-01-10T12:00:00Z  authorized  batch 1: 135
      b         invoice  2027-01-10T12:00:00Z  rejected    batch 1: bad NCM

      """
  })
}
