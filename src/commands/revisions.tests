// Taking a higher revision, and reporting which one the service authorized.
import server/scenarios
import ./harness {
  answer, document, granted, lost, printed, request, run, sale, status, with_outbox,
  with_queried_sale,
}

with scenarios

test "a revision is refused aloud while its document is unanswered, and is taken later" {
  with_queried_sale(0, () => {
    revised: List<Text> = [
      document("inv-1", revision: 3),
      document("ret-1", "return", revision: 3, needs: ["inv-1"]),
    ]

    result = run("10:05", revised, sender: :up)
    expect result.exit_code == 1
    expect result.stderr
      == "outbox: refused document inv-1: it can't be revised until its outcome is known\n"

    // The same file is given again, once a query has settled the doubt.
    expect run("10:06", revised, [lost]).exit_code == 0
    expect request(2) is some(sent) and sent.contains("<inv-1 r3/>")

    _ = run("10:07", responses: [answer("inv-1", 2, 0, "authorized", "135270000000001")])
    expect request(3) is some(sent) and sent.contains("<ret-1 r3/>")
  })
}

test "status says so when the revision that was authorized isn't the latest" {
  with_queried_sale(1, () => {
    expect run("10:06", sale(revision: 2), [lost]).exit_code == 0
    expect request(2) is some(batch) and batch.contains("<inv-1 r2/>")

    _ = run("10:07", responses: [granted])
    expect status("inv-1").ends_with("(for revision 1, and not 2)\n")
  })
}

test "status says so when two revisions were each reported as authorized" {
  // Batch 1 arrived after all, so the query about batch 2 finds the document authorized.
  found = answer("inv-1", 2, 1, "authorized", "135270000000001")
  responses_by_run = each<List<List<Text>>>(
    [[granted, found]],
    [[found], [granted]],
    [[answer("inv-1", 2, 0, "rejected")], [granted], [found]],
  )

  with_queried_sale(1, () => {
    _ = run("10:06", sale(revision: 2), [lost], sender: :up)
    _ = run("10:11")
    for responses in responses_by_run { _ = run("10:12", [], responses) }
    expect status("inv-1")
      .ends_with("135270000000001 (revisions 1 and 2 were each reported as authorized)\n")
  })
}

test "a run names the documents that turn out to be authorized in an older revision, once" {
  with_outbox(() => {
    // They don't arrive in the order of their names.
    numbers = [7, 1, 2, 3, 4, 5, 6]
    _ = run("10:00", numbers.flat_map(number => sale(number)), sender: :up)
    _ = run("10:05", sender: :up)
    losses = numbers.map(number => answer("inv-{number}", 1, 1, "not_received"))
    _ = run("10:06", numbers.flat_map(number => sale(number, revision: 2)), losses, sender: :up)

    all = numbers.map(number => answer("inv-{number}", 1, 0, "authorized", "135270000000001"))
    counts = "0 ready, 0 waiting, 7 unanswered, 7 authorized, 0 rejected"
    expect run("10:07", responses: all, sender: :up) == printed([
      "batch 3: 7 documents",
      "authorized in an older revision: inv-7, inv-1, inv-2, inv-3, inv-4 and 2 more",
      counts,
    ])
    expect run("10:07", responses: all) == printed([counts])
  })
}

test "a query's authorization about a batch that was rejected is credited to the mended one" {
  (found, own) = (answer("a", 1, 1, "authorized", "135"), answer("a", 2, 0, "authorized", "135"))
  responses_by_run =
    each<List<List<Text>>>([[found]], [[found, own]], [[found], [own]], [[own], [found]])

  with_outbox(() => {
    _ = run("10:00", [document("a")], sender: :up)
    expect run("10:00", options: "--query-after 0s").stdout.starts_with("query 1 ")
    mended = document("a", revision: 2)
    expect run("10:01", [mended], [answer("a", 1, 0, "rejected")], sender: :up).stdout
      .starts_with("batch 2: ")

    for responses in responses_by_run {
      expect run("10:10", [], responses)
        == printed(["0 ready, 0 waiting, 0 unanswered, 1 authorized, 0 rejected"])
      expect status().ends_with("authorized  batch 2: 135\n")
    }
  })
}
