// Each issuer's own batches, limits and holds.
import server/scenarios { run_command }
import ./harness {
  answer, blocking, document, failed, granted, lost, noon, outgoing, printed, request, run, sale,
  status, with_outbox, with_queried_sale,
}

with scenarios

// Has acme's inv-1 and ret-1, Acme's inv-2 and ret-2, and inv-3 and ret-3 with no issuer, all
// unsent.
fn with_issuers(scene: fn()) {
  with_outbox(() => {
    documents = sale(1, "acme") + sale(2, "Acme") + sale(3)
    expect run("10:00", documents, options: "--max-open 0").exit_code == 0
    scene()
  })
}

test "status has a column of issuers, if any document that it shows has one" {
  with_issuers(() => {
    expect status("inv-3 inv-2") == """
      DOCUMENT  ISSUER  KIND     DEADLINE              STANDING  DETAIL
      inv-3     -       invoice  2027-01-09T12:00:00Z  ready
      inv-2     Acme    invoice  2027-01-09T12:00:00Z  ready

      """
    expect status("inv-3 ret-3").starts_with("DOCUMENT  KIND ")
  })
}

test "status shows one issuer's documents, or those of them among the ids" {
  with_issuers(() => {
    expect status("--issuer acme") == status("inv-1 ret-1")
    expect status("inv-1 ret-2 --issuer Acme") == status("ret-2")
    expect status("inv-3 --issuer acme") == "DOCUMENT  KIND  DEADLINE  STANDING  DETAIL\n"

    expect run_command("status box --issuer ACME") == failed("the outbox has no issuer ACME")
    expect run_command("status box inv-4 --issuer acme")
      == failed("the outbox has no document inv-4")
  })
}

test "a blocking rejection gives its document's issuer" {
  with_outbox(() => {
    _ = run("10:00", sale(1, "acme"))
    _ = run("10:01", responses: [answer("inv-1", 1, 0, "rejected", "bad NCM")])
    expect blocking().starts_with(`[{"document":"inv-1","issuer":"acme","kind"`)
  })
}

test "a batch and its queries name their issuer, in their files and in the run's lines" {
  with_outbox(() => {
    event = document("can-1", "cancellation", "a\nb", deadline: "2027-01-09T09:00:00-03:00")
    expect run("10:00", [event]).stdout.starts_with("batch 1 for a\u{FFFD}b: 1 document\n")
    expect request(1)
      == `{"batch":1,"issuer":"a\nb","address":"events","written_at":"2027-01-08T10:00:00.000Z",`
        + `"documents":[{"id":"can-1","issuer":"a\nb","kind":"cancellation","revision":1,`
        + `"deadline":"2027-01-09T12:00:00.000Z","depends_on":[],"content":"<can-1 r1/>"}]}`
        + "\n"

    _ = run("10:01", sender: :up)
    expect run("10:06").stdout.starts_with("query 1 about batch 1 for a\u{FFFD}b: 1 document\n")
    expect request(1, query: 1)
      == `{"batch":1,"query":1,"issuer":"a\nb","written_at":"2027-01-08T10:06:00.000Z",`
        + `"documents":["can-1"]}`
        + "\n"
  })
}

test "once a document has gone in a named issuer's batch, a revision must keep that issuer" {
  with_outbox(() => {
    first: List<Text> = [document("a", issuer: "beta"), document("a", issuer: "acme", revision: 2)]
    expect run("10:00", first, sender: :up).stdout.starts_with("batch 1 for acme: ")
    _ = run("10:05", sender: :up)

    said = answer("a", 1, 1, each("rejected", "not_received"))
    moved = document("a", issuer: each<Str?>("beta", none), revision: 4)
    result = run("10:06", [moved], [said], "--max-open 0")
    expect result.exit_code == 1
    expect result.stderr
      == "outbox: refused document a: "
        + "it has gone in its issuer's batch, so a revision must keep that issuer\n"

    // The earlier revision, which was beta's, changes nothing.
    result_after = run("10:07", [document("a", issuer: "acme", revision: 3)] + first)
    expect result_after.exit_code == 0 and result_after.stdout.starts_with("batch 2 for acme: ")
  })
}

// inv-1 was given up as lost in batch 1, which has no issuer, and was then revised to be beta's and
// acme's. Before it was sent again, a later query found it, so batch 1 is open again.
fn with_reopened_batch(scene: fn()) {
  with_queried_sale(2, () => {
    moved: List<Text> = [
      document("inv-1", issuer: "beta", revision: 2),
      document("inv-1", issuer: "acme", revision: 3),
    ]

    expect run("10:11", moved, [lost], "--max-open 0").exit_code == 0
    expect run("10:12", responses: [answer("inv-1", 1, 2, "processing")]).exit_code == 0
    scene()
  })
}

test "a batch with no issuer has none, even once its document has been given one" {
  with_reopened_batch(() => {
    expect status("--issuer acme").ends_with("batch 1: 2 queries so far\n")
    expect run("10:15").stdout.starts_with("query 3 about batch 1: 1 document\n")
    expect request(1, query: 3) is some(query) and not query.contains("issuer")
  })
}

test "an open batch counts against the issuer that it was written with" {
  with_reopened_batch(() => {
    expect run("10:13", sale(2) + sale(3, "acme"), options: "--max-open-per-issuer 1").stdout
      .starts_with("batch 2 for acme: 1 document\n")
    expect outgoing() == ["batch-000002.json"]
  })
}

test "an issuer at its limit gets no batch at either address, and the others go on" {
  with_issuers(() => {
    event = document("cce-4", "correction", "acme", deadline: noon(9))
    limited = "--max-open-per-issuer 1"
    expect run("10:00", [event], options: limited, sender: :up).stdout.lines().first_items(3)
      == ["batch 1 for acme: 1 document", "batch 2 for Acme: 1 document", "batch 3: 1 document"]
    expect not run("10:01", options: limited).stdout.contains("batch")

    // The answer makes room for one more.
    expect run("10:02", [], [granted], limited).stdout.starts_with("batch 4 for acme: 1 document\n")
    expect outgoing() == ["batch-000004.json"]
  })
}

test "a held issuer gets no batch in that run, and all else goes on for it" {
  with_outbox(() => {
    _ = run("10:00", sale(1, "acme") + sale(2, "acme"), sender: :up)

    result = run("10:05", sale(3, "acme"), [granted], "--hold zeta --hold acme", sender: :up)
    expect result.exit_code == 0
    expect result.stdout.starts_with("query 1 about batch 1 for acme: 1 document\n")
    expect result.stdout.ends_with("2 ready, 2 waiting, 1 unanswered, 1 authorized, 0 rejected\n")
    expect run("10:06").stdout.starts_with("batch 2 for acme: 2 documents\n")
  })
}

test "a run names the issuers that it held back, by their most urgent ready documents" {
  with_outbox(() => {
    documents: List<Text> = [
      document("a", "invoice", "last", deadline: noon(25)),
      document("b", "invoice", none, deadline: noon(10)),
      document("c", "invoice", "z", deadline: noon(13)),
      document("d", "correction", "y", deadline: noon(13)),
      document("e", "invoice", "needed", deadline: noon(30)),
      document("f", "return", "waiting", deadline: noon(11), needs: ["e", "gone"]),
      document("g", "invoice", "twice", deadline: noon(29)),
      document("h", "invoice", "twice", deadline: noon(12)),
      document("i", "invoice", "x", deadline: noon(14)),
    ]

    limit = each("--max-open 0", "--max-open-per-issuer 0")
    expect run("10:00", documents, options: limit) == printed([
      "needed, but not in the outbox: gone",
      "issuers held back: needed, twice, z, y, x and 1 more",
      "8 ready, 1 waiting, 0 unanswered, 0 authorized, 0 rejected",
    ])

    holds = "--hold last --hold z --hold y --hold needed --hold twice"
    expect run("10:01", options: holds) == printed([
      "batch 1: 1 document",
      "batch 2 for x: 1 document",
      "needed, but not in the outbox: gone",
      "issuers held back: needed, twice, z, y, last",
      "6 ready, 1 waiting, 2 unanswered, 0 authorized, 0 rejected",
    ])
  })
}
