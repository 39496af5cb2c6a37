// Longer stories that cross the other files' subjects, and check all that each run prints. In each,
// the sender is down, so every request stays in outgoing/.
import server/scenarios { CommandResult, run_command, write_file }
import ../requests { Batch }
import ./harness {
  answer, blocking, document, failed, input_file, noon, printed, run, saved_state, status,
  waiting_batch, with_outbox,
}

with scenarios

test "with the sender down, documents are mended and their first revisions are then authorized" {
  with_outbox(() => {
    var documents: List<Text> = [
      document("nfe-1", deadline: noon(9)),
      document("nfe-2", deadline: noon(9)),
      document("cce-2", "correction", deadline: noon(20), needs: ["nfe-2"]),
      document("dev-1", "return", deadline: noon(20), needs: ["nfe-0"]),
    ]
    missing = "needed, but not in the outbox: nfe-0"
    counts = "0 ready, 2 waiting, 2 unanswered, 0 authorized, 0 rejected"
    expect run("10:00", documents) == printed(["batch 1: 2 documents", missing, counts])
    expect run("11:00") == printed(["not yet taken by the sender: 1 file", missing, counts])

    // dev-1 skips a revision.
    documents = [
      document("nfe-1", revision: 2, deadline: noon(9)),
      document("nfe-2", revision: 2, deadline: noon(9)),
      document("dev-1", "return", revision: 3, deadline: noon(20)),
    ]
    var responses = ["nfe-1", "nfe-2"].map(id => answer(id, 1, 0, "rejected", "bad CFOP"))
    expect run("11:01", documents, responses) == printed([
      "batch 2: 3 documents",
      "not yet taken by the sender: 1 file",
      "0 ready, 1 waiting, 3 unanswered, 0 authorized, 0 rejected",
    ])

    documents = [document("nfe-2", revision: 3, deadline: noon(9))]
    responses = [answer("nfe-2", 2, 0, "rejected", "bad NCM")]
    untaken = "not yet taken by the sender: 2 files"
    expect run("11:02", documents, responses, "--max-open 0")
      == printed([untaken, "1 ready, 1 waiting, 2 unanswered, 0 authorized, 0 rejected"])

    responses = [
      answer("nfe-1", 1, 0, "authorized", "135270000000001"),
      answer("nfe-2", 1, 0, "authorized", "135270000000002"),
    ]
    older = "authorized in an older revision: nfe-1"
    blocked = "blocking rejections: nfe-2"
    last_counts = "0 ready, 1 waiting, 1 unanswered, 1 authorized, 1 rejected"
    expect run("11:03", [], responses) == printed([untaken, older, blocked, last_counts])

    // nfe-2 now holds revision 3, which the service has never seen.
    expect blocking()
      == `[{"document":"nfe-2","kind":"invoice","revision":2,"batch":2,"reason":"bad NCM",`
        + `"disputed":true,"earliest_deadline":"2027-01-20T12:00:00.000Z","blocks":["cce-2"]}]`

    write_file("box/outgoing/notes.txt", "not a request\n")
    expect run("12:00", [], responses) == printed([untaken, blocked, last_counts])
    expect status() == """
      DOCUMENT  KIND        DEADLINE              STANDING    DETAIL
      nfe-1     invoice     2027-01-09T12:00:00Z  authorized  batch 1: 135270000000001 (for revision 1, and not 2)
      nfe-2     invoice     2027-01-09T12:00:00Z  rejected    batch 2: bad NCM (disputed by a late authorization)
      cce-2     correction  2027-01-20T12:00:00Z  waiting     needs nfe-2 (rejected)
      dev-1     return      2027-01-20T12:00:00Z  unanswered  batch 2

      """
  })
}

test "with the sender down, several customers' documents are limited, held and revised" {
  with_outbox(() => {
    var documents: List<Text> = [
      document("a1", "invoice", "acme", deadline: noon(13)),
      document("b1", "invoice", "beta", deadline: noon(20)),
      document("a2", "return", "acme", deadline: noon(10)),
      document("a3", "invoice", "acme", deadline: noon(14)),
      document("ac", "correction", "acme", deadline: noon(11)),
      document("n1", "invoice", none, deadline: noon(15)),
      document("bc", "cancellation", "beta", deadline: noon(9), needs: ["b1"]),
      document("gr", "return", "gama", deadline: noon(18), needs: ["a1"]),
    ]
    expect run("10:02", documents, options: "--batch-size 2 --max-open 2") == printed([
      "batch 1 for beta: 1 document",
      "batch 2 for acme: 2 documents",
      "issuers held back: acme",
      "3 ready, 2 waiting, 3 unanswered, 0 authorized, 0 rejected",
    ])

    documents = [document("nc", "correction", deadline: noon(16))]
    expect run("10:03", documents, options: "--max-open-per-issuer 2") == printed([
      "batch 3 for acme: 1 document",
      "batch 4: 1 document",
      "batch 5: 1 document",
      "not yet taken by the sender: 2 files",
      "issuers held back: acme",
      "1 ready, 2 waiting, 6 unanswered, 0 authorized, 0 rejected",
    ])
    expect waiting_batch(2) is Batch { issuer: some("acme"), address: :invoices, .. }
    expect waiting_batch(3) is Batch { issuer: some("acme"), address: :events, .. }
    expect waiting_batch(4) is Batch { issuer: none, address: :invoices, .. }

    documents = [
      document("a1", "invoice", "beta", revision: 2, deadline: noon(13)),
      document("a3", "invoice", "gama", revision: 2, deadline: noon(14)),
      document("a4", "invoice", "acme", deadline: noon(12)),
      document("n1", "invoice", "gama", revision: 2, deadline: noon(15)),
    ]
    responses: List<Text> = [
      answer("b1", 1, 0, "authorized", "135270000000001"),
      answer("a2", 2, 0, "authorized", "135270000000002"),
      answer("a1", 2, 0, "rejected", "bad CFOP"),
      answer("n1", 4, 0, "rejected", "no issuer"),
    ]
    expect run("10:04", documents, responses, "--hold acme --hold beta --hold zeta")
      == printed(
        [
          "batch 6 for gama: 2 documents",
          "not yet taken by the sender: 5 files",
          "blocking rejections: a1",
          "issuers held back: beta, acme",
          "2 ready, 1 waiting, 4 unanswered, 2 authorized, 1 rejected",
        ],
        refused: [
          "document a1: it has gone in its issuer's batch, so a revision must keep that issuer",
        ],
      )

    expect blocking()
      == `[{"document":"a1","issuer":"acme","kind":"invoice","revision":1,"batch":2,`
        + `"reason":"bad CFOP","disputed":false,"earliest_deadline":"2027-01-18T12:00:00.000Z",`
        + `"blocks":["gr"]}]`
    expect status() == """
      DOCUMENT  ISSUER  KIND          DEADLINE              STANDING    DETAIL
      a1        acme    invoice       2027-01-13T12:00:00Z  rejected    batch 2: bad CFOP
      b1        beta    invoice       2027-01-20T12:00:00Z  authorized  batch 1: 135270000000001
      a2        acme    return        2027-01-10T12:00:00Z  authorized  batch 2: 135270000000002
      a3        gama    invoice       2027-01-14T12:00:00Z  unanswered  batch 6
      ac        acme    correction    2027-01-11T12:00:00Z  unanswered  batch 3
      n1        gama    invoice       2027-01-15T12:00:00Z  unanswered  batch 6
      bc        beta    cancellation  2027-01-09T12:00:00Z  ready
      gr        gama    return        2027-01-18T12:00:00Z  waiting     needs a1 (rejected)
      nc        -       correction    2027-01-16T12:00:00Z  unanswered  batch 5
      a4        acme    invoice       2027-01-12T12:00:00Z  ready

      """

    documents = [document("a1", "invoice", "acme", revision: 2, deadline: noon(13))]
    for i in 1..=20 {
      documents.push(document("e{i}", "correction", "beta", deadline: noon(17)))
    }

    expect run("10:06", documents) == printed([
      "batch 7 for beta: 20 documents",
      "batch 8 for acme: 2 documents",
      "batch 9 for beta: 1 document",
      "not yet taken by the sender: 6 files",
      "0 ready, 1 waiting, 27 unanswered, 2 authorized, 0 rejected",
    ])

    expect status("--issuer gama") == """
      DOCUMENT  ISSUER  KIND     DEADLINE              STANDING    DETAIL
      a3        gama    invoice  2027-01-14T12:00:00Z  unanswered  batch 6
      n1        gama    invoice  2027-01-15T12:00:00Z  unanswered  batch 6
      gr        gama    return   2027-01-18T12:00:00Z  waiting     needs a1 (unanswered)

      """
    expect run_command("status box --issuer zeta") == failed("the outbox has no issuer zeta")
  })
}

test "with the sender down, customers drop sales and rejections, and then revise some" {
  with_outbox(() => {
    var documents: List<Text> = [
      document("a1", "invoice", "acme", deadline: noon(10)),
      document("a2", "invoice", "acme", deadline: noon(9)),
      document("a3", "invoice", "acme", deadline: noon(11)),
      document("ac", "correction", "acme", deadline: noon(20), needs: ["a1"]),
      document("ax", "cancellation", "acme", deadline: "2027-01-08T11:00:00Z", needs: ["a3"]),
      document("b1", "invoice", "beta", deadline: "2027-01-09T18:00:00Z"),
      document("br", "return", "beta", deadline: noon(21), needs: ["gone"]),
    ]
    expect run("10:02", documents, options: "--withdraw a2 --withdraw ax --max-open 1") == printed([
      "batch 1 for beta: 1 document",
      "needed, but not in the outbox: gone",
      "issuers held back: acme",
      "2 ready, 2 waiting, 1 unanswered, 0 authorized, 0 rejected, 2 withdrawn",
    ])
    expect blocking() == "[]"

    expect run("10:03", documents, options: "--withdraw br") == printed([
      "batch 2 for acme: 2 documents",
      "not yet taken by the sender: 1 file",
      "0 ready, 1 waiting, 3 unanswered, 0 authorized, 0 rejected, 3 withdrawn",
    ])
    expect blocking() == "[]" and waiting_batch(2).documents.map(sent => sent.id) == ["a1", "a3"]

    responses: List<Text> = [
      answer("a1", 2, 0, "rejected", "bad tax code"),
      answer("a3", 2, 0, "authorized", "135270000000003"),
      answer("b1", 1, 0, "rejected", "unknown buyer"),
    ]
    untaken = "not yet taken by the sender: 2 files"
    needed = "needed, but withdrawn: a1"
    expect run("10:04", [], responses, "--withdraw a1 --withdraw a2") == printed([
      untaken,
      needed,
      "0 ready, 1 waiting, 0 unanswered, 1 authorized, 1 rejected, 4 withdrawn",
    ])
    expect blocking() == "[]"

    expect run("10:05", options: "--withdraw a3 --withdraw nfe-404 --withdraw b1")
      == printed(
        [
          untaken,
          needed,
          "0 ready, 1 waiting, 0 unanswered, 1 authorized, 0 rejected, 5 withdrawn",
        ],
        refused: [
          "the withdrawal of a3: it's authorized, so it can't be withdrawn",
          "the withdrawal of nfe-404: the outbox has no such document",
        ],
      )
    expect blocking() == "[]"
    expect status() == """
      DOCUMENT  ISSUER  KIND          DEADLINE              STANDING    DETAIL
      a1        acme    invoice       2027-01-10T12:00:00Z  withdrawn
      a2        acme    invoice       2027-01-09T12:00:00Z  withdrawn
      a3        acme    invoice       2027-01-11T12:00:00Z  authorized  batch 2: 135270000000003
      ac        acme    correction    2027-01-20T12:00:00Z  waiting     needs a1 (withdrawn)
      ax        acme    cancellation  2027-01-08T11:00:00Z  withdrawn
      b1        beta    invoice       2027-01-09T18:00:00Z  withdrawn
      br        beta    return        2027-01-21T12:00:00Z  withdrawn

      """

    documents = [
      document("a1", "invoice", "acme", revision: 2, deadline: noon(10)),
      document("a2", "invoice", "acme", revision: 2, deadline: noon(9)),
    ]
    expect run("10:07", documents) == printed([
      "batch 3 for acme: 2 documents",
      untaken,
      "0 ready, 1 waiting, 2 unanswered, 1 authorized, 0 rejected, 3 withdrawn",
    ])
    expect blocking() == "[]"
    expect waiting_batch(3).documents.map(sent => "{sent.id} {sent.revision}") == ["a2 2", "a1 2"]

    expect run("10:08", [], [answer("a1", 3, 0, "rejected", "bad total")], "--withdraw ac")
      == printed([
        "not yet taken by the sender: 3 files",
        "0 ready, 0 waiting, 1 unanswered, 1 authorized, 1 rejected, 4 withdrawn",
      ])
    expect blocking() == "[]"
  })
}

test "with the sender down, dropped sales are authorized and missing details come later" {
  with_outbox(() => {
    documents = ["a1", "a2", "a3", "a4", "a5", "b1"].map(id => document(id)) + [
      document("ac", "correction", deadline: noon(20), needs: ["a1"]),
      document("bc", "correction", deadline: noon(20), needs: ["b1"]),
    ]
    expect run("10:02", documents) == printed([
      "batch 1: 6 documents",
      "0 ready, 2 waiting, 6 unanswered, 0 authorized, 0 rejected",
    ])

    var responses: List<Text> = [
      answer("a1", 1, 0, "rejected", "unknown buyer"),
      answer("a2", 1, 0, "rejected", "unknown buyer"),
      answer("a3", 1, 0, "authorized"),
      answer("a4", 1, 0, "rejected", "bad tax code"),
      answer("a5", 1, 0, "authorized", "135270000000005"),
      answer("a5", 1, 0, "authorized"),
      answer("b1", 1, 0, "rejected"),
    ]
    (blocked, needed) = ("blocking rejections: b1", "needed, but withdrawn: a1")
    withdrawals = "--withdraw a4 --withdraw a2 --withdraw a1"
    expect run("10:03", [document("a4", revision: 2)], responses, withdrawals) == printed([
      "not yet taken by the sender: 1 file",
      blocked,
      needed,
      "0 ready, 2 waiting, 0 unanswered, 2 authorized, 1 rejected, 3 withdrawn",
    ])

    expect run("10:04", [document("a2", revision: 2)]) == printed([
      "batch 2: 1 document",
      "not yet taken by the sender: 1 file",
      blocked,
      needed,
      "0 ready, 2 waiting, 1 unanswered, 2 authorized, 1 rejected, 2 withdrawn",
    ])

    responses = [
      answer("a4", 1, 0, "authorized", "135270000000004"),
      answer("a1", 1, 0, "authorized", "135270000000001"),
      answer("a2", 2, 0, "authorized", "135270000000002"),
      answer("a3", 1, 0, "authorized", "135270000000003"),
      answer("b1", 1, 0, "rejected", "bad NCM"),
    ]
    counts = "0 ready, 1 waiting, 1 unanswered, 5 authorized, 1 rejected"
    expect run("10:05", [], responses) == printed([
      "batch 3: 1 document",
      "not yet taken by the sender: 2 files",
      "authorized in an older revision: a4",
      "authorized though withdrawn: a1, a4",
      blocked,
      counts,
    ])
    expect waiting_batch(3).documents.map(sent => sent.id) == ["ac"]

    (listed, shown) = (blocking(), status())
    expect listed
      == `[{"document":"b1","kind":"invoice","revision":1,"batch":1,"reason":"bad NCM",`
        + `"disputed":false,"earliest_deadline":"2027-01-20T12:00:00.000Z","blocks":["bc"]}]`
    expect shown == """
      DOCUMENT  KIND        DEADLINE              STANDING    DETAIL
      a1        invoice     2027-01-10T12:00:00Z  authorized  batch 1: 135270000000001 (was withdrawn)
      a2        invoice     2027-01-10T12:00:00Z  authorized  batch 2: 135270000000002
      a3        invoice     2027-01-10T12:00:00Z  authorized  batch 1: 135270000000003
      a4        invoice     2027-01-10T12:00:00Z  authorized  batch 1: 135270000000004 (for revision 1, and not 2) (was withdrawn)
      a5        invoice     2027-01-10T12:00:00Z  authorized  batch 1: 135270000000005
      b1        invoice     2027-01-10T12:00:00Z  rejected    batch 1: bad NCM
      ac        correction  2027-01-20T12:00:00Z  unanswered  batch 3
      bc        correction  2027-01-20T12:00:00Z  waiting     needs b1 (rejected)

      """

    responses = [
      answer("a1", 1, 0, "authorized"),
      answer("a3", 1, 0, "authorized", "135270000000009"),
      answer("a4", 1, 0, "authorized", "135270000000004"),
      answer("b1", 1, 0, "rejected"),
    ]
    expect run("10:07", [], responses)
      == printed(["not yet taken by the sender: 3 files", blocked, counts])
    expect blocking() == listed and status() == shown
  })
}

test "with the sender down, a run names its own late authorizations, and no earlier run's" {
  with_outbox(() => {
    invoices = ["a1", "a2", "w1", "w2", "m1"]
    var documents = invoices.map(id => document(id))
    stuck = input_file("--documents", [
      document("x", "correction", deadline: noon(20), needs: ["y"]),
      document("y", "correction", deadline: noon(20), needs: ["x"]),
      document("z", "return", deadline: noon(20), needs: ["g1", "g2", "g3", "g4", "g5", "g6"]),
    ])
    expect run("10:02", documents, options: stuck) == printed([
      "batch 1: 5 documents",
      "needed, but not in the outbox: g1, g2, g3, g4, g5 and 1 more",
      "in a cycle of dependencies: x, y",
      "0 ready, 3 waiting, 5 unanswered, 0 authorized, 0 rejected",
    ])

    documents = ["a1", "a2", "m1"].map(id => document(id, revision: 2))
    documents.push(document("x", "correction", revision: 2, deadline: noon(20)))
    var responses = invoices.map(id => answer(id, 1, 0, "rejected", "bad NCM"))
    withdrawals = "--withdraw w1 --withdraw w2 --withdraw z"
    expect run("10:03", documents, responses, withdrawals) == printed([
      "batch 2: 3 documents",
      "batch 3: 1 document",
      "not yet taken by the sender: 1 file",
      "0 ready, 1 waiting, 4 unanswered, 0 authorized, 0 rejected, 3 withdrawn",
    ])
    expect waiting_batch(3).documents.map(sent => sent.id) == ["x"]

    responses = [
      answer("a1", 1, 0, "authorized", "135270000000001"),
      answer("w1", 1, 0, "authorized", "135270000000002"),
      answer("m1", 2, 0, "rejected", "bad CFOP"),
    ]
    unasked = input_file("--responses", [
      answer("x", 3, 0, "not_received"),
      answer("x", 3, 1, "authorized", "135270000000009"),
    ])
    expect run("10:04", [document("m1", revision: 3)], responses, unasked)
      == printed(
        [
          "batch 4: 1 document",
          "not yet taken by the sender: 3 files",
          "authorized in an older revision: a1",
          "authorized though withdrawn: w1",
          "0 ready, 1 waiting, 3 unanswered, 2 authorized, 0 rejected, 2 withdrawn",
        ],
        refused: [
          "the response about x in batch 3: no such query has asked about the document",
          "the response about x in batch 3: only the answer to a query can say not_received",
        ],
      )
    expect waiting_batch(4).documents.map(sent => sent.id) == ["m1"]

    // The second line is malformed, so the first isn't taken either.
    saved = saved_state()
    result = run("10:05", responses: [
      answer("x", 3, 0, "authorized", "135270000000009"),
      answer("a2", 2, 0, "authorized", "null").replace(`"null"`, "null"),
    ])
    expect result.exit_code == 2 and result.stdout == "" and result.stderr.contains("detail")
    expect saved_state() == saved

    // An earlier run named a1 and w1.
    responses = [
      answer("m1", 1, 0, "authorized", "135270000000005"),
      answer("m1", 4, 0, "authorized", "135270000000007"),
      answer("m1", 2, 0, "authorized", "135270000000006"),
      answer("w2", 1, 0, "authorized", "135270000000004"),
      answer("a2", 1, 0, "authorized", "135270000000003"),
    ]
    expect run("10:06", [], responses) == printed([
      "not yet taken by the sender: 4 files",
      "authorized in an older revision: a2, m1",
      "authorized though withdrawn: w2",
      "0 ready, 1 waiting, 1 unanswered, 5 authorized, 0 rejected, 1 withdrawn",
    ])

    expect run_command("init box") == CommandResult {}
    expect status() == """
      DOCUMENT  KIND        DEADLINE              STANDING    DETAIL
      a1        invoice     2027-01-10T12:00:00Z  authorized  batch 1: 135270000000001 (for revision 1, and not 2)
      a2        invoice     2027-01-10T12:00:00Z  authorized  batch 1: 135270000000003 (for revision 1, and not 2)
      w1        invoice     2027-01-10T12:00:00Z  authorized  batch 1: 135270000000002 (was withdrawn)
      w2        invoice     2027-01-10T12:00:00Z  authorized  batch 1: 135270000000004 (was withdrawn)
      m1        invoice     2027-01-10T12:00:00Z  authorized  batch 4: 135270000000007 (revisions 1 and 2 and 3 were each reported as authorized)
      x         correction  2027-01-20T12:00:00Z  unanswered  batch 3
      y         correction  2027-01-20T12:00:00Z  waiting     needs x (unanswered)
      z         return      2027-01-20T12:00:00Z  withdrawn

      """
  })
}
