// These tests run the real main on a simulated machine.
import json
import sim
import tasks
import server/scenarios {
  CommandResult, check_all_or_nothing, check_concurrent, read_file, read_file_bytes, remove_file,
  run_command, write_file, main_host, power_loss,
}
import ./requests { Batch, Name }
import ./dependencies

// Runs a scene on a simulated machine, where `run_command` runs the real main.
pub fn with_machine(scene: fn()) { scenarios.run(main, autostart: false, scene) }

const sale = """
  \{"id":"inv-1","kind":"invoice","deadline":"2027-01-09T09:00:00-03:00","content":"<NFe/>"}
  \{"id":"ret-1","kind":"return","deadline":"2027-01-10T12:00:00Z","depends_on":["inv-1"],"content":"r"}
  """

const granted = `{"document":"inv-1","batch":1,"outcome":"authorized","detail":"135270000000001"}`

// The arguments for a run at this time of day.
fn run_at(time: Str, options: Str = "") -> Text {
  "run box --now 2027-01-08T{time}:00Z {options}".trim()
}

// Runs a scene on a machine that has an empty outbox in the folder `box`.
fn with_outbox(scene: fn()) {
  scenarios.run(main, autostart: false, files: [("sale", sale), ("granted", granted)], () => {
    expect run_command("init box") == CommandResult {}
    scene()
  })
}

const first_documents = """
  \{"id":"nfe-1","kind":"invoice","deadline":"2027-01-09T12:00:00Z","content":"<a/>"}
  \{"id":"nfe-2","kind":"invoice","deadline":"2027-01-09T12:00:00Z","content":"<b/>"}
  \{"id":"cce-2","kind":"correction","deadline":"2027-01-20T12:00:00Z","depends_on":["nfe-2"],"content":"<c/>"}
  \{"id":"dev-1","kind":"return","deadline":"2027-01-20T12:00:00Z","depends_on":["nfe-0"],"content":"<d/>"}
  """

const mended_documents = """
  \{"id":"nfe-1","kind":"invoice","deadline":"2027-01-09T12:00:00Z","revision":2,"content":"<a2/>"}
  \{"id":"nfe-2","kind":"invoice","deadline":"2027-01-09T12:00:00Z","revision":2,"content":"<b2/>"}
  \{"id":"dev-1","kind":"return","deadline":"2027-01-20T12:00:00Z","revision":3,"content":"<d3/>"}
  """

// Expects a run to exit with 0, and to print just these lines.
fn expect_run(time: Str, options: Str, lines: [Str]) {
  expect run_command(run_at(time, options)) == CommandResult { stdout: lines.join("\n") + "\n" }
}

test "with the sender down, documents are mended and their first revisions are then authorized"
    with scenarios {
  with_outbox(() => {
    write_file("documents", first_documents)
    missing = "needed, but not in the outbox: nfe-0"
    counts = "0 ready, 2 waiting, 2 unanswered, 0 authorized, 0 rejected"
    expect_run("10:00", "--documents documents", ["batch 1: 2 documents", missing, counts])
    expect_run("11:00", "", ["not yet taken by the sender: 1 file", missing, counts])

    // dev-1 skips a revision.
    write_file("documents", mended_documents)
    write_file(
      "responses",
      """
        \{"document":"nfe-1","batch":1,"outcome":"rejected","detail":"bad CFOP"}
        \{"document":"nfe-2","batch":1,"outcome":"rejected","detail":"bad CFOP"}
        """,
    )
    expect_run("11:01", "--documents documents --responses responses", [
      "batch 2: 3 documents",
      "not yet taken by the sender: 1 file",
      "0 ready, 1 waiting, 3 unanswered, 0 authorized, 0 rejected",
    ])

    write_file(
      "documents",
      """
        \{"id":"nfe-2","kind":"invoice","deadline":"2027-01-09T12:00:00Z","revision":3,"content":"<b3/>"}
        """,
    )
    write_file(
      "responses",
      `{"document":"nfe-2","batch":2,"outcome":"rejected","detail":"bad NCM"}`,
    )
    untaken = "not yet taken by the sender: 2 files"
    expect_run("11:02", "--documents documents --responses responses --max-open 0", [
      untaken,
      "1 ready, 1 waiting, 2 unanswered, 0 authorized, 0 rejected",
    ])

    write_file(
      "responses",
      """
        \{"document":"nfe-1","batch":1,"outcome":"authorized","detail":"135270000000001"}
        \{"document":"nfe-2","batch":1,"outcome":"authorized","detail":"135270000000002"}
        """,
    )
    older = "authorized in an older revision: nfe-1"
    blocking = "blocking rejections: nfe-2"
    last_counts = "0 ready, 1 waiting, 1 unanswered, 1 authorized, 1 rejected"
    expect_run("11:03", "--responses responses", [untaken, older, blocking, last_counts])

    // nfe-2 now holds revision 3, which the service has never seen.
    listed = read_file("box/blocking.json") else panic("a run writes it")
    expect json.encode(json.decode<List<dependencies.Blocker>>(listed))
      == `[{"document":"nfe-2","kind":"invoice","revision":2,"batch":2,"reason":"bad NCM",`
        + `"disputed":true,"earliest_deadline":"2027-01-20T12:00:00.000Z","blocks":["cce-2"]}]`

    write_file("box/outgoing/notes.txt", "not a request\n")
    expect_run("12:00", "--responses responses", [untaken, blocking, last_counts])
    expect run_command("status box") == CommandResult {
      stdout: """
        DOCUMENT  KIND        DEADLINE              STANDING    DETAIL
        nfe-1     invoice     2027-01-09T12:00:00Z  authorized  batch 1: 135270000000001 (for revision 1, and not 2)
        nfe-2     invoice     2027-01-09T12:00:00Z  rejected    batch 2: bad NCM (disputed by a late authorization)
        cce-2     correction  2027-01-20T12:00:00Z  waiting     needs nfe-2 (rejected)
        dev-1     return      2027-01-20T12:00:00Z  unanswered  batch 2

        """,
    }
  })
}

// Gives each of these documents an issuer.
fn issued_by(issuer: Str, lines: Str) -> Text {
  lines.replace(`"kind"`, "\"issuer\":\"{issuer}\",\"kind\"")
}

// A line of input for a document that's due at noon on this day of January.
fn document_line(id: Str, issuer: Str?, kind: Str, day: Int, more: Str = "") -> Text {
  line =
    "\{\"id\":\"{id}\",\"kind\":\"{kind}\",\"deadline\":\"2027-01-{day.zero_pad(2)}T12:00:00Z\","
      + "{more}\"content\":\"<{id}/>\"}\n"
  if issuer is some(name) { issued_by(name, line) } else { line }
}

fn write_documents(lines: [Text]) { write_file("documents", lines.join("")) }

fn waiting_batch(number: Int) -> Batch {
  path = "box/outgoing/{Name { batch: number }.file_name()}"
  json.decode<Batch>(read_file(path) else panic("the batch is missing"))
}

test "with the sender down, several customers' documents are limited, held and revised"
    with scenarios {
  with_outbox(() => {
    write_documents([
      document_line("a1", "acme", "invoice", 13),
      document_line("b1", "beta", "invoice", 20),
      document_line("a2", "acme", "return", 10),
      document_line("a3", "acme", "invoice", 14),
      document_line("ac", "acme", "correction", 11),
      document_line("n1", none, "invoice", 15),
      document_line("bc", "beta", "cancellation", 9, `"depends_on":["b1"],`),
      document_line("gr", "gama", "return", 18, `"depends_on":["a1"],`),
    ])
    expect_run("10:02", "--documents documents --batch-size 2 --max-open 2", [
      "batch 1 for beta: 1 document",
      "batch 2 for acme: 2 documents",
      "issuers held back: acme",
      "3 ready, 2 waiting, 3 unanswered, 0 authorized, 0 rejected",
    ])

    write_documents([document_line("nc", none, "correction", 16)])
    expect_run("10:03", "--documents documents --max-open-per-issuer 2", [
      "batch 3 for acme: 1 document",
      "batch 4: 1 document",
      "batch 5: 1 document",
      "not yet taken by the sender: 2 files",
      "issuers held back: acme",
      "1 ready, 2 waiting, 6 unanswered, 0 authorized, 0 rejected",
    ])
    expect waiting_batch(2) is Batch { issuer: some("acme"), address: :invoices, .. }
    expect waiting_batch(3) is Batch { issuer: some("acme"), address: :events, .. }
    expect waiting_batch(4) is Batch { issuer: none, address: :invoices, .. }

    write_documents([
      document_line("a1", "beta", "invoice", 13, `"revision":2,`),
      document_line("a3", "gama", "invoice", 14, `"revision":2,`),
      document_line("a4", "acme", "invoice", 12),
      document_line("n1", "gama", "invoice", 15, `"revision":2,`),
    ])
    write_file(
      "responses",
      """
        \{"document":"b1","batch":1,"outcome":"authorized","detail":"135270000000001"}
        \{"document":"a2","batch":2,"outcome":"authorized","detail":"135270000000002"}
        \{"document":"a1","batch":2,"outcome":"rejected","detail":"bad CFOP"}
        \{"document":"n1","batch":4,"outcome":"rejected","detail":"no issuer"}

        """,
    )
    holds = "--hold acme --hold beta --hold zeta"
    result = run_command(run_at("10:04", "--documents documents --responses responses {holds}"))
    expect result.exit_code == 1 and result.stderr.starts_with("outbox: refused document a1: ")
    expect result.stdout == """
      batch 6 for gama: 2 documents
      not yet taken by the sender: 5 files
      blocking rejections: a1
      issuers held back: beta, acme
      2 ready, 1 waiting, 4 unanswered, 2 authorized, 1 rejected

      """

    listed = read_file("box/blocking.json") else panic("a run writes it")
    expect json.decode<List<dependencies.Blocker>>(listed)
      is [dependencies.Blocker { document: "a1", issuer: some("acme"), .. }]
    expect run_command("status box") == CommandResult {
      stdout: """
        DOCUMENT  ISSUER  KIND          DEADLINE              STANDING    DETAIL
        a1        acme    invoice       2027-01-13T12:00:00Z  rejected    batch 2: bad CFOP
        b1        beta    invoice       2027-01-20T12:00:00Z  authorized  batch 1: 135270000000001
        a2        acme    return        2027-01-10T12:00:00Z  authorized  batch 2: 135270000000002
        a3        gama    invoice       2027-01-14T12:00:00Z  unanswered  batch 6
        ac        acme    correction    2027-01-11T12:00:00Z  unanswered  batch 3
        n1        gama    invoice       2027-01-15T12:00:00Z  unanswered  batch 6
        bc        beta    cancellation  2027-01-09T12:00:00Z  ready
        gr        gama    return        2027-01-18T12:00:00Z  waiting     needs a1 (rejected)
        nc        -       correction    2027-01-16T12:00:00Z  unanswered  batch 5
        a4        acme    invoice       2027-01-12T12:00:00Z  ready

        """,
    }

    events = List.filled_by(20, i => document_line("e{i + 1}", "beta", "correction", 17))
    write_documents([document_line("a1", "acme", "invoice", 13, `"revision":2,`)] + events)
    expect_run("10:06", "--documents documents", [
      "batch 7 for beta: 20 documents",
      "batch 8 for acme: 2 documents",
      "batch 9 for beta: 1 document",
      "not yet taken by the sender: 6 files",
      "0 ready, 1 waiting, 27 unanswered, 2 authorized, 0 rejected",
    ])

    expect run_command("status box --issuer gama") == CommandResult {
      stdout: """
        DOCUMENT  ISSUER  KIND     DEADLINE              STANDING    DETAIL
        a3        gama    invoice  2027-01-14T12:00:00Z  unanswered  batch 6
        n1        gama    invoice  2027-01-15T12:00:00Z  unanswered  batch 6
        gr        gama    return   2027-01-18T12:00:00Z  waiting     needs a1 (unanswered)

        """,
    }

    expect run_command("status box --issuer zeta")
      == CommandResult { exit_code: 2, stderr: "outbox: the outbox has no issuer zeta\n" }
  })
}

// As `expect_run`, and expects blocking.json to list nothing.
fn expect_unblocked_run(time: Str, options: Str, lines: [Str]) {
  expect_run(time, options, lines)
  expect read_file("box/blocking.json") == "[]\n"
}

test "with the sender down, customers drop sales and rejections, and then revise some"
    with scenarios {
  with_outbox(() => {
    write_documents([
      document_line("a1", "acme", "invoice", 10),
      document_line("a2", "acme", "invoice", 9),
      document_line("a3", "acme", "invoice", 11),
      document_line("ac", "acme", "correction", 20, `"depends_on":["a1"],`),
      document_line("ax", "acme", "cancellation", 8, `"depends_on":["a3"],`).replace("T12", "T11"),
      document_line("b1", "beta", "invoice", 9).replace("T12", "T18"),
      document_line("br", "beta", "return", 21, `"depends_on":["gone"],`),
    ])
    expect_unblocked_run(
      "10:02",
      "--documents documents --withdraw a2 --withdraw ax --max-open 1",
      [
        "batch 1 for beta: 1 document",
        "needed, but not in the outbox: gone",
        "issuers held back: acme",
        "2 ready, 2 waiting, 1 unanswered, 0 authorized, 0 rejected, 2 withdrawn",
      ],
    )
    expect_unblocked_run("10:03", "--documents documents --withdraw br", [
      "batch 2 for acme: 2 documents",
      "not yet taken by the sender: 1 file",
      "0 ready, 1 waiting, 3 unanswered, 0 authorized, 0 rejected, 3 withdrawn",
    ])
    expect waiting_batch(2).documents.map(sent => sent.id) == ["a1", "a3"]

    write_file(
      "responses",
      """
        \{"document":"a1","batch":2,"outcome":"rejected","detail":"bad tax code"}
        \{"document":"a3","batch":2,"outcome":"authorized","detail":"135270000000003"}
        \{"document":"b1","batch":1,"outcome":"rejected","detail":"unknown buyer"}
        """,
    )
    untaken = "not yet taken by the sender: 2 files"
    needed = "needed, but withdrawn: a1"
    expect_unblocked_run("10:04", "--responses responses --withdraw a1 --withdraw a2", [
      untaken,
      needed,
      "0 ready, 1 waiting, 0 unanswered, 1 authorized, 1 rejected, 4 withdrawn",
    ])

    expect run_command(run_at("10:05", "--withdraw a3 --withdraw nfe-404 --withdraw b1"))
      == CommandResult {
        exit_code: 1,
        stdout: "{untaken}\n{needed}\n"
          + "0 ready, 1 waiting, 0 unanswered, 1 authorized, 0 rejected, 5 withdrawn\n",
        stderr: """
          outbox: refused the withdrawal of a3: it's authorized, so it can't be withdrawn
          outbox: refused the withdrawal of nfe-404: the outbox has no such document

          """,
      }

    expect read_file("box/blocking.json") == "[]\n"
    expect run_command("status box") == CommandResult {
      stdout: """
        DOCUMENT  ISSUER  KIND          DEADLINE              STANDING    DETAIL
        a1        acme    invoice       2027-01-10T12:00:00Z  withdrawn
        a2        acme    invoice       2027-01-09T12:00:00Z  withdrawn
        a3        acme    invoice       2027-01-11T12:00:00Z  authorized  batch 2: 135270000000003
        ac        acme    correction    2027-01-20T12:00:00Z  waiting     needs a1 (withdrawn)
        ax        acme    cancellation  2027-01-08T11:00:00Z  withdrawn
        b1        beta    invoice       2027-01-09T18:00:00Z  withdrawn
        br        beta    return        2027-01-21T12:00:00Z  withdrawn

        """,
    }

    write_documents([
      document_line("a1", "acme", "invoice", 10, `"revision":2,`).replace("/>", " mended/>"),
      document_line("a2", "acme", "invoice", 9, `"revision":2,`).replace("/>", " mended/>"),
    ])
    expect_unblocked_run("10:07", "--documents documents", [
      "batch 3 for acme: 2 documents",
      untaken,
      "0 ready, 1 waiting, 2 unanswered, 1 authorized, 0 rejected, 3 withdrawn",
    ])
    expect waiting_batch(3).documents.map(sent => "{sent.id} {sent.revision}") == ["a2 2", "a1 2"]

    write_file("responses", `{"document":"a1","batch":3,"outcome":"rejected","detail":"bad total"}`)
    expect_unblocked_run("10:08", "--responses responses --withdraw ac", [
      "not yet taken by the sender: 3 files",
      "0 ready, 0 waiting, 1 unanswered, 1 authorized, 1 rejected, 4 withdrawn",
    ])
  })
}

// A line of input for this revision of an invoice.
fn invoice(id: Str, revision: Int = 1) -> Text {
  document_line(id, none, "invoice", 10, "\"revision\":{revision},")
}

// A line of input that answers this request. It has no `detail` unless one is given.
fn answer(id: Str, batch: Int, query: Int, outcome: Str, detail: Str = "") -> Text {
  more = if detail.is_empty() { "" } else { ",\"detail\":\"{detail}\"" }
  "\{\"document\":\"{id}\",\"batch\":{batch},\"query\":{query},\"outcome\":\"{outcome}\"{more}}\n"
}

fn blocking_reasons() -> List<Text> {
  listed = read_file("box/blocking.json") else panic("a run writes it")
  json.decode<List<dependencies.Blocker>>(listed).map(one => "{one.document}: {one.reason}")
}

test "with the sender down, dropped sales are authorized and missing details come later"
    with scenarios {
  with_outbox(() => {
    write_documents(
      ["a1", "a2", "a3", "a4", "a5", "b1"].map(id => invoice(id)) + [
        document_line("ac", none, "correction", 20, `"depends_on":["a1"],`),
        document_line("bc", none, "correction", 20, `"depends_on":["b1"],`),
      ]
    )
    expect_run("10:02", "--documents documents", [
      "batch 1: 6 documents",
      "0 ready, 2 waiting, 6 unanswered, 0 authorized, 0 rejected",
    ])

    write_documents([invoice("a4", 2).replace("/>", " mended/>")])
    write_file(
      "responses",
      [
        answer("a1", 1, 0, "rejected", "unknown buyer"),
        answer("a2", 1, 0, "rejected", "unknown buyer"),
        answer("a3", 1, 0, "authorized"),
        answer("a4", 1, 0, "rejected", "bad tax code"),
        answer("a5", 1, 0, "authorized", "135270000000005"),
        answer("a5", 1, 0, "authorized"),
        answer("b1", 1, 0, "rejected"),
      ].join(""),
    )
    (blocking, needed) = ("blocking rejections: b1", "needed, but withdrawn: a1")
    withdrawals = "--withdraw a4 --withdraw a2 --withdraw a1"
    expect_run("10:03", "--documents documents --responses responses {withdrawals}", [
      "not yet taken by the sender: 1 file",
      blocking,
      needed,
      "0 ready, 2 waiting, 0 unanswered, 2 authorized, 1 rejected, 3 withdrawn",
    ])

    write_documents([invoice("a2", 2).replace("/>", " mended/>")])
    expect_run("10:04", "--documents documents", [
      "batch 2: 1 document",
      "not yet taken by the sender: 1 file",
      blocking,
      needed,
      "0 ready, 2 waiting, 1 unanswered, 2 authorized, 1 rejected, 2 withdrawn",
    ])

    write_file(
      "responses",
      [
        answer("a4", 1, 0, "authorized", "135270000000004"),
        answer("a1", 1, 0, "authorized", "135270000000001"),
        answer("a2", 2, 0, "authorized", "135270000000002"),
        answer("a3", 1, 0, "authorized", "135270000000003"),
        answer("b1", 1, 0, "rejected", "bad NCM"),
      ].join(""),
    )
    counts = "0 ready, 1 waiting, 1 unanswered, 5 authorized, 1 rejected"
    expect_run("10:05", "--responses responses", [
      "batch 3: 1 document",
      "not yet taken by the sender: 2 files",
      "authorized in an older revision: a4",
      "authorized though withdrawn: a1, a4",
      blocking,
      counts,
    ])
    expect waiting_batch(3).documents.map(sent => sent.id) == ["ac"]
    expect blocking_reasons() == ["b1: bad NCM"]

    status = CommandResult {
      stdout: """
        DOCUMENT  KIND        DEADLINE              STANDING    DETAIL
        a1        invoice     2027-01-10T12:00:00Z  authorized  batch 1: 135270000000001 (was withdrawn)
        a2        invoice     2027-01-10T12:00:00Z  authorized  batch 2: 135270000000002
        a3        invoice     2027-01-10T12:00:00Z  authorized  batch 1: 135270000000003
        a4        invoice     2027-01-10T12:00:00Z  authorized  batch 1: 135270000000004 (for revision 1, and not 2) (was withdrawn)
        a5        invoice     2027-01-10T12:00:00Z  authorized  batch 1: 135270000000005
        b1        invoice     2027-01-10T12:00:00Z  rejected    batch 1: bad NCM
        ac        correction  2027-01-20T12:00:00Z  unanswered  batch 3
        bc        correction  2027-01-20T12:00:00Z  waiting     needs b1 (rejected)

        """,
    }

    expect run_command("status box") == status

    write_file(
      "responses",
      [
        answer("a1", 1, 0, "authorized"),
        answer("a3", 1, 0, "authorized", "135270000000009"),
        answer("a4", 1, 0, "authorized", "135270000000004"),
        answer("b1", 1, 0, "rejected"),
      ].join(""),
    )
    expect_run("10:07", "--responses responses", [
      "not yet taken by the sender: 3 files",
      blocking,
      counts,
    ])
    expect blocking_reasons() == ["b1: bad NCM"]
    expect run_command("status box") == status
  })
}

test "with the sender down, a run names its own late authorizations, and no earlier run's"
    with scenarios {
  with_outbox(() => {
    needs = `"depends_on":["g1","g2","g3","g4","g5","g6"],`
    write_file("invoices", ["a1", "a2", "w1", "w2", "m1"].map(id => invoice(id)).join(""))
    write_documents([
      document_line("x", none, "correction", 20, `"depends_on":["y"],`),
      document_line("y", none, "correction", 20, `"depends_on":["x"],`),
      document_line("z", none, "return", 20, needs),
    ])
    expect_run("10:02", "--documents invoices --documents documents", [
      "batch 1: 5 documents",
      "needed, but not in the outbox: g1, g2, g3, g4, g5 and 1 more",
      "in a cycle of dependencies: x, y",
      "0 ready, 3 waiting, 5 unanswered, 0 authorized, 0 rejected",
    ])

    write_documents(
      ["a1", "a2", "m1"].map(id => invoice(id, 2))
        + [document_line("x", none, "correction", 20, `"revision":2,`)]
    )
    rejections = ["a1", "a2", "w1", "w2", "m1"].map(id => answer(id, 1, 0, "rejected", "bad NCM"))
    write_file("responses", rejections.join(""))
    input = "--documents documents --responses responses"
    expect_run("10:03", "{input} --withdraw w1 --withdraw w2 --withdraw z", [
      "batch 2: 3 documents",
      "batch 3: 1 document",
      "not yet taken by the sender: 1 file",
      "0 ready, 1 waiting, 4 unanswered, 0 authorized, 0 rejected, 3 withdrawn",
    ])
    expect waiting_batch(3).documents.map(sent => sent.id) == ["x"]

    write_documents([invoice("m1", 3)])
    write_file(
      "responses",
      answer("a1", 1, 0, "authorized", "135270000000001")
        + answer("w1", 1, 0, "authorized", "135270000000002")
        + answer("m1", 2, 0, "rejected", "bad CFOP"),
    )
    write_file(
      "unasked",
      answer("x", 3, 0, "not_received") + answer("x", 3, 1, "authorized", "135270000000009"),
    )
    expect run_command(run_at("10:04", "{input} --responses unasked")) == CommandResult {
      exit_code: 1,
      stdout: """
        batch 4: 1 document
        not yet taken by the sender: 3 files
        authorized in an older revision: a1
        authorized though withdrawn: w1
        0 ready, 1 waiting, 3 unanswered, 2 authorized, 0 rejected, 2 withdrawn

        """,
      stderr: """
        outbox: refused the response about x in batch 3: no such query has asked about the document
        outbox: refused the response about x in batch 3: only the answer to a query can say not_received

        """,
    }

    expect waiting_batch(4).documents.map(sent => sent.id) == ["m1"]

    // The good line isn't taken either.
    saved = read_file_bytes("box/state")
    write_file(
      "responses",
      answer("x", 3, 0, "authorized", "135270000000009")
        + answer("a2", 2, 0, "authorized", "null").replace(`"null"`, "null"),
    )
    result = run_command(run_at("10:05", "--responses responses"))
    expect result.exit_code == 2 and result.stdout == "" and result.stderr.contains("detail")
    expect read_file_bytes("box/state") == saved

    // An earlier run named a1 and w1.
    write_file(
      "responses",
      [
        answer("m1", 1, 0, "authorized", "135270000000005"),
        answer("m1", 4, 0, "authorized", "135270000000007"),
        answer("m1", 2, 0, "authorized", "135270000000006"),
        answer("w2", 1, 0, "authorized", "135270000000004"),
        answer("a2", 1, 0, "authorized", "135270000000003"),
      ].join(""),
    )
    expect_run("10:06", "--responses responses", [
      "not yet taken by the sender: 4 files",
      "authorized in an older revision: a2, m1",
      "authorized though withdrawn: w2",
      "0 ready, 1 waiting, 1 unanswered, 5 authorized, 0 rejected, 1 withdrawn",
    ])

    expect run_command("init box") == CommandResult {}
    expect run_command("status box") == CommandResult {
      stdout: """
        DOCUMENT  KIND        DEADLINE              STANDING    DETAIL
        a1        invoice     2027-01-10T12:00:00Z  authorized  batch 1: 135270000000001 (for revision 1, and not 2)
        a2        invoice     2027-01-10T12:00:00Z  authorized  batch 1: 135270000000003 (for revision 1, and not 2)
        w1        invoice     2027-01-10T12:00:00Z  authorized  batch 1: 135270000000002 (was withdrawn)
        w2        invoice     2027-01-10T12:00:00Z  authorized  batch 1: 135270000000004 (was withdrawn)
        m1        invoice     2027-01-10T12:00:00Z  authorized  batch 4: 135270000000007 (revisions 1 and 2 and 3 were each reported as authorized)
        x         correction  2027-01-20T12:00:00Z  unanswered  batch 3
        y         correction  2027-01-20T12:00:00Z  waiting     needs x (unanswered)
        z         return      2027-01-20T12:00:00Z  withdrawn

        """,
    }
  })
}
