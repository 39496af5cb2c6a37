// Reading the documents and the responses that a run is given.
import server/scenarios { CommandResult, run_command, write_file }
import ./harness { answer, document, failed, input_file, printed, run, sale, status, with_outbox }

with scenarios

test "documents are remembered, and giving them twice changes nothing" {
  with_outbox(() => {
    for _ in 0..2 {
      expect run("10:00", sale()).exit_code == 0
      expect run_command("init box") == CommandResult {}
      expect status() == """
        DOCUMENT  KIND     DEADLINE              STANDING    DETAIL
        inv-1     invoice  2027-01-09T12:00:00Z  unanswered  batch 1
        ret-1     return   2027-01-10T12:00:00Z  waiting     needs inv-1 (unanswered)

        """
    }
  })
}

test "a different document under a known id is refused, and the rest are taken" {
  with_outbox(() => {
    clash: List<Text> = [sale()[0].replace("<inv-1 r1/>", "other"), document("ret-2", "return")]
    result = run("10:00", sale(), options: input_file("--documents", clash))
    expect result.exit_code == 1
    expect result.stderr.starts_with("outbox: refused document inv-1: it differs")
    expect status("ret-2").contains("ret-2")
  })
}

test "a malformed line stops the run before anything changes" {
  (from, to, reason) = each(
    ("depends_on", "depends", "2: depends isn't allowed"),
    (`["inv-1"]`, `["ret-1"]`, "can't depend on itself"),
    ("ret-1", "", "can't be empty"),
    (`"ret-1"`, `"ret-1","issuer":""`, "issuer"),
    ("return", "receipt", "kind"),
    ("2027-01-10T12:00:00Z", "soon", "deadline"),
  )

  with_outbox(() => {
    write_file("bad", sale().join("\n").replace(from, to))
    result = run("10:00", options: "--documents bad")
    expect result.exit_code == 2
    expect result.stderr.starts_with(`outbox: "bad": line 2: `) and result.stderr.contains(reason)
    expect run_command("status box inv-1") == failed("the outbox has no document inv-1")
  })
}

test "an optional field may be spelled out, and a file may be blank or lack its last line break" {
  with_outbox(() => {
    write_file("empty", each("", "\n \n"))
    write_file("full", document("a").replace(`"kind"`, `"issuer":null,"revision":1,"kind"`))
    expect run("10:00", [document("a")], options: "--documents full --documents empty") == printed([
      "batch 1: 1 document",
      "0 ready, 0 waiting, 1 unanswered, 0 authorized, 0 rejected",
    ])

    write_file("full", answer("a", 1, 0, "authorized").replace(`"outcome"`, `"query":0,"outcome"`))
    expect run("10:01", options: "--responses full --responses empty").exit_code == 0
    expect status().ends_with("authorized  batch 1\n")
  })
}
