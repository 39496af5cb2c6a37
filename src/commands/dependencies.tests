// Documents that wait for others.
import server/scenarios
import ./harness {
  answer, blocking, document, granted, printed, request, run, sale, status, take_request,
  with_outbox,
}

with scenarios

test "a return is sent once its invoice is authorized" {
  with_outbox(() => {
    expect run("10:00", sale()) == printed([
      "batch 1: 1 document",
      "0 ready, 1 waiting, 1 unanswered, 0 authorized, 0 rejected",
    ])
    expect request(2) is none
    _ = take_request(1)

    expect run("10:01", responses: [granted]) == printed([
      "batch 2: 1 document",
      "0 ready, 0 waiting, 1 unanswered, 1 authorized, 0 rejected",
    ])
    expect request(2)
      == `{"batch":2,"address":"invoices","written_at":"2027-01-08T10:01:00.000Z",`
        + `"documents":[{"id":"ret-1","kind":"return","revision":1,`
        + `"deadline":"2027-01-10T12:00:00.000Z","depends_on":["inv-1"],"content":"<ret-1 r1/>"}]}`
        + "\n"
    expect status("inv-1").ends_with("batch 1: 135270000000001\n")
  })
}

test "a rejection is listed as blocking until its document is revised" {
  with_outbox(() => {
    _ = run("10:00", sale())
    _ = run("10:01", responses: [answer("inv-1", 1, 0, "rejected", "bad NCM")])
    expect blocking()
      == `[{"document":"inv-1","kind":"invoice","revision":1,"batch":1,"reason":"bad NCM",`
        + `"disputed":false,"earliest_deadline":"2027-01-10T12:00:00.000Z","blocks":["ret-1"]}]`

    expect run("10:02", sale(revision: 2)).stdout.starts_with("batch 2: ")
    expect blocking() == "[]"
  })
}

test "a run names the dependencies that can't be met" {
  with_outbox(() => {
    stuck: List<Text> = [
      document("inv-1", needs: ["ret-1", "a", "b", "c", "d", "e\u{1b}", "f"]),
      document("ret-1", "return", needs: ["inv-1"]),
    ]

    expect run("10:00", stuck) == printed([
      "needed, but not in the outbox: a, b, c, d, e\u{FFFD} and 1 more",
      "in a cycle of dependencies: inv-1, ret-1",
      "0 ready, 2 waiting, 0 unanswered, 0 authorized, 0 rejected",
    ])
  })
}
