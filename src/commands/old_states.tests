// The states that earlier releases saved, oldest first. Each is in Base64.
import codec
import server/scenarios { run_command, write_file }
import ./harness {
  alter_state, answer, failed, outgoing, printed, request, run, status, with_outbox,
}

with scenarios

// From the first release, which had no checksum. inv-1 is in batch 1, and ret-1 waits for it.
const first_release_state =
  "gg/dq+2hAn4Q6BoAHgAo3ASMZAZkRWludi0xg3MbiMb33aEGUw6dRRFsCIGOufjFAADgwMwE"
    + "AQHghlA7FkaJS3xT2F2OucCAO2AeANDaz6FkBkY8TkZlLz5FaW52LTEBRXJldC0xg3MbiMb3"
    + "3WDghlA7FkaJS3xT2F2OucBRN2FFaW52LTEeADCy7bVkBkFyRXJldC0xAQ=="

// From the last release without issuers. The sender has had batch 1 since 10:00, with both the
// invoice inv-1 and the correction cce-1.
const state_without_issuers =
  "b3V0Ym94IHN0YXRlIDEKgg/dq+2hAn4QEWAAHgAo3ASMZAZkRWludi0xg3MbiMb33aEHfAhTDp1FEWwIgY65"
    + "+MVAAADgwMwEAQHghlA7FkaJS3xT2F2OucCAO2AeANDaz6FkBkFpRWludi0xAUVjY2UtMYNzG4jG992hB3wI"
    + "Uw6dRRFsCIGOufjFQAAA4MDMBAEB4IZQOxZGiUt8U9hdjrnAVT5gHgDQ2s+hZAZBY0VjY2UtMQFDtrAhQL8O"
    + "bg=="

// From the last release without withdrawals. acme's inv-1 was rejected in batch 1.
const state_without_withdrawals =
  "b3V0Ym94IHN0YXRlIDEKgg/dq+2hA34QEWDZgwDgRGFjbWViRWludi0xg3MbiMb33aEHfAhTDp1FEWwIgY65"
    + "+MVAAADgwTieQAEB4IdQOxZGiUt8U9hd2YOOucCAO2AeANDaz6FkBkFpRWludi0xRGFjbWUBwCdZ3vHHUk0="

// From the last release with AttemptV1. Query 1 about batch 1 rejected a, and the batch's own
// authorization came late, so it's disputed. Revision 2 is in batch 2, which has had three queries.
// The second said `processing`.
const disputed_state =
  "b3V0Ym94IHN0YXRlIDEKgg/dq+2iA34QEWDZgwEeACjcBIxkBuAD4OBiQWGEcxstdYjG992iB3wIUw6dRRFs"
    + "CIGOufjFQQABAeDBOJ5DYmFkAQFAAgMAwMwEAgIA4IdQOxZGiUt8U9hd2YOOucCAO2AeADCy7bVkBkF4QWHg"
    + "AgWpdNiMzpFK"

fn with_old_state(base64: Str, scene: fn()) {
  with_outbox(() => {
    write_file("box/state", codec.from_base64(base64) else panic("it's Base64"))
    scene()
  })
}

test "the first release's state is still read, and the next run gives it a checksum" {
  with_old_state(first_release_state, () => {
    expect run("10:01") == printed(["0 ready, 1 waiting, 1 unanswered, 0 authorized, 0 rejected"])

    alter_state("<NFe/>", "<NFx/>")
    expect run_command("status box").exit_code == 2
  })
}

test "an earlier release's batch gets a whole wait, however long ago it was written" {
  with_old_state(first_release_state, () => {
    for time in ["11:00", "11:04"] { _ = run(time) }
    expect outgoing() == []
    _ = run("11:05")
    expect outgoing() == ["query-000001-001.json"]
  })
}

test "a first release's state that names a batch it doesn't have is refused" {
  with_old_state(first_release_state, () => {
    // This puts inv-1 in batch 2, though the state has only made batch 1.
    alter_state([4, 1, 1], [4, 1, 2])
    expect run("10:05") == failed("the state in box is damaged")
  })
}

test "an earlier release's batch has no issuer, and is queried whole though it mixes addresses" {
  with_old_state(state_without_issuers, () => {
    expect run("10:05").stdout.starts_with("query 1 about batch 1: 2 documents\n")
    expect request(1, query: 1) is some(query) and not query.contains("issuer")
  })
}

test "an earlier release's document isn't withdrawn, and can be" {
  with_old_state(state_without_withdrawals, () => {
    expect status().ends_with("rejected  batch 1\n")
    expect run("10:01", options: "--withdraw inv-1")
      == printed(["0 ready, 0 waiting, 0 unanswered, 0 authorized, 0 rejected, 1 withdrawn"])
  })
}

test "an earlier release's queries can be answered, and its processing still keeps a dispute open" {
  with_old_state(disputed_state, () => {
    responses: List<Text> = [answer("a", 2, 0, "rejected"), answer("a", 2, 1, "not_received")]
    result = run("10:00", [], responses, "--query-after 0s")
    expect result.exit_code == 0 and result.stdout.starts_with("query 4 about batch 2")
  })
}
