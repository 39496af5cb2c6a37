// When a batch is queried, and how that depends on the sender's pace.
import io
import random
import sim
import tasks
import server/scenarios { main_host, remove_file, run_command, write_file }
import ../requests { Name }
import ./harness {
  answer, granted, input_file, lost, outgoing, printed, run, sale, status, take_request,
  with_outbox,
}

with scenarios

test "after an outage, a document is queried and only then sent again" {
  with_outbox(() => {
    _ = run("10:00", sale(), sender: :up)
    expect run("10:04").stdout.starts_with("0 ready")
    expect run("10:05").stdout.starts_with("query 1 about batch 1: 1 document\n0 ")
    expect status("inv-1").ends_with("batch 1: 1 query so far\n")
    expect take_request(1, query: 1)
      == `{"batch":1,"query":1,"written_at":"2027-01-08T10:05:00.000Z","documents":["inv-1"]}`
        + "\n"

    expect run("10:30", responses: [lost], sender: :up).stdout.starts_with("batch 2: 1 ")

    // The same answer says nothing about the new batch.
    expect run("10:31", responses: [lost]).stdout.starts_with("0 ready")
  })
}

test "the wait for an answer starts at the first run that finds the request taken" {
  with_outbox(() => {
    _ = run("10:00", sale())
    _ = run("11:00")
    expect outgoing() == ["batch-000001.json"]

    _ = take_request(1)
    for time in ["11:02", "11:06"] { _ = run(time) }
    expect outgoing() == []

    // The same goes for the query.
    for time in ["11:07", "15:00"] {
      _ = run(time)
      expect outgoing() == ["query-000001-001.json"]
    }

    _ = take_request(1, query: 1)
    for time in ["15:02", "15:06"] { _ = run(time) }
    expect outgoing() == []
    _ = run("15:07")
    expect outgoing() == ["query-000001-002.json"]
  })
}

test "a wait that started far ahead of the clock ends at once" {
  with_outbox(() => {
    _ = run("23:00", sale(), sender: :up)
    expect run("10:00").stdout.starts_with("query 1 about batch 1")

    // But a request that's still in outgoing/ has no wait to end.
    _ = run("01:00")
    expect outgoing() == ["query-000001-001.json"]
  })
}

// This one goes by the machine's clock, so its runs are given no time.
test "the wait doesn't start before the sender has the request, however slow the run" {
  with_outbox(() => {
    _ = run_command("run box {input_file("--documents", sale())}")
    operation = each(1..=70)
    (_, taken_at) = sim.pause_at_file_operation(
      operation,
      4m,
      () => run_command("run box"),
      _ => {
        _ = tasks.sleep(3m)
        remove_file("box/outgoing/batch-000001.json")
        Clock.now()
      },
    )

    if operation == 70 { expect taken_at is none }  // So no operation was left out.
    if taken_at is some(time) {
      expect run_command("run box --now {time + 299s}").exit_code == 0
      expect outgoing() == []
    }
  })
}

test "a run counts the requests that it found in outgoing/, after its own" {
  with_outbox(() => {
    write_file("box/outgoing/notes.txt", "")
    _ = run("10:00", sale(1) + sale(2), options: "--batch-size 1")
    _ = take_request(1)
    expect run("10:01").stdout.starts_with("not yet taken by the sender: 1 file\n0")

    // Batch 2 doesn't hold back the query about batch 1.
    expect run("10:06", sale(3)) == printed([
      "batch 3: 1 document",
      "query 1 about batch 1: 1 document",
      "not yet taken by the sender: 1 file",
      "0 ready, 3 waiting, 3 unanswered, 0 authorized, 0 rejected",
    ])
    expect run("10:07").stdout.starts_with("not yet taken by the sender: 3 files\n")
  })
}

// What the provider can see of one batch, from outside the outbox.
data SeenBatch { query_count: Size = 0, gone_since: Int? = none, is_in_doubt: Bool = true }

fn is_about(file_name: Str, batch: Int) -> Bool { file_name.contains("-00000{batch}") }

// Runs at this minute past ten, and expects a query about just the batches whose wait is over.
fn check_run(edit batches: List<SeenBatch>, minute: Int, responses: [Text]) {
  untaken = outgoing() + main_host().run_function(() => io.list_names("box/staged"))
  var expected = copy untaken
  for index in 0..batches.size {
    edit seen = batches[index]
    if untaken.any(name => is_about(name, index + 1)) {
      seen.gone_since = none
      continue
    }

    since = seen.gone_since else minute
    seen.gone_since = since
    if seen.is_in_doubt and minute - since >= 5 {
      seen.query_count += 1
      seen.gone_since = none
      expected.push(Name { batch: index + 1, query: seen.query_count }.file_name())
    }
  }

  expect run("{10 + minute / 60}:{(minute % 60).zero_pad(2)}", [], responses).exit_code == 0
  expect outgoing() == expected.sorted()
}

test "a batch in doubt is queried just when the sender has had its requests for the whole wait" (
  seed: u64,
) {
  with_outbox(() => {
    _ = run("10:00", sale(1) + sale(2), options: "--batch-size 1")

    var rng = random.new(seed), batches = List.filled(2, SeenBatch {}), minute = 0
    var unheard: List<Text> = [granted, answer("inv-1", 1, 1, "rejected")]
    for _ in 0..16 {
      // The sender takes a request or leaves it, or else a crash had held it up.
      for name in outgoing() {
        match rng.below(4) {
          0 | 1 => remove_file("box/outgoing/{name}")
          2 => main_host().run_function(() => io.rename("box/outgoing/{name}", "box/staged/{name}"))
          else => {}
        }
      }

      // Batch 1 is rejected in its first query, and is later disputed.
      var responses = List<Text>()
      if batches[0].query_count > 0 and rng.below(3) == 0 and unheard.pop() is some(line) {
        responses.push(line)
        batches[0].is_in_doubt = line == granted
      }

      minute += rng.below(7)
      check_run(edit batches, minute, responses)
    }
  })
}
