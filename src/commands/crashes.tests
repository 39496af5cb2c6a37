// Runs that are cut short, and commands that run at the same time.
import file_details
import json
import sim
import tasks
import server/scenarios {
  check_all_or_nothing, check_concurrent, main_host, power_loss, run_command, write_file,
}
import ../requests { Batch }
import ./harness {
  granted, input_file, outgoing, printed, request, run, run_arguments, sale, take_request,
  with_outbox,
}

with scenarios

// Has the sender take each batch that it finds, and returns each as in "1: inv-1".
fn take_batches() -> List<Text> {
  var taken = List<Text>()
  for number in 1..=6 {
    if request(number) is none { continue }
    batch = json.decode<Batch>(take_request(number))
    taken.push("{batch.batch}: {batch.documents.map(sent => sent.id).join(" ")}")
  }

  taken
}

// The run that wrote batch 1 was cut short after it had saved the state, and left the batch in
// staged/. The scene is given the batch's text.
fn with_held_up_batch(scene: fn(Text)) {
  with_outbox(() => {
    _ = run("10:00", sale())
    batch = take_request(1)
    write_file("box/staged/batch-000001.json", batch)
    scene(batch)
  })
}

test "whatever fails, a run happens completely or not at all" {
  with_outbox(() => {
    _ = run("10:00", sale(), sender: :up)

    // It writes two batches and a query.
    command = run_arguments("10:05", sale(2) + sale(3), options: "--batch-size 1")
    check_all_or_nothing(command, reads: ["status box"])
  })
}

test "whatever fails, a run's withdrawals and its batches happen together or not at all" {
  with_outbox(() => {
    documents = sale(1, "acme") + sale(2, "Acme") + sale(3)
    expect run("10:00", documents, options: "--max-open 0").exit_code == 0
    command = run_arguments("10:01", options: "--withdraw inv-1 --withdraw inv-2")
    check_all_or_nothing(command, reads: ["status box"])
  })
}

test "after a kill or a failing disk, a sender that kept working has each document once" {
  with_outbox(() => {
    more = input_file("--documents", sale(2))
    command = run_arguments("10:00", sale(), options: "{more} --batch-size 1")

    // The sender looks while the run is going, and again after it. The fake disk's power cut can
    // undo half of a move, and once the sender has the file, no run can tell that from a kill
    // before the move (NOTES.md). So the power fails only afterwards.
    taken = simulate(except: [:power_loss], () => tasks.map_index(2, task => {
      if task == 0 { _ = run_command(command) } else { _ = tasks.sleep(1ms) }
      take_batches()
    }))

    expect run_command(command).exit_code == 0
    expect (taken[0] + taken[1] + take_batches()).sorted() == ["1: inv-1", "2: inv-2"]

    power_loss()
    expect run("10:01") == printed(["0 ready, 2 waiting, 2 unanswered, 0 authorized, 0 rejected"])
    expect take_batches() == []
  })
}

test "a crash's committed batch is handed over with a full wait, and its others are dropped" {
  with_held_up_batch(batch => {
    for name in ["batch-000002", "query-000001-001", "batch-1"] {
      write_file("box/staged/{name}.json", batch)
    }

    expect run("11:00").stdout.starts_with("0 ready")
    expect outgoing() == ["batch-000001.json"] and take_request(1) == batch

    // Once the sender has taken the batch, it doesn't come back.
    _ = run("11:00")
    expect run("11:05").stdout.starts_with("query 1 about batch 1")
    expect request(1) is none
  })
}

test "another program's file in outgoing/ isn't taken for a request" {
  with_held_up_batch(_ => {
    write_file("box/outgoing/{each("batch-1", "query-000001-000", "batch-7")}.json", "")
    expect run("10:01").exit_code == 0
    expect take_batches() == ["1: inv-1"]
  })
}

test "a batch that a power cut left in both folders is handed over once" {
  with_held_up_batch(_ => {
    main_host().run_function(() => {
      file_details.make_hard_link("box/staged/batch-000001.json", "box/outgoing/batch-000001.json")
    })

    for expected in ["1: inv-1", ""] {
      expect run("10:01").exit_code == 0
      expect take_batches().join(", ") == expected
    }
  })
}

test "three runs at once lose no document, and send each one once" {
  with_outbox(() => {
    common = input_file("--documents", sale())
    commands = List.filled_by(3, index => run_arguments("10:00", sale(index), options: common))
    results = simulate(only: [], () => tasks.map_index(3, index => run_command(commands[index])))

    expect results.all(result => result.exit_code == 0)
    sent = take_batches().flat_map(batch => batch.words().list()[1..].map(id => "{id}"))
    expect sent.sorted() == ["inv-0", "inv-1", "inv-2"]
    expect run("10:01") == printed(["0 ready, 3 waiting, 3 unanswered, 0 authorized, 0 rejected"])
  })
}

test "two commands at once act as if one ran after the other" {
  with_outbox(() => {
    other = each(
      run_arguments("10:01", responses: [granted]),
      run_arguments("10:01", sale()),
      run_arguments("10:01", sale(), options: "--withdraw inv-1"),
      "status box",
      "init box",
    )

    check_concurrent(run_arguments("10:00", sale()), other)
  })
}
