// A state that's missing, damaged or out of date.
import server/scenarios { read_file_bytes, remove_file, run_command, write_file }
import ../main
import ./harness { alter_state, failed, request, run, sale, saved_state, take_request, with_outbox }

with scenarios

test "a missing or damaged outbox is never taken for an empty one" {
  with_outbox(() => {
    expect run_command("run typo")
      == failed("\"typo\" has no outbox. To start one, use `outbox init`")

    write_file("box/state", "junk")
    expect run_command(each("run box", "status box", "init box"))
      == failed("the state in box is damaged")
  })
}

test "an outbox that lost its state can't be run or started afresh" {
  with_outbox(() => {
    _ = run("10:00", sale())
    remove_file("box/state")
    is_taken = each(false, true)
    if is_taken { _ = take_request(1) }

    missing = failed("the state in box is missing. Put it back, or documents may be sent twice")
    for command in ["run box", "init box", "status box"] { expect run_command(command) == missing }
    expect run("10:01", sale()) == missing

    expect read_file_bytes("box/state") is none
    expect (request(1) is none) == is_taken
  })
}

test "init refuses a folder with any trace of a run, and accepts other files" {
  (file, exit_code) = each(
    ("outgoing/batch-000001.json", 2),
    ("outgoing/query-000001-001.json", 2),
    ("staged/batch-000001.json", 2),
    ("blocking.json", 2),
    ("outgoing/.keep", 0),
    ("documents.jsonl", 0),
  )

  main.with_machine(() => {
    write_file("box/{file}", "")
    expect run_command("init box").exit_code == exit_code
  })
}

test "a state from an old backup doesn't overwrite a waiting batch" {
  with_outbox(() => {
    backup = saved_state()
    _ = run("10:00", sale())
    waiting = request(1)
    write_file("box/state", backup)

    expect run("10:01", sale())
      == failed("the state in box is older than outgoing/batch-000001.json")
    expect request(1) == waiting
  })
}

test "a document that was altered inside the state isn't sent" {
  with_outbox(() => {
    _ = run("10:00", sale(), options: "--max-open 0")
    alter_state("<inv-1 r1/>", "<inv-1 rx/>")
    expect run("10:01") == failed("the state in box is damaged")
    expect request(1) is none
  })
}
