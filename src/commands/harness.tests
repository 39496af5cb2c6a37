// What the tests in this folder share. They run the real main on a simulated machine, whose outbox
// is in the folder `box`.
import io
import json
import xxh
import server/scenarios {
  CommandResult, main_host, read_file, read_file_bytes, remove_file, run_command, write_file,
}
import ../main
import ../requests { Batch, Name }

// Runs a scene on a machine that has an empty outbox.
pub fn with_outbox(scene: fn()) {
  main.with_machine(() => {
    expect run_command("init box") == CommandResult {}
    scene()
  })
}

// Runs a scene in which inv-1 went in batch 1 at 10:00, and was then queried this many times, every
// five minutes. The sender has taken all of that, and ret-1 is waiting.
pub fn with_queried_sale(query_count: Int, scene: fn()) {
  with_outbox(() => {
    _ = run("10:00", sale(), sender: :up)
    for query in 1..=query_count { _ = run("10:{(5 * query).zero_pad(2)}", sender: :up) }
    scene()
  })
}

// A line of input for a document. It leaves out each optional field that isn't given.
pub fn document(
  id: Str,
  kind: Str = "invoice",
  issuer: Str? = none,
  revision: Int = 1,
  deadline: Str = "2027-01-10T12:00:00Z",
  needs: [Text] = [],
) -> Text {
  var fields: List<Text> = [field("id", id)]
  if issuer is some(name) { fields.push(field("issuer", name)) }
  fields += [field("kind", kind), field("deadline", deadline)]
  if revision != 1 { fields.push("\"revision\":{revision}") }
  if not needs.is_empty() { fields.push("\"depends_on\":{json.encode(copy needs)}") }
  fields.push(field("content", "<{id} r{revision}/>"))
  "\{{fields.join(",")}}"
}

// A line of input that answers a batch, if `query` is 0, or else that query about it.
pub fn answer(id: Str, batch: Int, query: Int, outcome: Str, detail: Str = "") -> Text {
  var fields: List<Text> = [field("document", id), "\"batch\":{batch}"]
  if query != 0 { fields.push("\"query\":{query}") }
  fields.push(field("outcome", outcome))
  if not detail.is_empty() { fields.push(field("detail", detail)) }
  "\{{fields.join(",")}}"
}

fn field(name: Str, value: Text) -> Text { "\"{name}\":{json.encode(value)}" }

// A deadline on this day of January.
pub fn noon(day: Int) -> Text { "2027-01-{day.zero_pad(2)}T12:00:00Z" }

// The invoice inv-1 in this revision and its return ret-1, or the two with another number.
pub fn sale(number: Int = 1, issuer: Str? = none, revision: Int = 1) -> List<Text> {
  [
    document(
      "inv-{number}",
      issuer: issuer,
      revision: revision,
      deadline: "2027-01-09T09:00:00-03:00",
    ),
    document("ret-{number}", "return", issuer, needs: ["inv-{number}"]),
  ]
}

// Batch 1's own authorization of inv-1, and its first query's answer that it's lost.
pub const granted: Text = answer("inv-1", 1, 0, "authorized", "135270000000001")
pub const lost: Text = answer("inv-1", 1, 1, "not_received")

// What becomes of the requests in outgoing/ after a run.
pub type Sender =
  | down  // They stay there.
  | up    // They're taken at once, and a second run at the same time starts their waits.

// Runs at this time of day.
pub fn run(
  time: Str,
  documents: [Text] = [],
  responses: [Text] = [],
  options: Str = "",
  sender: Sender = :down,
) -> CommandResult {
  result = run_command(run_arguments(time, documents, responses, options))
  if sender is :up {
    for name in outgoing() { remove_file("box/outgoing/{name}") }
    expect run_command(run_arguments(time, options: "--max-open 0")).exit_code == 0
  }

  result
}

// The arguments of such a run, for a check that has to start it itself.
pub fn run_arguments(
  time: Str,
  documents: [Text] = [],
  responses: [Text] = [],
  options: Str = "",
) -> Text {
  var words: List<Text> = ["run box --now 2027-01-08T{time}:00Z"]
  if not documents.is_empty() { words.push(input_file("--documents", documents)) }
  if not responses.is_empty() { words.push(input_file("--responses", responses)) }
  "{words.join(" ")} {options}".trim()
}

// Writes these lines to a file of their own, and returns the option with that file's name.
pub fn input_file(option: Str, lines: [Text]) -> Text {
  text = lines.join("\n") + "\n"
  name = "input-{xxh.xxh64(text)}"
  write_file(name, text)
  "{option} {name}"
}

// How a run ends if it prints just these lines, and refuses just these things.
pub fn printed(lines: [Text], refused: [Text] = []) -> CommandResult {
  CommandResult {
    exit_code: if refused.is_empty() { 0 } else { 1 },
    stdout: lines.join("\n") + "\n",
    stderr: refused.map(what => "outbox: refused {what}\n").join(""),
  }
}

// How a command ends if it fails with this message.
pub fn failed(message: Str) -> CommandResult {
  CommandResult { exit_code: 2, stderr: "outbox: {message}\n" }
}

// What `status` prints, given these ids and options. It has to succeed.
pub fn status(arguments: Str = "") -> Text {
  result = run_command("status box {arguments}")
  expect result.exit_code == 0 and result.stderr == ""
  result.stdout
}

// The text of blocking.json, without the line breaks and the spaces that lay it out.
pub fn blocking() -> Text {
  text = read_file("box/blocking.json") else panic("a run writes it")
  expect text.ends_with("]\n")
  text.lines().map(line => line.trim().replace(`": `, `":`)).join("")
}

// The names of the files in outgoing/.
pub fn outgoing() -> List<Text> {
  main_host().run_function(() => io.list_names("box/outgoing"))
}

fn request_path(batch: Int, query: Int) -> Text {
  "box/outgoing/{Name { batch, query }.file_name()}"
}

// The text of a batch, or of a query about it, if that's in outgoing/.
pub fn request(batch: Int, query: Int = 0) -> Text? { read_file(request_path(batch, query)) }

pub fn waiting_batch(batch: Int) -> Batch {
  json.decode<Batch>(request(batch) else panic("the batch is missing"))
}

// Has the sender take just this request, and returns its text.
pub fn take_request(batch: Int, query: Int = 0) -> Text {
  text = request(batch, query) else panic("the request is missing")
  remove_file(request_path(batch, query))
  text
}

pub fn saved_state() -> List<u8> {
  read_file_bytes("box/state") else panic("the state is missing")
}

// Changes some bytes inside the state, and leaves any checksum as it was.
pub fn alter_state(from: [u8], to: [u8]) {
  expect saved_state().contains(from)
  write_file("box/state", saved_state().replace(from, to))
}
