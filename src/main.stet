// The command line. README.md describes the commands and their files.
import cli
import error
import io
import system
import ./documents { Document, Id }
import ./folder
import ./inputs
import ./reports

// Keeps electronic invoices in a durable outbox until the tax service has authorized them.
type Command =
  | init(folder: cli.File)                   // start an empty outbox
  | run(folder: cli.File, RunOptions)        // take in files, and write what's to be sent
  | status(folder: cli.File, ids: List<Id>)  // show the standing of these documents, or of all

data RunOptions {
  documents: List<cli.File>,  // documents to add, in JSON Lines. May be repeated
}

Command is cli.Cli
RunOptions is cli.Cli { documents as "--documents FILE" }

const exit_refused: u8 = 1  // Some lines of input were refused, and the rest of the run was done.
const exit_failed: u8 = 2

fn run(dir: Path, options: RunOptions) -> u8 {
  documents = options.documents.flat_map(file => inputs.read_lines<Document>(file.path()))
  var refusals = List<Text>()
  _ = folder.change(dir, (edit outbox) => {
    for document in documents {
      outbox.add(document) catch e { refusals.push("document {document.id}: {e.message}") }
    }
  })

  for refusal in refusals { Log.line("outbox: refused {system.unquoted_line(refusal)}") }
  if refusals.is_empty() { 0 } else { exit_refused }
}

fn show_status(dir: Path, ids: [Id]) {
  outbox = folder.load(dir)
  for id in ids {
    if not outbox.entries.has(id) { fail error.other("the outbox has no document {id}") }
  }

  io.write_stdout(reports.status(outbox, if ids.is_empty() { outbox.entries.keys() } else { ids }))
}

fn execute(command: Command) -> u8 {
  match command {
    :init(dir) => folder.create(dir.path())
    :run(dir, options) => return run(dir.path(), options)
    :status(dir, ids) => show_status(dir.path(), ids)
  }

  0
}

fn main() -> u8 {
  command = cli.read<Command>("outbox") catch e { return cli.report(e) }
  execute(command) catch e { io.report(exit_failed, "outbox: {e}") }
}
