// The command line. README.md describes the commands and their files.
import cli
import error
import io
import system
import ./documents { Document, Id, Issuer, Ordinal }
import ./folder
import ./inputs
import ./packing
import ./reports
import ./responses { Response }
import ./runs

// Keeps electronic invoices in a durable outbox until the tax service has authorized them.
type Command =
  | init(folder: cli.File)             // start an empty outbox
  | run(folder: cli.File, RunOptions)  // take in files, and write what's to be sent
  // show the standing of these documents, or of all
  | status(folder: cli.File, ids: List<Id>, StatusOptions)

data RunOptions {
  documents: List<cli.File>,  // documents to add, in JSON Lines
  responses: List<cli.File>,  // the tax service's responses, in JSON Lines
  withdraw: List<Id>,  // don't send this document, until a higher revision of it is given
  batch_size: Ordinal = 50,  // the most documents in one batch, which holds 20 events at most
  max_open: Size?,  // the most batches that may be unanswered at once. 0 holds every document
  max_open_per_issuer: Size?,  // the same, for each issuer
  hold: List<Issuer>,  // give this issuer no new batch in this run
  query_after: Duration = 5m,  // how long to wait for an answer before each status query
  now: Moment?,  // act as if it were this time, such as 2027-01-08T09:00:00-03:00
}

data StatusOptions {
  issuer: Issuer?,  // show only this issuer's documents
}

Command is cli.Cli
StatusOptions is cli.Cli { issuer as "--issuer ISSUER" }

RunOptions is cli.Cli {
  documents as "--documents FILE",
  responses as "--responses FILE",
  withdraw as "--withdraw ID",
  hold as "--hold ISSUER",
  now as "--now TIME"
}

// The sender gets nothing that the outbox could forget having sent.
claim before io.rename(_, _, _) { folder.save(_, _) returned _ }

claim never uses io.rename except [folder.hand_over]

claim before folder.hand_over(dir, name) {
  last folder.save(saved_in, saved) returned _ and saved_in == dir and saved.has_requested(name)
}

// A run starts from the state that was loaded and the input that was read, and happens once.
claim before runs.perform(outbox, input, _, _) {
  not runs.perform called
    and (last folder.load returned loaded and identical(outbox, loaded))
    and (last read_input returned given and input == given)
}

// It's told of every request that's in outgoing/ or was held up.
claim before runs.perform(_, _, untaken, _) {
  last folder.recover returned found and untaken == found.outgoing + found.held_up
}

// The clock is read after that, so that no wait starts before the sender has taken the request.
claim before Clock.now() { folder.recover returned _ }

// Nothing that the run wrote, or that a crash held up, is left out.
claim before folder.commit(_, _, held_up, files) {
  (last folder.recover returned found and held_up == found.held_up)
    and (last runs.perform returned output and files == output.files())
}

// The files that are staged are the run's requests, and no earlier run has used their numbers.
claim before folder.stage(_, file) {
  last runs.perform returned output
    and output.files().has(file)
    and last folder.load returned loaded
    and not loaded.has_requested(file.name)
}

// What's saved is just what the run left, which knows each of its requests, document by document.
// With no run, it's what was loaded, unless the folder has never held an outbox.
claim before folder.save(_, saved) {
  if runs.perform called {
    any runs.perform(left, _, _, _) returned output {
      identical(saved, left)
        and (every batch in output.batches { saved.knows_batch(batch) })
        and every query in output.queries { saved.knows_query(query) }
    }
  } else {
    (last folder.load returned loaded and identical(saved, loaded))
      or last folder.has_held_outbox returned false
  }
}

claim never uses files except [
  files.read,
  io.make_folders,
  folder.lock,
  folder.recover,
  folder.stage,
  folder.save,
  folder.hand_over,
  folder.list_blockers,
]

const exit_refused: u8 = 1  // Some of the input was refused, and the rest of the run was done.
const exit_failed: u8 = 2

fn read_input(options: RunOptions) -> runs.Input {
  runs.Input {
    documents: options.documents.flat_map(file => inputs.read_lines<Document>(file.path())),
    responses: options.responses.flat_map(file => inputs.read_lines<Response>(file.path())),
    withdrawals: options.withdraw,
    limits: packing.Limits {
      batch_size: options.batch_size,
      max_open: options.max_open,
      max_open_per_issuer: options.max_open_per_issuer,
      held: options.hold,
    },
    query_after: options.query_after,
  }
}

fn run(dir: Path, options: RunOptions) -> u8 {
  input = read_input(options)
  lock = folder.lock(dir)
  var outbox = folder.load(dir)
  untaken = folder.recover(dir, outbox)
  now = options.now else Clock.now()
  output = runs.perform(edit outbox, input, untaken.outgoing + untaken.held_up, now)
  folder.commit(dir, outbox, untaken.held_up, output.files())
  folder.list_blockers(dir, output.blockers)
  _ = take lock  // A slow reader of the summary shouldn't hold up other runs.

  for refusal in output.refusals { Log.line("outbox: refused {system.unquoted_line(refusal)}") }
  io.write_stdout(reports.summary(outbox, output, untaken.outgoing.size))
  if output.refusals.is_empty() { 0 } else { exit_refused }
}

fn show_status(dir: Path, ids: [Id], issuer: Issuer?) {
  outbox = folder.load(dir)
  for id in ids {
    if not outbox.entries.has(id) { fail error.other("the outbox has no document {id}") }
  }

  var shown = if ids.is_empty() { outbox.entries.keys() } else { copy ids }
  if issuer is some(name) {
    if not outbox.entries.any((_, entry) => entry.document.issuer == name) {
      fail error.other("the outbox has no issuer {name}")
    }

    shown.retain(id => outbox.entries[id].document.issuer == name)
  }

  io.write_stdout(reports.status(outbox, shown))
}

fn execute(command: Command) -> u8 {
  match command {
    :init(dir) => folder.create(dir.path())
    :run(dir, options) => return run(dir.path(), options)
    :status(dir, ids, options) => show_status(dir.path(), ids, options.issuer)
  }

  0
}

fn main() -> u8 {
  // A run that refuses anything never exits with 0.
  claim if last runs.perform returned output and not output.refusals.is_empty() { result != 0 }

  command = cli.read<Command>("outbox") catch e { return cli.report(e) }
  execute(command) catch e { io.report(exit_failed, "outbox: {e}") }
}
