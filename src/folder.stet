// The folder that holds an outbox:
//   state          everything that the outbox remembers
//   staged/        requests that aren't the sender's yet
//   outgoing/      requests for the sender, which may remove them
//   blocking.json  the rejections that are blocking other documents, as of the latest run
//
// A run stages its requests, saves the state and then moves them to outgoing/. Saving the state is
// what commits the run. So after a crash, a staged request that the state knows is still to be
// moved, and any other never happened. A request is moved only once, whatever the sender removes.
import error
import io
import json
import ./dependencies { Blocker }
import ./outbox { Outbox }
import ./requests { File, Name }
import ./state_file

// The requests that the sender hasn't taken, as a run finds them.
pub data Untaken {
  outgoing: List<Name>,
  held_up: List<Name>,  // committed, but left in staged/ by a run that was cut short
}

// Makes an empty outbox. One that's already there is left as it is.
pub fn create(dir: Path) {
  io.make_folders(dir)
  _lock = lock(dir)
  save(dir, if has_held_outbox(dir) { load(dir) } else { Outbox() })
}

// An empty outgoing/ doesn't count, since it may have been set up for the sender.
fn has_held_outbox(dir: Path) -> Bool {
  io.exists("{dir}/state")
    or io.exists("{dir}/staged")
    or io.exists("{dir}/blocking.json")
    or not waiting_requests(dir).is_empty()
}

// The requests that the sender hasn't taken yet.
fn waiting_requests(dir: Path) -> List<Name> {
  if not io.exists("{dir}/outgoing") { return [] }
  io.list_names("{dir}/outgoing").filter_map(file_name => Name.from_file_name(file_name))
}

// A missing state is an error. Starting afresh would send again what has already been sent.
pub fn load(dir: Path) -> Outbox {
  saved = io.read("{dir}/state") catch io.Error { reason: :missing, .. } {
    if not has_held_outbox(dir) { fail no_outbox(dir) }
    fail error.other("the state in {dir} is missing. Put it back, or documents may be sent twice")
  }

  state_file.decode(saved) else fail error.other("the state in {dir} is damaged")
}

// Keeps other runs out until the result is dropped.
pub fn lock(dir: Path) -> io.Lock {
  io.lock("{dir}/") catch io.Error { reason: :missing, .. } { fail no_outbox(dir) }
}

// Clears up after a run that was cut short, given the state that it left. It keeps just the
// staged requests that were committed, which the next commit hands over.
pub fn recover(dir: Path, outbox: Outbox) -> Untaken {
  claim never uses files except [files.read, io.make_folders, io.remove, io.sync]
  claim if succeeds {
    every name in result.held_up { outbox.has_requested(name) }
  }

  claim if succeeds {
    last waiting_requests(dir) returned names and every name in names { result.outgoing.has(name) }
  }

  waiting = Set.of(waiting_requests(dir))

  // Such a state would use the request's number again, and overwrite its file.
  if waiting.keys().first_where(name => not outbox.has_requested(name)) is some(unknown) {
    fail error.other("the state in {dir} is older than outgoing/{unknown.file_name()}")
  }

  io.make_folders("{dir}/staged")
  io.make_folders("{dir}/outgoing")

  // Finishes a move that was cut short, or a later power cut could bring its file back to staged/.
  io.sync("{dir}/outgoing")
  io.sync("{dir}/staged")

  var committed = List<Name>()
  for file_name in io.list_names("{dir}/staged") {
    // A power cut during a move can leave a file in both folders.
    if Name.from_file_name(file_name) is some(name)
        and outbox.has_requested(name)
        and not waiting.has(name) {
      committed.push(name)
    } else {
      io.remove("{dir}/staged/{file_name}")
    }
  }

  Untaken { outgoing: waiting.keys(), held_up: committed }
}

// Saves the outbox, and hands the sender the requests that were held up, and then the new ones.
pub fn commit(dir: Path, outbox: Outbox, held_up: [Name], files: [File]) {
  proved require every name in held_up { outbox.has_requested(name) }
  proved require every file in files { outbox.has_requested(file.name) }

  // Once the state knows a request, a crash can't lose its file.
  claim before save(_, _) {
    every file in files { stage(dir, file) returned _ }
  }

  claim if succeeds {
    (every name in held_up { hand_over(dir, name) returned _ })
      and every file in files { hand_over(dir, file.name) returned _ }
  }

  for file in files { stage(dir, file) }
  save(dir, outbox)
  for name in held_up { hand_over(dir, name) }
  for file in files { hand_over(dir, file.name) }
}

fn stage(dir: Path, file: File) {
  claim if succeeds {
    any io.save(_, data, _) returned _ { data == file.contents.bytes }
  }

  io.save("{dir}/staged/{file.name.file_name()}", file.contents)
}

fn hand_over(dir: Path, name: Name) {
  claim if succeeds { io.rename returned _ }

  io.rename("{dir}/staged/{name.file_name()}", "{dir}/outgoing/{name.file_name()}")
}

pub fn list_blockers(dir: Path, blockers: List<Blocker>) {
  io.save("{dir}/blocking.json", json.pretty(json.encode(blockers)) + "\n")
}

fn save(dir: Path, outbox: Outbox) {
  claim if succeeds {
    any io.save(_, data, durable) returned _ { durable and data == state_file.encode(outbox) }
  }

  io.save("{dir}/state", state_file.encode(outbox))
}

fn no_outbox(dir: Path) -> error.Error {
  error.other("{dir} has no outbox. To start one, use `outbox init`")
}
