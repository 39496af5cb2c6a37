// The folder that holds an outbox. Its file `state` has everything that the outbox remembers.
import bytes
import error
import io
import ./outbox { Outbox }

// Makes an empty outbox. One that's already there is left as it is.
pub fn create(dir: Path) {
  io.make_folders(dir)
  _lock = io.lock("{dir}/")
  save(dir, if io.exists("{dir}/state") { load(dir) } else { Outbox() })
}

// A missing state is an error. Starting afresh would send again what has already been sent.
pub fn load(dir: Path) -> Outbox {
  saved = io.read("{dir}/state") catch io.Error { reason: :missing, .. } {
    fail error.other("{dir} has no outbox. To start one, use `outbox init`")
  }

  bytes.try_decode<Outbox>(saved) else fail error.other("the state in {dir} is damaged")
}

// Loads the outbox, changes it and saves it, while other runs wait.
pub fn change(dir: Path, apply: fn(edit Outbox)) -> Outbox {
  _lock = io.lock("{dir}/") catch io.Error { reason: :missing, .. } {
    fail error.other("{dir} has no outbox. To start one, use `outbox init`")
  }

  var outbox = load(dir)
  apply(edit outbox)
  save(dir, outbox)
  outbox
}

fn save(dir: Path, outbox: Outbox) { io.save("{dir}/state", bytes.encode(outbox)) }
