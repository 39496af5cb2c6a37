// What the outbox remembers about one document.
import bytes { Bytes }
import ./documents { Document }

pub type Entry { pub readonly document: Document }

pub Entry is Bytes

// Why a line of input was refused. The rest of the run goes on without it.
pub table Refusal | message: Str {
  conflict        | "it differs from the document in the outbox"
}

pub fn Entry.new(take document: Document) -> Entry { Entry { document } }
