// What a run hands to the sender, for the tax service.
import json { Json }
import ./documents { Document, Ordinal }

pub data Batch { batch: Ordinal, written_at: Moment, documents: List<Document> }

pub Batch is Json

// Says which request a file holds.
pub data Name { batch: Ordinal }

pub data File { name: Name, contents: Text }

pub fn Batch.file(self) -> File {
  File { name: Name { batch: @batch }, contents: json.encode(self) + "\n" }
}

pub fn Name.file_name(self) -> Text { "batch-{@batch.zero_pad(6)}.json" }

pub fn Name.from_file_name(text: Str) -> Name? {
  digits = try (try text.strip_suffix(".json")).strip_prefix("batch-")
  Name { batch: try Ordinal.of(try digits.to_int()) }
}

test "a file's name reads back" (name: Name) {
  expect Name.from_file_name(name.file_name()) == name
}
