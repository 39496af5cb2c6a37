// What a run hands to the sender, for the tax service.
import json { Json }
import ./documents { Address, Document, Id, Issuer, Ordinal }

pub data Batch {
  batch: Ordinal,
  issuer: Issuer?,
  address: Address,
  written_at: Moment,
  documents: List<Document>,
}

// Asks what became of these documents of a batch. Each batch's queries are numbered from 1.
pub data Query {
  batch: Ordinal,
  query: Ordinal,
  issuer: Issuer?,  // the batch's, whatever its documents have by now
  written_at: Moment,
  documents: List<Id>,
}

// Whether the service takes all of its documents in one call, for its issuer and at its address.
pub spec fn Batch.is_one_call(self) -> Bool {
  (@address is :invoices or @documents.size <= 20) and every document in @documents {
    document.issuer == @issuer and match document.kind {
      :invoice | :return_note => @address is :invoices
      :correction | :cancellation => @address is :events
    }
  }
}

pub Batch is Json
pub Query is Json

// Says which request a file holds. As in a response, query 0 is the batch itself.
pub data Name { batch: Ordinal, query: Size = 0 }

pub data File { name: Name, contents: Text }

pub fn Batch.file(self) -> File {
  claim result.name == Name { batch: @batch } and json.means(result.contents, self)

  File { name: Name { batch: @batch }, contents: json.encode(self) + "\n" }
}

pub fn Query.file(self) -> File {
  claim result.name == Name { batch: @batch, query: @query } and json.means(result.contents, self)

  File { name: Name { batch: @batch, query: @query }, contents: json.encode(self) + "\n" }
}

// Every batch's name sorts before any query's, so that a query doesn't overtake its batch.
pub fn Name.file_name(self) -> Text {
  batch = @batch.zero_pad(6)
  if @query == 0 { "batch-{batch}.json" } else { "query-{batch}-{@query.zero_pad(3)}.json" }
}

pub fn Name.from_file_name(text: Str) -> Name? {
  // Only the name that the outbox gives a request stands for it.
  claim if result is some(name) { name.file_name() == text }

  name = match (try text.strip_suffix(".json")).split('-').list() {
    ["batch", batch] => Name { batch: try Ordinal.of(try batch.to_int()) }
    ["query", batch, query] => Name {
      batch: try Ordinal.of(try batch.to_int()),
      query: try Size.of(try query.to_int()),
    }
    else => return none
  }

  if name.file_name() == text { name } else { none }
}

test "a file's name reads back" (name: Name) {
  expect Name.from_file_name(name.file_name()) == name
}
