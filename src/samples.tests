// Short ways to write the values that tests need.
import ./documents { Document, Id }
import ./outbox { Outbox }
import ./responses { Response, Verdict }

pub fn minute(count: Int) -> Moment { Moment.from_seconds(count * 60) }

// A document that's due at this minute.
pub fn document(id: Id, due: Int = 100, depends_on: List<Id> = []) -> Document {
  Document { id, kind: :invoice, deadline: minute(due), depends_on, content: "<{id}/>" }
}

pub fn response(id: Id, batch: Int, outcome: Verdict, query: Size = 0) -> Response {
  Response { document: id, batch, query, outcome, detail: "{outcome.name} in {batch}" }
}

pub fn outbox_of(all: [Document]) -> Outbox {
  var outbox = Outbox()
  for one in all { outbox.add(one) }
  outbox
}
