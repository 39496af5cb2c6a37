// One run, as a change to the outbox. Nothing here uses a port.
import ./documents { Document }
import ./outbox { Outbox }
import ./packing
import ./requests { Batch, File }
import ./responses { Response }

pub data Input { documents: List<Document>, responses: List<Response>, limits: packing.Limits }

pub data Output { batches: List<Batch>, refusals: List<Text> }

pub fn perform(edit outbox: Outbox, input: Input, now: Moment) -> Output {
  var refusals = List<Text>()
  for response in input.responses {
    outbox.hear(response) catch e {
      refusals.push("the response about {response.document} in batch {response.batch}: {e.message}")
    }
  }

  for document in input.documents {
    outbox.add(document) catch e { refusals.push("document {document.id}: {e.message}") }
  }

  Output { batches: packing.pack(edit outbox, input.limits, now), refusals }
}

pub fn Output.files(self) -> List<File> { @batches.map(batch => batch.file()) }
