// What the commands print for people.
import time
import unicode
import ./documents { Id }
import ./outbox { Outbox }

// A table with a row for each of these documents.
pub fn status(outbox: Outbox, ids: [Id]) -> Text {
  var rows: List<List<Text>> = [["DOCUMENT", "KIND", "DEADLINE", "STANDING"]]
  for id in ids {
    document = outbox.entries[id].document
    rows.push([document.id, document.kind.label(), timestamp(document.deadline), "ready"])
  }

  unicode.format_table(rows, [])
}

fn timestamp(moment: Moment) -> Text { time.format(moment).replace(".000Z", "Z") }
