// Reads back what `status` and a run's summary show.
import ../documents { Id }
import ../outbox { Outbox }
import ../reports
import ../runs { Output }

// A document's row in `status`. For one that's authorized, the last column can be as long as
// "batch 2: 135 (for revision 1, and not 2) (was withdrawn)".
pub data Row {
  standing: Text,
  batch: Int? = none,
  detail: Text = "",  // the protocol number or the reason
  remark: Text = "",  // what's in the first brackets
  was_withdrawn: Bool = false,
}

pub fn row(outbox: Outbox, id: Id) -> Row {
  [heading, line] = reports.status(outbox, [id]).lines() else panic("it has one row")
  (standing, rest) = line[heading.cut_text("STANDING").0.size..].cut(' ')
  if standing == "withdrawn" { expect rest is none }
  column = (rest else "").trim().strip_prefix("batch ") else return Row { standing }

  (start, remark) = column.trim_suffix(" (was withdrawn)").cut_text(" (")
  (batch, detail) = start.cut_text(": ")
  Row {
    standing,
    batch: batch.to_int(),
    detail: detail else "",
    remark: (remark else "").trim_suffix(")"),
    was_withdrawn: column.ends_with(" (was withdrawn)"),
  }
}

// Expects the summary's line with this title to name these documents, or to be left out if there
// are none.
pub fn check_named(outbox: Outbox, output: Output, title: Str, ids: [Id]) {
  lines = reports.summary(outbox, output, 0).lines().filter(line => line.starts_with(title))
  more = if ids.size > 5 { " and {ids.size - 5} more" } else { "" }
  expect lines.join("\n")
    == if ids.is_empty() { "" } else { "{title}: {ids.first_items(5).join(", ")}{more}" }
}
