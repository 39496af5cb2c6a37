// What the commands print for people.
import printf
import time
import unicode
import ./authorizations { Authorization }
import ./dependencies
import ./documents { Id, Issuer }
import ./entries { Entry }
import ./outbox { Outbox }
import ./packing
import ./runs

// A standing, with the queued documents split by whether their dependencies are authorized. A
// withdrawn document shows as just that.
type ShownStanding = ready | waiting | unanswered | authorized | rejected | withdrawn

// What a run wrote, how many requests it found in outgoing/, and how the documents stand after it.
pub fn summary(outbox: Outbox, output: runs.Output, outgoing_count: Size) -> Text {
  var text = ""
  for batch in output.batches {
    count = batch.documents.size.with_noun("document", "documents")
    text += "{batch_name(batch.batch, batch.issuer)}: {count}\n"
  }

  for query in output.queries {
    count = query.documents.size.with_noun("document", "documents")
    text += "query {query.query} about {batch_name(query.batch, query.issuer)}: {count}\n"
  }

  if outgoing_count > 0 {
    text += "not yet taken by the sender: {outgoing_count.with_noun("file", "files")}\n"
  }

  text += named("authorized in an older revision", output.older_revisions)
  text += named("authorized though withdrawn", output.ended_withdrawals)
  text += named("blocking rejections", output.blockers.map(blocker => blocker.document))
  text += named("needed, but not in the outbox", dependencies.needed_but_missing(outbox))
  text += named("needed, but withdrawn", dependencies.needed_but_withdrawn(outbox))
  text += named("in a cycle of dependencies", dependencies.on_cycles(outbox))
  text += named("issuers held back", packing.issuers_held_back(outbox))

  shown = outbox.entries.map((_, entry) => standing(outbox, entry))
  kinds = ShownStanding.all.filter(kind => kind is not :withdrawn or shown.has(kind))
  counts = kinds.map(kind => "{shown.count(each => each == kind)} {kind.name}")
  "{text}{counts.join(", ")}\n"
}

fn batch_name(batch: Int, issuer: Issuer?) -> Text {
  name = issuer else return "batch {batch}"
  "batch {batch} for {printf.replace_control_chars(name)}"
}

// A line that names the first few of these documents or issuers, or nothing if there are none.
fn named(title: Str, names: [Text]) -> Text {
  if names.is_empty() { return "" }
  first = names.first_items(5)
  rest = if first.size < names.size { " and {names.size - first.size} more" } else { "" }
  "{title}: {printf.replace_control_chars(first.join(", "))}{rest}\n"
}

// A table with a row for each of these documents, and a column of issuers if any of them has one.
pub fn status(outbox: Outbox, ids: [Id]) -> Text {
  var rows: List<List<Text>> = [["DOCUMENT", "KIND", "DEADLINE", "STANDING", "DETAIL"]]
  for id in ids {
    entry = outbox.entries[id]
    deadline = time.format(entry.document.deadline).replace(".000Z", "Z")
    rows.push([
      id,
      entry.document.kind.label(),
      deadline,
      standing(outbox, entry).name,
      detail(outbox, entry),
    ])
  }

  if ids.any(id => outbox.entries[id].document.issuer is not none) {
    rows[0].insert(1, "ISSUER")
    for at, id in ids {
      rows[at + 1].insert(1, outbox.entries[id].document.issuer else "-")
    }
  }

  unicode.format_table(rows, [])
}

fn standing(outbox: Outbox, entry: Entry) -> ShownStanding {
  if entry.is_withdrawn { return :withdrawn }
  match entry.standing() {
    :queued => if outbox.is_ready(entry.document.id) { :ready } else { :waiting }
    :unanswered => :unanswered
    :authorized => :authorized
    :rejected => :rejected
  }
}

fn detail(outbox: Outbox, entry: Entry) -> Text {
  if entry.is_withdrawn { return "" }
  if entry.authorization is some(granted) {
    withdrawal = if granted.was_withdrawn { " (was withdrawn)" } else { "" }
    return in_batch(granted.batch, granted.protocol) + revisions_remark(entry, granted) + withdrawal
  }

  if entry.standing() is :queued { return unmet_dependencies(outbox, entry) }
  if entry.standing() is :rejected {
    (sent, reason) = entry.rejection() else panic("a rejected document has a rejection")
    doubt = if entry.is_disputed() { " (disputed by a late authorization)" } else { "" }
    return in_batch(sent.batch, reason) + doubt
  }

  latest = entry.attempts.last() else panic("an unanswered document has been sent")
  queries = latest.last_query.with_noun("query", "queries")
  in_batch(latest.batch, if latest.last_query == 0 { "" } else { "{queries} so far" })
}

fn revisions_remark(entry: Entry, granted: Authorization) -> Text {
  if not entry.is_authorized_in_older_revision() { return "" }
  revisions = entry.reported_revisions().map(revision => "{revision}")
  if revisions.size > 1 {
    return " (revisions {revisions.join(" and ")} were each reported as authorized)"
  }

  " (for revision {granted.revision}, and not {entry.document.revision})"
}

fn in_batch(batch: Int, said: Str) -> Text {
  if said.is_empty() { "batch {batch}" } else { "batch {batch}: {said}" }
}

fn unmet_dependencies(outbox: Outbox, entry: Entry) -> Text {
  unmet = entry.document.depends_on.filter(id => not outbox.is_authorized(id)).map(id => {
    needed = outbox.entries.get(id) else return "{id} (not in the outbox)"
    "{id} ({standing(outbox, needed).name})"
  })

  if unmet.is_empty() { "" } else { "needs {unmet.join(", ")}" }
}
