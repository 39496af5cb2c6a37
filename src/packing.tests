import random
import ./documents { Document, Issuer, Kind }
import ./samples { document, minute, outbox_of, response }

// Packs batches of two, and returns their ids, as in "a b, c".
fn packed(edit outbox: Outbox, max_open: Size? = none) -> Text {
  batches = pack(edit outbox, Limits { batch_size: 2, max_open }, minute(50))
  batches.map(batch => batch.documents.map(sent => sent.id).join(" ")).join(", ")
}

test "the earliest deadline goes first, even if it has passed, and ties go by arrival" {
  var outbox = outbox_of([
    document("far", 4_000_000_000),
    document("z", 70),
    document("a", 70),
    document("late", 10),
    document("soon", 60),
  ])

  expect packed(edit outbox) == "late soon, z a, far"
  expect packed(edit outbox) == ""
}

test "a document waits until all of its dependencies are authorized" {
  var outbox = outbox_of([document("return", 1, ["a", "b"]), document("a")])
  expect packed(edit outbox) == "a"
  outbox.hear(response("a", 1, :authorized))
  expect packed(edit outbox) == ""

  outbox.add(document("b"))
  expect packed(edit outbox) == "b"
  is_accepted = each(true, false)
  outbox.hear(response("b", 2, if is_accepted { :authorized } else { :rejected }))
  expect packed(edit outbox) == if is_accepted { "return" } else { "" }
}

test "a batch counts against the limit until its last document is answered" {
  var outbox = outbox_of([document("a"), document("b"), document("c")])
  expect packed(edit outbox, max_open: 0) == ""
  expect packed(edit outbox, max_open: 1) == "a b"
  outbox.hear(response("a", 1, :rejected))
  expect packed(edit outbox, max_open: 1) == ""

  outbox.add(document("urgent", 1))
  outbox.hear(response("b", 1, :authorized))
  expect packed(edit outbox, max_open: 1) == "urgent c"
}

test "a document is as urgent as anything that's waiting for it" {
  var outbox = outbox_of([
    document("other", 70),
    document("cancellation", 60, ["correction"]),
    document("correction", 900, ["invoice"]),
    document("invoice", 800),
    document("first", 55),
  ])

  expect packed(edit outbox) == "first invoice, other"
}

test "documents that depend on each other wait, and don't stop the rest" {
  var outbox = outbox_of([document("a", 1, ["b"]), document("b", 2, ["a", "c"]), document("c")])
  expect packed(edit outbox) == "c"
  outbox.hear(response("c", 1, :authorized))
  expect packed(edit outbox) == ""
}

test "a withdrawn document goes in no batch, and nor does what depends on it" {
  var outbox = outbox_of([document("a"), document("b"), document("return", 1, ["a"])])
  outbox.withdraw("a")
  expect outbox.withdraw("c") fails :unknown_document
  expect packed(edit outbox) == "b"

  outbox.add(Document { ..document("a"), revision: 2 })
  expect packed(edit outbox) == "a"
}

fn issued(issuer: Issuer?, id: Id, due: Int, kind: Kind = :invoice) -> Document {
  Document { ..document(id, due), issuer, kind }
}

test "a batch has one issuer and address, and a less urgent document may ride along" {
  var outbox = outbox_of([
    issued("acme", "a3", 9),
    issued("acme", "a2", 8, :return_note),
    issued("acme", "a1", 1),
    issued("Acme", "b1", 2),
    issued("acme", "ac", 3, :correction),
    issued(none, "n1", 4),
    issued("acme", "ax", 5, :cancellation),
  ])

  expect packed(edit outbox) == "a1 a2, b1, ac ax, n1, a3"
}

test "an events batch holds 20 at most, or the batch size if that's less" {
  (batch_size, sizes) = each((50, "21 20 1"), (21, "21 20 1"), (20, "20 20 1 1"), (19, "19 19 2 2"))
  var outbox = Outbox()
  for i in 0..21 {
    outbox.add(issued("acme", "i{i}", i))
    outbox.add(issued("acme", "e{i}", i, :correction))
  }

  batches = pack(edit outbox, Limits { batch_size }, minute(50))
  expect batches.map(batch => "{batch.documents.size}").join(" ") == sizes
}

test "dependencies and their urgency cross issuers" {
  var outbox = outbox_of([
    issued("beta", "other", 5),
    issued("acme", "needed", 9),
    Document { ..issued("gama", "urgent", 1), depends_on: ["needed"] },
  ])

  expect packed(edit outbox) == "needed, other"
  outbox.hear(response("needed", 1, :authorized))
  expect packed(edit outbox) == "urgent"
}

const issuers: List<Issuer?> = [none, "acme", "beta"]

fn is_event(kind: Kind) -> Bool { kind is :correction | :cancellation }

fn may_have_batch(outbox: Outbox, limits: Limits, issuer: Issuer?) -> Bool {
  open = outbox.open_batches().keys().map(batch => outbox.batches[batch - 1].issuer)
  not limits.held.any(name => issuer == name)
    and not (limits.max_open is some(most) and open.size >= most)
    and not (limits.max_open_per_issuer is some(most) and open.count(one => one == issuer) >= most)
}

// The plain way, in the words of the requirements: one batch at a time, from all that's left.
fn pack_plainly(edit outbox: Outbox, limits: Limits) -> List<Batch> {
  var batches = List<Batch>()
  loop {
    urgencies = dependencies.urgencies(outbox)
    left = List
      .filled_by(outbox.entries.size, at => at)
      .sorted_by(at => (urgencies[at], at))
      .map(at => outbox.entries.value_at(at).document)
      .filter(one => outbox.is_ready(one.id) and may_have_batch(outbox, limits, one.issuer))
    first = left.first() else break
    sharing = left.filter(one => {
      one.issuer == first.issuer and is_event(one.kind) == is_event(first.kind)
    })

    most = if is_event(first.kind) { min(limits.batch_size, 20) } else { limits.batch_size }
    batches.push(outbox.make_batch(sharing.first_items(most).map(one => one.id), minute(0)))
  }

  batches
}

test "over several runs, the batches are those that the plain way makes" (seed: u64) {
  var rng = random.new(seed), outbox = Outbox()
  for _ in 0..5 {
    for _ in 0..rng.below(12) {
      count = outbox.entries.size
      var one = issued(issuers[rng.below(3)], "d{count}", rng.below(4), Kind.all[rng.below(4)])
      if count > 0 and rng.below(4) == 0 { one.depends_on = ["d{rng.below(count)}"] }
      outbox.add(one)
    }

    max_open: Size? = if rng.below(2) == 0 { none } else { rng.below(8) }
    var limits = Limits { batch_size: 1 + rng.below(3), max_open }
    if rng.below(2) == 0 { limits.max_open_per_issuer = rng.below(4) }
    for name in ["acme", "beta", "unknown"] {
      if rng.below(4) == 0 { limits.held.push(name) }
    }

    var plain = copy outbox
    expect pack(edit outbox, limits, minute(0)) == pack_plainly(edit plain, limits)

    for id in outbox.entries.keys() {
      batch = outbox.entries[id].open_batch() else continue
      if rng.below(2) == 0 { outbox.hear(response(id, batch, :authorized)) }
    }
  }
}
