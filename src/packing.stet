// Chooses which documents go in which batch.
part proofs/packing

import ./dependencies
import ./documents { Id, Issuer, Ordinal, Route }
import ./outbox { Outbox }
import ./requests { Batch }

const max_events = 20  // in one batch

pub data Limits {
  batch_size: Ordinal,
  max_open: Size? = none,  // how many batches may be unanswered at once
  max_open_per_issuer: Size? = none,
  held: List<Issuer> = [],
}

// Packs the documents that are ready into new batches, the most urgent first.
pub fn pack(edit outbox: Outbox, limits: Limits, now: Moment) -> List<Batch> {
  claim every batch in result { 1 <= batch.documents.size <= limits.batch_size }
  claim every batch in result { batch.is_one_call() }

  // No batch is made beyond the limit on open batches, or for an issuer that's held or at its own.
  claim if limits.max_open is some(most) {
    result.size <= max(most - (old outbox).open_batches().size, 0)
  }

  claim every i, batch in result { not is_barred(batch.issuer, limits, old outbox, result[..i]) }

  // Nothing else holds back a document that's ready. So one issuer's bar doesn't stop another.
  claim (limits.max_open is some(most) and (old outbox).open_batches().size + result.size >= most)
    or every id, was in (old outbox).entries {
      if (old outbox).is_ready(id) {
        outbox.entries.get(id)?.open_batch() is not none
          or is_barred(was.document.issuer, limits, old outbox, result)
      }
    }

  // Each batch starts with the most urgent document that may be sent, and is filled with the most
  // urgent others that can share it.
  claim if dependencies.urgencies(old outbox) returns urgencies {
    every i, batch in result {
      starts_rightly(batch, result[..i], limits, old outbox, outbox, urgencies)
        and is_filled_rightly(batch, limits, old outbox, outbox, urgencies)
    }
  }

  claim outbox.batches.size == (old outbox).batches.size + result.size
  claim (old outbox).batches.is_prefix_of(outbox.batches)
  claim every i in (old outbox).batches.size..outbox.batches.size {
    outbox.batches[i].taken_at is none
  }

  claim every id, _ in outbox.entries { (old outbox).entries.has(id) }
  claim is_packed(old outbox, outbox, result)

  already_open = outbox.open_batches().size
  urgencies = dependencies.urgencies(outbox)
  queue = ready_by_urgency(outbox, urgencies)
  routes = queue.map(id => outbox.entries[id].document.route())
  groups = group(routes, limits.batch_size)
  held = Set.of(limits.held)
  var batches = List<Batch>(), open_counts = outbox.open_counts()
  for at, places in groups {
    invariant outbox.batches.size == (old outbox).batches.size + batches.size
    invariant is_packed(old outbox, outbox, batches)
    invariant every batch in batches {
      1 <= batch.documents.size <= limits.batch_size and batch.is_one_call()
    }

    invariant every issuer: Issuer? {
      (open_counts.get(issuer) else 0)
        == (old outbox).open_count(issuer) + batches.count(batch => batch.issuer == issuer)
    }

    invariant every i, batch in batches {
      not is_barred(batch.issuer, limits, old outbox, batches[..i])
    }

    // proofs/packing.stet says what these mean, and why each turn keeps them.
    invariant has_reached(at, groups, queue, routes, batches, limits, old outbox, outbox)
    invariant is_in_order(batches, limits, old outbox, outbox, urgencies)

    if limits.max_open is some(most) and already_open + batches.size >= most { break }
    issuer = routes[places[0]].issuer
    is_held = issuer is some(name) and held.has(name)
    is_at_limit =
      limits.max_open_per_issuer is some(most) and (open_counts.get(issuer) else 0) >= most
    prove (is_held or is_at_limit) == is_barred(issuer, limits, old outbox, batches)
    if is_held or is_at_limit {
      proof skip_group(at, groups, queue, routes, batches, limits, old outbox, outbox)
      continue
    }

    spec was = outbox
    proof group_is_ready(at, groups, queue, routes, batches, limits, old outbox, outbox, urgencies)
    batch = outbox.make_batch(places.map(place => queue[place]), now)
    prove sends(batch, places, queue, was, outbox)
    proof send_group(
      at,
      groups,
      queue,
      routes,
      batches,
      batch,
      limits,
      old outbox,
      was,
      outbox,
      urgencies,
    )
    batches.push(batch)
    open_counts.increment(issuer)
  }

  batches
}

// Divides a queue of documents, given by their routes, into would-be batches. Each is a list of
// places in the queue, and they're in the order of their first places.
fn group(routes: [Route], batch_size: Ordinal) -> List<List<Size>> {
  claim is_grouped(result, routes, routes.size, batch_size)

  // `latest` has the index of each route's last group, the only one that may have room.
  var groups = List<List<Size>>(), latest = Map<Route, Size>()
  for place, route in routes {
    invariant is_grouped(groups, routes, place, batch_size)
    invariant every known, index in latest {
      index < groups.size and routes[groups[index][0]] == known
    }

    invariant every k, places in groups {
      latest.get(routes[places[0]]) is some(index) and k <= index
    }

    spec was = groups
    if latest.get(route) is some(index) and groups[index].size < capacity(route, batch_size) {
      groups[index].push(place)
      proof join_group(was, groups, index, routes, place, batch_size)
    } else {
      latest[route] = groups.size
      groups.push([place])
      proof start_group(was, groups, routes, place, batch_size)
    }
  }

  groups
}

fn capacity(route: Route, batch_size: Ordinal) -> Ordinal {
  match route.address {
    :invoices => batch_size
    :events => min(batch_size, max_events)
  }
}

// Whether the issuer is held, or is at its limit once a run that found `before` has made these
// batches.
pub spec fn is_barred(issuer: Issuer?, limits: Limits, before: Outbox, made: [Batch]) -> Bool {
  (issuer is some(name) and limits.held.has(name))
    or (limits.max_open_per_issuer is some(most)
      and before.open_count(issuer) + made.count(batch => batch.issuer == issuer) >= most)
}

// Whether each ready document that's more urgent than the batch's first is in an earlier batch, or
// else its issuer was barred by then.
spec fn starts_rightly(
  batch: Batch,
  earlier: [Batch],
  limits: Limits,
  before: Outbox,
  after: Outbox,
  urgencies: [Moment],
) -> Bool {
  batch.documents.first() is some(first) and every id, was in before.entries {
    if before.is_ready(id) and is_more_urgent(id, first.id, before, urgencies) {
      is_sent_by(batch.batch - 1, id, after)
        or is_barred(was.document.issuer, limits, before, earlier)
    }
  }
}

// Whether each ready document that could share the batch is in it or an earlier one, unless the
// batch is full of others that are no less urgent.
spec fn is_filled_rightly(
  batch: Batch,
  limits: Limits,
  before: Outbox,
  after: Outbox,
  urgencies: [Moment],
) -> Bool {
  every id, was in before.entries {
    if before.is_ready(id)
        and was.document.route() == Route { issuer: batch.issuer, address: batch.address } {
      is_sent_by(batch.batch, id, after)
        or (is_full(batch, limits)
          and every sent in batch.documents { not is_more_urgent(id, sent.id, before, urgencies) })
    }
  }
}

spec fn is_sent_by(batch: Int, id: Id, outbox: Outbox) -> Bool {
  outbox.entries.get(id)?.open_batch() is some(number) and number <= batch
}

spec fn is_full(batch: Batch, limits: Limits) -> Bool {
  batch.documents.size == limits.batch_size
    or (batch.address is :events and batch.documents.size == 20)
}

// Whether `after` is `before` with these batches sent, each of documents that were ready.
pub spec fn is_packed(before: Outbox, after: Outbox, batches: [Batch]) -> Bool {
  (every i, batch in batches {
    batch.batch == before.batches.size + 1 + i
      and after.knows_batch(batch)
      and batch.documents.all_distinct(document => document.id)
      and every document in batch.documents { before.is_ready(document.id) }
  })
    and every id, was in before.entries {
      after.entries.get(id) is some(entry)
        and (entry == was or any batch in batches {
          batch.documents.has(entry.document) and entry.is_after_sending(was, batch.batch)
        })
    }
}

// Ties go by arrival.
spec fn is_more_urgent(id: Id, than: Id, outbox: Outbox, urgencies: [Moment]) -> Bool {
  outbox.entries.position(id) is some(one)
    and urgencies.get(one) is some(due)
    and outbox.entries.position(than) is some(other)
    and urgencies.get(other) is some(other_due)
    and (due < other_due or (due == other_due and one < other))
}

// The named issuers that have a ready document, in the order of their most urgent ones.
pub fn issuers_held_back(outbox: Outbox) -> List<Issuer> {
  claim every issuer: Issuer {
    result.has(issuer)
      == any id, entry in outbox.entries { outbox.is_ready(id) and entry.document.issuer == issuer }
  }

  // Most runs hold nothing back, and needn't work out the urgencies again.
  if not outbox.entries.any(
    (id, entry) => entry.document.issuer is not none and outbox.is_ready(id)
  ) {
    return []
  }

  queue = ready_by_urgency(outbox, dependencies.urgencies(outbox))
  Set.of(queue.filter_map(id => outbox.entries[id].document.issuer)).keys()
}

// Documents that are equally urgent stay in the order of their arrival.
fn ready_by_urgency(outbox: Outbox, urgencies: [Moment]) -> List<Id> {
  require urgencies.size == outbox.entries.size
  claim every id in result { outbox.is_ready(id) }
  claim every id, _ in outbox.entries {
    if outbox.is_ready(id) { result.has(id) }
  }

  claim result.all_distinct(id => id)
  claim every j in 0..result.size {
    every i in 0..j { not is_more_urgent(result[j], result[i], outbox, urgencies) }
  }

  ready = outbox.entries.keys().filter(id => outbox.is_ready(id))
  ready.sorted_by(id => urgencies[outbox.entries.position(id) else panic("it's one of the keys")])
}
