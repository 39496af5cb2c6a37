// Why grouping the queue, and then sending each group whose issuer isn't barred, keeps the order.
part of packing

// Whether these groups divide up the first `count` places of the queue.
spec fn is_grouped(groups: [List<Size>], routes: [Route], count: Int, batch_size: Ordinal) -> Bool {
  0 <= count <= routes.size
    and (every places in groups { is_group(places, routes, count, batch_size) })
    and (every place in 0..count {
      any places in groups { places.has(place) }
    })
    and every j in 0..groups.size {
      every i in 0..j { goes_before(groups[i], groups[j], routes, batch_size) }
    }
}

spec fn is_group(places: [Size], routes: [Route], count: Int, batch_size: Ordinal) -> Bool {
  places.size >= 1
    and (every place in places { place < count and place < routes.size })
    and places.size <= capacity(routes[places[0]], batch_size)
    and (every place in places { routes[place] == routes[places[0]] })
    and every j in 0..places.size {
      every i in 0..j { places[i] < places[j] }
    }
}

// A route's next group only starts once the one before it is full.
spec fn goes_before(one: [Size], other: [Size], routes: [Route], batch_size: Ordinal) -> Bool {
  one.first() is some(first)
    and other.first() is some(next)
    and first < next
    and next < routes.size
    and if routes[first] == routes[next] {
      one.size == capacity(routes[first], batch_size) and every place in one { place < next }
    }
}

proof fn join_group(
  was: [List<Size>],
  groups: [List<Size>],
  index: Size,
  routes: [Route],
  place: Size,
  batch_size: Ordinal,
) {
  require is_grouped(was, routes, place, batch_size), place < routes.size, index < was.size
  require routes[was[index][0]] == routes[place],
    was[index].size < capacity(routes[place], batch_size)
  require groups.size == was.size, groups[index] == was[index] + [place]
  require every k in 0..was.size { k == index or groups[k] == was[k] }
  claim is_grouped(groups, routes, place + 1, batch_size)
}

proof fn start_group(
  was: [List<Size>],
  groups: [List<Size>],
  routes: [Route],
  place: Size,
  batch_size: Ordinal,
) {
  require is_grouped(was, routes, place, batch_size), place < routes.size
  require every places in was {
    if routes[places[0]] == routes[place] { places.size == capacity(routes[place], batch_size) }
  }

  require groups.size == was.size + 1, groups[was.size] == [place]
  require every k in 0..was.size { groups[k] == was[k] }
  claim is_grouped(groups, routes, place + 1, batch_size)
}

// Whether the queue has each ready document once, the most urgent first, and these are its routes.
spec fn is_queue(queue: [Id], routes: [Route], outbox: Outbox, urgencies: [Moment]) -> Bool {
  routes.size == queue.size
    and (every place, id in queue {
      outbox.is_ready(id)
        and outbox.entries.get(id) is some(entry)
        and entry.document.route() == routes[place]
    })
    and (every id, _ in outbox.entries {
      if outbox.is_ready(id) { queue.has(id) }
    })
    and every j in 0..queue.size {
      every i in 0..j {
        queue[i] != queue[j] and not is_more_urgent(queue[j], queue[i], outbox, urgencies)
      }
    }
}

// The groups before `at` have been sent or barred, and the rest are as they were.
spec fn has_reached(
  at: Int,
  groups: [List<Size>],
  queue: [Id],
  routes: [Route],
  batches: [Batch],
  limits: Limits,
  before: Outbox,
  outbox: Outbox,
) -> Bool {
  every k, places in groups {
    every place in places {
      queue.get(place) is some(id)
        and routes.get(place) is some(route)
        and if k < at {
          is_sent_by(outbox.batches.size, id, outbox)
            or is_barred(route.issuer, limits, before, batches)
        } else {
          outbox.is_ready(id) and outbox.entries.get(id) == before.entries.get(id)
        }
    }
  }
}

spec fn is_in_order(
  batches: [Batch],
  limits: Limits,
  before: Outbox,
  outbox: Outbox,
  urgencies: [Moment],
) -> Bool {
  every i, batch in batches {
    starts_rightly(batch, batches[..i], limits, before, outbox, urgencies)
      and is_filled_rightly(batch, limits, before, outbox, urgencies)
  }
}

// Whether `after` is `was` with one more batch, of the documents at these places.
spec fn sends(batch: Batch, places: [Size], queue: [Id], was: Outbox, after: Outbox) -> Bool {
  batch.batch == was.batches.size + 1
    and batch.batch == after.batches.size
    and batch.documents.size == places.size
    and (every i, place in places {
      queue.get(place) is some(id)
        and was.is_ready(id)
        and was.entries.get(id)?.document == batch.documents[i]
        and batch.documents[i].route() == Route { issuer: batch.issuer, address: batch.address }
        and after.entries.get(id)?.open_batch() == batch.batch
    })
    and every id: Id {
      (any place in places { queue.get(place) == id })
        or after.entries.get(id) == was.entries.get(id)
    }
}

proof fn skip_group(
  at: Size,
  groups: [List<Size>],
  queue: [Id],
  routes: [Route],
  batches: [Batch],
  limits: Limits,
  before: Outbox,
  outbox: Outbox,
) {
  require is_grouped(groups, routes, routes.size, limits.batch_size), at < groups.size
  require has_reached(at, groups, queue, routes, batches, limits, before, outbox)
  require is_barred(routes[groups[at][0]].issuer, limits, before, batches)
  claim has_reached(at + 1, groups, queue, routes, batches, limits, before, outbox)
}

proof fn group_is_ready(
  at: Size,
  groups: [List<Size>],
  queue: [Id],
  routes: [Route],
  batches: [Batch],
  limits: Limits,
  before: Outbox,
  outbox: Outbox,
  urgencies: [Moment],
) {
  require is_grouped(groups, routes, routes.size, limits.batch_size), at < groups.size
  require is_queue(queue, routes, before, urgencies)
  require has_reached(at, groups, queue, routes, batches, limits, before, outbox)
  claim is_group(groups[at], routes, routes.size, limits.batch_size)
  claim every place in groups[at] {
    outbox.is_ready(queue[place])
      and before.is_ready(queue[place])
      and outbox.entries.get(queue[place]) == before.entries.get(queue[place])
      and outbox.entries[queue[place]].document.route() == routes[groups[at][0]]
  }

  claim every j in 0..groups[at].size {
    every i in 0..j { queue[groups[at][i]] != queue[groups[at][j]] }
  }
}

proof fn send_group(
  at: Size,
  groups: [List<Size>],
  queue: [Id],
  routes: [Route],
  batches: [Batch],
  batch: Batch,
  limits: Limits,
  before: Outbox,
  was: Outbox,
  after: Outbox,
  urgencies: [Moment],
) {
  require is_grouped(groups, routes, routes.size, limits.batch_size), at < groups.size
  require is_queue(queue, routes, before, urgencies)
  require has_reached(at, groups, queue, routes, batches, limits, before, was)
  require is_in_order(batches, limits, before, was, urgencies)
  require not is_barred(routes[groups[at][0]].issuer, limits, before, batches)
  require sends(batch, groups[at], queue, was, after)
  claim batch.issuer == routes[groups[at][0]].issuer
  claim 1 <= batch.documents.size <= limits.batch_size and batch.is_one_call()
  claim has_reached(at + 1, groups, queue, routes, batches + [batch], limits, before, after)
  claim is_in_order(batches + [batch], limits, before, after, urgencies)

  places = groups[at]
  group_is_ready(at, groups, queue, routes, batches, limits, before, was, urgencies)
  prove Route { issuer: batch.issuer, address: batch.address } == routes[places[0]]
  prove every i, place in places { batch.documents[i].id == queue[place] }

  // What was sent stays sent, what's authorized stays so, and an issuer that's barred stays barred.
  prove every id: Id {
    was.is_ready(id) or after.entries.get(id) == was.entries.get(id)
  }

  prove every id: Id {
    if was.entries.get(id)?.open_batch() is not none {
      after.entries.get(id) == was.entries.get(id)
    }
  }

  prove every id: Id {
    if was.entries.get(id)?.authorization is not none {
      after.entries.get(id) == was.entries.get(id)
    }
  }

  prove every issuer: Issuer? {
    if is_barred(issuer, limits, before, batches) {
      is_barred(issuer, limits, before, batches + [batch])
    }
  }

  prove every k in at + 1..groups.size {
    every place in groups[k] { place >= groups[k][0] and not places.has(place) }
  }

  prove every k in at + 1..groups.size {
    every place in groups[k] {
      after.entries.get(queue[place]) == was.entries.get(queue[place])
    }
  }

  prove has_reached(at + 1, groups, queue, routes, batches + [batch], limits, before, after)

  // All that's ahead of this group's first document is in an earlier group.
  prove every k in at..groups.size {
    every place in groups[k] { place >= places[0] }
  }

  prove every place in 0..places[0] {
    is_sent_by(batch.batch - 1, queue[place], after)
      or is_barred(routes[place].issuer, limits, before, batches)
  }

  prove starts_rightly(batch, batches, limits, before, after, urgencies)

  // The rest of its route is in earlier groups, which weren't barred either, or else is behind it.
  prove every k, others in groups {
    every place in others {
      if routes[place] == routes[places[0]] {
        if k <= at {
          is_sent_by(batch.batch, queue[place], after)
        } else {
          is_full(batch, limits) and every own in places { own < place }
        }
      }
    }
  }

  prove every place, id in queue {
    if routes[place] == routes[places[0]] {
      is_sent_by(batch.batch, id, after)
        or (is_full(batch, limits)
          and every sent in batch.documents { not is_more_urgent(id, sent.id, before, urgencies) })
    }
  }

  prove is_filled_rightly(batch, limits, before, after, urgencies)

  prove is_in_order(batches, limits, before, after, urgencies)
  prove every i in 0..=batches.size { identical((batches + [batch])[..i], batches[..i]) }
}
