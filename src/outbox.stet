// The outbox as a whole, and every change that a run can make to it. Nothing here uses a port.
import bytes { Bytes }
import ./authorizations { is_kept }
import ./documents { Document, Id, Issuer, Ordinal, Route }
import ./entries { Entry }
import ./refusals { Refusal }
import ./requests { Batch, Name, Query }
import ./responses { Response }
import ./rules

// What's remembered about a batch. Which documents it held is in their entries.
pub data BatchRecord {
  // When a run first found that the sender had taken all of its requests. That starts the wait.
  taken_at: Moment? = none,
  query_count: Size = 0,
  issuer: Issuer? = none,
}

pub BatchRecord is Bytes { removed = ["last_request_at"] }

pub type Outbox {
  pub readonly entries: Map<Id, Entry> = Map(),  // in the order of their arrival
  pub readonly batches: List<BatchRecord> = [],  // batch 1 first
}
  claim every id, entry in @entries { entry.document.id == id }

  // A document's batches and queries were all made, so a new request's number is new to it too.
  claim every _, entry in @entries {
    every sent in entry.attempts {
      @batches.get(sent.batch - 1) is some(record) and sent.last_query <= record.query_count
    }
  }

  // A document that has gone in a named issuer's batch has that issuer for good.
  claim every _, entry in @entries {
    every sent in entry.attempts {
      if @batches.get(sent.batch - 1)?.issuer is some(issuer) { entry.document.issuer == issuer }
    }
  }

  // No document is ever dropped, and none loses its authorization.
  claim every method {
    every id, entry in old @entries {
      @entries.get(id) is some(kept)
        and if entry.authorization is some(granted) { is_kept(kept.authorization, granted) }
    }
  }

  // A batch keeps the issuer that it was written with.
  claim every method {
    every i, record in old @batches {
      @batches.get(i) is some(kept) and kept.issuer == record.issuer
    }
  }

  // A document is only ever sent when it's ready.
  claim every method {
    every id, entry in old @entries {
      @entries.get(id)?.attempts.size == entry.attempts.size or (old self).is_ready(id)
    }
  }

pub Outbox is Bytes { is_saved = true }

pub fn Outbox.new() -> Outbox { Outbox {} }

// Takes in a new document, or a new revision of one. Giving the same one again changes nothing.
pub fn Outbox.add(edit self, take document: Document) {
  claim if succeeds { @entries.has((old document).id) }

  // A higher revision is refused just if it leaves its issuer, or the service has or may have it.
  claim if (old @entries).get((old document).id) is some(entry)
      and (old document).revision > entry.document.revision {
    fails
      == ((old self).leaves_issuer(old document)
        or entry.authorization is not none
        or entry.is_in_doubt())
  }

  // Unless it's refused, only an earlier revision or a repeat of an authorized one is left out.
  claim if succeeds {
    @entries.get((old document).id) is some(entry)
      and (entry.document == old document
        or entry.document.revision > (old document).revision
        or (entry.document.revision == (old document).revision and entry.authorization is not none))
  }

  if @entries.get(document.id) is some(entry)
      and document.revision > entry.document.revision
      and document.issuer != entry.document.issuer
      and entry.attempts.any(sent => @batches[sent.batch - 1].issuer is not none) {
    fail Refusal.other_issuer
  }

  if edit @entries.get(document.id) is some(entry) { return entry.revise(document) }
  @entries.put(document.id, Entry(document))
}

// Whether the document has gone in a named issuer's batch, and this revision has another or none.
pub spec fn Outbox.leaves_issuer(self, revised: Document) -> Bool {
  @entries.get(revised.id) is some(entry) and any sent in entry.attempts {
    @batches.get(sent.batch - 1)?.issuer is some(issuer) and revised.issuer != issuer
  }
}

pub fn Outbox.hear(edit self, response: Response) {
  claim every id, entry in old @entries { @entries.get(id) == entry.having_heard(response) }
  claim every other: Id {
    other == response.document or @entries.get(other) == (old @entries).get(other)
  }

  edit entry = @entries.get(response.document) else fail Refusal.unknown_document
  entry.hear(response)
}

pub fn Outbox.recall_protocols(edit self) {
  claim @batches == old @batches and every id, _ in @entries { (old @entries).has(id) }
  claim every id, before in old @entries {
    @entries.get(id) is some(entry)
      and entry.document == before.document
      and entry.attempts == before.attempts
      and entry.is_withdrawn == before.is_withdrawn
      and (entry.authorization is none) == (before.authorization is none)
  }

  for _, edit entry in @entries { entry.recall_protocol() }
}

pub fn Outbox.withdraw(edit self, id: Id) {
  edit entry = @entries.get(id) else fail Refusal.unknown_document
  entry.withdraw()
}

pub fn Outbox.is_authorized(self, id: Str) -> Bool {
  claim result == (@entries.get(id) is some(entry) and entry.authorization is not none)

  @entries.get(id)?.standing() is some(:authorized)
}

// Whether the document may go in a batch now. A dependency that hasn't arrived yet holds it back.
pub fn Outbox.is_ready(self, id: Str) -> Bool {
  claim result
    == (@entries.get(id) is some(entry)
      and entry.standing() is :queued
      and not entry.is_withdrawn
      and every needed in entry.document.depends_on {
        @entries.get(needed)?.authorization is not none
      })

  entry = @entries.get(id) else return false
  entry.is_to_send() and entry.document.depends_on.all(needed => @is_authorized(needed))
}

// In the order of their arrival.
pub fn Outbox.authorized_in_older_revision(self) -> List<Id> {
  @entries.filter_map((id, entry) => {
    if entry.is_authorized_in_older_revision() { some(id) } else { none }
  })
}

// In the order of their arrival.
pub fn Outbox.withdrawn(self) -> List<Id> {
  claim every id: Id {
    result.has(id) == (@entries.get(id) is some(entry) and entry.is_withdrawn)
  }

  @entries.filter_map((id, entry) => if entry.is_withdrawn { some(id) } else { none })
}

// The batches that still have an unanswered document.
pub fn Outbox.open_batches(self) -> Set<Ordinal> {
  claim every batch: Ordinal {
    result.has(batch) == any _, entry in @entries { entry.open_batch() == batch }
  }

  Set.of(@entries.filter_map((_, entry) => entry.open_batch()))
}

// How many of the open batches each issuer has.
pub fn Outbox.open_counts(self) -> Map<Issuer?, Int> {
  claim every issuer: Issuer? { (result.get(issuer) else 0) == @open_count(issuer) }

  var counts = Map<Issuer?, Int>()
  for batch in @open_batches().keys() { counts.increment(@batches[batch - 1].issuer) }
  counts
}

// It goes by the issuer that each batch was written with.
pub spec fn Outbox.open_count(self, issuer: Issuer?) -> Int {
  @open_batches().keys().count(batch => @batches.get(batch - 1)?.issuer == issuer)
}

// Whether some run has made this request.
pub fn Outbox.has_requested(self, name: Name) -> Bool {
  @batches.get(name.batch - 1) is some(record) and name.query <= record.query_count
}

// Whether the outbox is waiting for this batch's answer about each of its documents, just as they
// are in it.
pub spec fn Outbox.knows_batch(self, batch: Batch) -> Bool {
  @batches.get(batch.batch - 1) is some(record)
    and record.issuer == batch.issuer
    and every document in batch.documents {
      @entries.get(document.id) is some(entry)
        and entry.document == document
        and entry.open_batch() == batch.batch
    }
}

// Whether it's the latest query about its batch, and about each of its documents.
pub spec fn Outbox.knows_query(self, query: Query) -> Bool {
  @batches.get(query.batch - 1) is some(record)
    and record.query_count == query.query
    and record.issuer == query.issuer
    and every id in query.documents {
      @entries.get(id) is some(entry)
        and entry.batch_to_query() == query.batch
        and entry.attempts.last()?.last_query == query.query
    }
}

// Puts these documents in a new batch.
pub fn Outbox.make_batch(edit self, ids: [Id], now: Moment) -> Batch {
  proved require every id in ids { @is_ready(id) }
  proved require ids.all_distinct(id => id)
  proved require ids.size >= 1 and every id in ids {
    @entries[id].document.route() == @entries[ids[0]].document.route()
  }

  // The batch holds just these documents. Each was queued, with all that it needs authorized.
  claim result.documents.size == ids.size
  claim every i, document in result.documents {
    (old @entries).get(ids[i]) is some(entry)
      and document == entry.document
      and entry.standing() is :queued
      and every needed in document.depends_on { (old self).is_authorized(needed) }
  }

  claim every document in result.documents {
    document.route() == Route { issuer: result.issuer, address: result.address }
  }

  // It has a new number, and is now the open batch of each of them. The rest are left alone.
  claim result.batch == (old @batches).size + 1 and result.batch == @batches.size
  claim @batches == old @batches + [BatchRecord { issuer: result.issuer }]
  claim every id in ids { @entries.get(id)?.open_batch() == result.batch }
  claim every id in ids {
    @entries.get(id) is some(entry) and entry.is_after_sending((old @entries)[id], result.batch)
  }

  claim every other: Id {
    ids.has(other) or @entries.get(other) == (old @entries).get(other)
  }

  documents = ids.map(id => @entries[id].document)
  Route { issuer, address } = documents[0].route()
  @batches.push(BatchRecord { issuer })
  batch = @batches.size
  for id in ids { @entries[id].send(batch) }
  Batch { batch, issuer, address, written_at: now, documents }
}

// Makes the next query about a batch, for these of its documents.
pub fn Outbox.query(edit self, batch: Ordinal, take ids: List<Id>, now: Moment) -> Query {
  proved require every id in ids { @entries.get(id)?.batch_to_query() == batch }

  claim result.batch == batch and result.documents == old ids and @knows_query(result)
  claim @batches.size == (old @batches).size
  claim every i, record in old @batches {
    if i == batch - 1 {
      result.query == record.query_count + 1 and @batches[i].taken_at is none
    } else {
      @batches[i] == record
    }
  }

  claim every id, _ in @entries { (old @entries).has(id) }
  claim every id, before in old @entries {
    @entries.get(id) is some(entry)
      and if (old ids).has(id) {
        entry.is_after_asking(before, result.query)
      } else {
        entry == before
      }
  }

  edit record = @batches[batch - 1]
  record.query_count += 1
  record.taken_at = none
  query = record.query_count
  for at, id in ids {
    invariant every other, before in old @entries {
      @entries.get(other) is some(entry)
        and if ids[..at].has(other) {
          entry.is_after_asking(before, query)
        } else {
          entry == before
        }
    }

    @entries[id].ask(query)
  }

  Query { batch, query, issuer: @batches[batch - 1].issuer, written_at: now, documents: ids }
}

// Notes which batches the sender has, given every request that it hasn't taken.
pub fn Outbox.note_taken(edit self, untaken: [Name], now: Moment) {
  claim identical(@entries, old @entries) and @batches.size == (old @batches).size
  claim every i, record in old @batches {
    @batches[i].query_count == record.query_count
      and @batches[i].taken_at == rules.wait_start(record, i + 1, untaken, now)
  }

  held = Set.of(untaken.map(name => name.batch))
  for i in 0..@batches.size {
    edit record = @batches[i]
    record.taken_at = if held.has(i + 1) { none } else { record.taken_at else now }
  }
}
