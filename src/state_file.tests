import ./packing
import ./runs
import ./samples { document, minute, outbox_of, response }

test "a state is refused if any one bit is changed, or if it's cut short or added to" {
  var outbox = outbox_of([document("a"), document("b"), document("c", 5, ["a"])])
  _ = outbox.make_batch(["a", "b"], minute(0))
  outbox.hear(response("a", 1, :authorized))
  saved = encode(outbox)
  expect decode(saved) == outbox
  expect decode(saved + [0]) is none

  for at in 0..saved.size {
    expect decode(saved[..at]) is none
    for bit in 0..8 {
      var damaged = copy saved
      damaged[at] ^= u8(1 << bit)
      expect decode(damaged) is none
    }
  }
}

test "a damaged state with no checksum is refused, or else can be run" {
  var outbox = outbox_of([document("a"), document("b"), document("c")])
  for id in ["a", "b"] { _ = outbox.make_batch([id], minute(0)) }
  _ = outbox.query(2, ["b"], minute(0))
  saved = bytes.encode(outbox)

  limits = packing.Limits { batch_size: 2 }
  input = runs.Input { documents: [], responses: [], limits, query_after: 0s }
  for at in 0..saved.size {
    for value in 0..256 {
      var damaged = copy saved
      damaged[at] = u8(value)
      var loaded = decode(damaged) else continue
      output = runs.perform(edit loaded, input, [], minute(5))

      // No new batch has the number of an earlier sending.
      for batch in output.batches {
        expect loaded.entries.count((_, entry) => entry.open_batch() == batch.batch)
          == batch.documents.size
      }
    }
  }
}
