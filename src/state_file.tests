import ./samples { document, minute, outbox_of, response }

test "a state is refused if any one bit is changed, or if it's cut short or added to" {
  var outbox = outbox_of([document("a"), document("b"), document("c", 5, ["a"])])
  _ = outbox.open_batch(["a", "b"], minute(0))
  outbox.hear(response("a", 1, :authorized))
  saved = encode(outbox)
  expect decode(saved) == outbox
  expect decode(saved + [0]) is none

  for at in 0..saved.size {
    expect decode(saved[..at]) is none
    for bit in 0..8 {
      var damaged = copy saved
      damaged[at] ^= u8(1 << bit)
      expect decode(damaged) is none
    }
  }
}
