test "a packet is passed on by a relay, and kept by its destination" {
  var relay = Radio(1, widest_radius: 8), destination = Radio(9, widest_radius: 8)
  expect relay.gets(envelope_on([0, 1, 9], 0))
    == Output { envelopes: [envelope_on([0, 1, 9], 1)], notes: [:packet(7, :relayed)] }
  expect destination.gets(envelope_on([0, 1, 9], 0)) == Output {}
  expect destination.gets(envelope_on([0, 1, 9], 1)) == Output { notes: [:packet(7, :delivered)] }
}
