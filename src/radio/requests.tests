import ../helpers { route_of }

test "a relay adds its name, and forwards each request once" {
  var radio = Radio(3, widest_radius: 8)
  expect radio.hears(request_by([0, 1])).requests == [request_by([0, 1, 3])]
  expect radio.hears(request_by([0, 2])) == Output {}
  expect radio.hears(request_by([0, 2], attempt: 1)).requests == [request_by([0, 2, 3], attempt: 1)]
}

test "a request stops at its radius" {
  var radio = Radio(3, widest_radius: 8)
  expect radio.hears(request_by([0, 1], radius: 2)) == Output {}
}

test "a relay acts on the first copy of a request only, even if it didn't forward that" {
  var answerer = Radio(3, widest_radius: 8)
  _ = answerer.gets(envelope_on([5, 9], 0))
  expect answerer.hears(request_by([0, 1])).envelopes.size == 1
  expect answerer.hears(request_by([0, 2])) == Output {}

  var at_the_edge = Radio(3, widest_radius: 8)
  expect at_the_edge.hears(request_by([0, 1], radius: 2)) == Output {}
  expect at_the_edge.hears(request_by([0], radius: 2)) == Output {}
}

test "the target answers every copy" {
  var radio = Radio(9, widest_radius: 8)
  for relay in [1, 2] {
    reply = envelope_on([9, relay, 0], 0, :reply(first_request, route_of([0, relay, 9])))
    expect radio.hears(request_by([0, relay])) == Output { envelopes: [reply] }
  }
}

test "a relay doesn't answer with a route that would loop" {
  var radio = Radio(3, widest_radius: 8)
  _ = radio.gets(envelope_on([1, 9], 0))
  expect radio.hears(request_by([0, 1])) == Output { requests: [request_by([0, 1, 3])] }
}

test "a relay that's warned passes the request on, and doesn't answer with its stale route" {
  var radio = Radio(5, widest_radius: 8)
  _ = radio.gets(envelope_on([2, 3, 9], 0))
  expect radio.hears(Request { ..request_by([0]), broken: [broken] })
    == Output { requests: [Request { ..request_by([0, 5]), broken: [broken] }] }
}
