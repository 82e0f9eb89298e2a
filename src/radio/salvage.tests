import ../helpers { route_of }

test "a relay whose hop fails cuts its routes, and tells the sender" {
  var radio = Radio(2, widest_radius: 8)
  stuck = radio.gets(envelope_on([0, 1, 2, 3, 9], 1)).envelopes[0]
  expect radio.handle(:hop_failed(stuck)) == Output {
    envelopes: [envelope_on([2, 1, 0], 0, :error(broken, 7, :dropped))],
    notes: [:packet(7, :no_substitute)],
  }

  expect radio.cache.routes() == [route_of([2, 1, 0])]
}

test "a relay salvages a packet by a route that it overheard" {
  var radio = Radio(2, widest_radius: 8)
  _ = radio.gets(envelope_on([4, 5, 9], 0))
  expect radio.handle(:hop_failed(envelope_on([0, 1, 2, 3, 9], 2))) == Output {
    envelopes: [
      envelope_on([2, 1, 0], 0, :error(broken, 7, :salvaged)),
      envelope_on([0, 1, 2, 4, 5, 9], 2),
    ],
    notes: [:packet(7, :salvaged(route_of([0, 1, 2, 4, 5, 9])))],
  }
}

test "a substitute can't go back through a radio that the packet has passed" {
  var radio = Radio(2, widest_radius: 8)
  _ = radio.gets(envelope_on([4, each(0, 1), 9], 0))
  expect radio.handle(:hop_failed(envelope_on([0, 1, 2, 3, 9], 2))).notes
    == [:packet(7, :no_substitute)]
}

test "a sender whose first hop fails tries its other route, and then a discovery" {
  var radio = Radio(0, widest_radius: 8)
  for relay in [1, 2] { _ = radio.gets(envelope_on([relay, 9], 0)) }
  first = radio.handle(:send(7, 9)).envelopes[0]
  second = radio.handle(:hop_failed(first)).envelopes[0]
  expect (first.route, second.route) == (route_of([0, 2, 9]), route_of([0, 1, 9]))
  expect radio.handle(:hop_failed(second)).requests.size == 1
}

test "a reply or an error that can't go on causes no more traffic" {
  var radio = Radio(1, widest_radius: 8)
  body = each(Body.error(broken, 7, :dropped), Body.reply(first_request, route_of([0, 1, 2])))
  stuck = radio.gets(envelope_on([2, 1, 0], 0, body)).envelopes[0]
  expect radio.handle(:hop_failed(stuck)) == Output {}
  expect radio.route_to(0) is none
}
