import ../helpers { route_of }

test "a sender asks its neighbors first, and widens when nobody answers" {
  var radio = Radio(0, widest_radius: 8)
  first = radio.handle(:send(7, 9))
  expect first.requests == [request_by([0], radius: 1)]
  expect radio.handle(:send(8, 9)) == Output { notes: [:packet(8, :waits(discovery))] }
  expect radio.handle(:woke(first.timers[0])).requests == [request_by([0], radius: 2, attempt: 1)]
}

test "a reply releases the waiting packets in order, and ends the search" {
  var radio = Radio(0, widest_radius: 8)
  first = radio.handle(:send(7, 9))
  _ = radio.handle(:send(8, 9))
  out = radio.gets(envelope_on([9, 1, 0], 1, :reply(first_request, route_of([0, 1, 9]))))
  expect out.envelopes == [envelope_on([0, 1, 9], 0), envelope_on([0, 1, 9], 0, :packet(8))]
  expect radio.handle(:woke(first.timers[0])) == Output {}
}

test "any overheard route ends a search, and only the search for its radio" {
  var radio = Radio(0, widest_radius: 8)
  timer = radio.handle(:send(7, 9)).timers[0]
  other_timer = radio.handle(:send(8, 6)).timers[0]

  theirs = RequestId { discovery: DiscoveryId { sender: 9, number: 0 }, attempt: 0 }
  message = each(
    Message.request(Request { id: theirs, target: 5, radius: 2, path: route_of([9, 4]) }),
    Message.envelope(envelope_on([4, 9], 0, :packet(1))),
    Message.envelope(envelope_on([9, 4, 5], 1, :error(broken, 1, :dropped))),
    Message.envelope(envelope_on([4, 9], 0, :reply(theirs, route_of([9, 4, 5])))),
  )

  way = route_of([0, 4, 9])
  expect radio.handle(:heard(message)) == Output {
    envelopes: [envelope_on([0, 4, 9], 0)],
    notes: [:discovery(discovery, :found(way)), :packet(7, :sent(way))],
  }

  expect radio.handle(:woke(timer)) == Output {}
  expect radio.handle(:woke(other_timer)).requests.size == 1
}

test "a packet that came after the last request gets a discovery of its own" {
  var radio = Radio(0, widest_radius: 1)
  var timer = radio.handle(:send(7, 9)).timers[0]
  for _ in 0..3 { timer = radio.handle(:woke(timer)).timers[0] }
  _ = radio.handle(:send(8, 9))
  second = DiscoveryId { sender: 0, number: 1 }
  expect radio.handle(:woke(timer)).notes == [
    :discovery(discovery, :gave_up),
    :packet(7, :no_route_found),
    :discovery(second, :started(9)),
    :packet(8, :waits(second)),
  ]
}

test "a timer that's left over from one search doesn't hurry the next" {
  var radio = Radio(0, widest_radius: 8)
  stale = radio.handle(:send(7, 9)).timers[0]
  packet = radio.gets(envelope_on([9, 0], 0, :reply(first_request, route_of([0, 9])))).envelopes[0]
  expect radio.handle(:hop_failed(packet)).requests.size == 1
  expect radio.handle(:woke(stale)) == Output {}
}

test "a sender's next discovery warns of the break, and the one after doesn't" {
  var radio = Radio(0, widest_radius: 8)
  _ = radio.gets(envelope_on([2, 1, 0], 1, :error(broken, 7, :dropped)))
  first = radio.handle(:send(8, 9))
  expect first.requests[0].broken == [broken]
  expect radio.handle(:woke(first.timers[0])).requests[0].broken == [broken]
  expect radio.handle(:send(9, 8)).requests[0].broken.is_empty()
}

test "a discovery warns of every break since the last one, and of each only once" {
  var radio = Radio(0, widest_radius: 8)
  other = Link { from: 2, to: 4 }
  for link in [broken, other, broken] {
    _ = radio.gets(envelope_on([2, 1, 0], 1, :error(link, 7, :dropped)))
  }

  expect radio.handle(:send(8, 9)).requests[0].broken == [broken, other]
}

test "a sender warns of its own failed first hop, at once or in a later discovery" {
  var radio = Radio(0, widest_radius: 8)
  for relay in [1, 2] { _ = radio.gets(envelope_on([relay, 9], 0)) }
  first = radio.handle(:send(7, 9)).envelopes[0]
  second = radio.handle(:hop_failed(first)).envelopes[0]
  expect radio.handle(:hop_failed(second)).requests[0].broken
    == [Link { from: 0, to: 2 }, Link { from: 0, to: 1 }]
}

test "a radio doesn't warn of links that failed other radios' packets" {
  var radio = Radio(each(1, 5), widest_radius: 8)
  _ = radio.gets(envelope_on([2, 1, 0], 0, :error(broken, 7, :dropped)))
  expect radio.handle(:send(8, 9)).requests[0].broken.is_empty()
}
