import ../helpers { route_of }
import ../printed { report_of, without_remarks }

test "a sender asks its neighbors first, and widens when nobody answers" {
  var radio = Radio(0, widest_radius: 8)
  first = radio.handle(:send(7, 9))
  expect first.requests == [request_by([0], radius: 1)]
  expect radio.handle(:send(8, 9)) == Output { notes: [:packet(8, :waits(discovery))] }
  expect radio.handle(:woke(first.timers[0])).requests == [request_by([0], radius: 2, attempt: 1)]
}

test "a reply releases the waiting packets in order, and ends the search" {
  var radio = Radio(0, widest_radius: 8)
  first = radio.handle(:send(7, 9))
  _ = radio.handle(:send(8, 9))
  out = radio.gets(envelope_on([9, 1, 0], 1, :reply(first_request, route_of([0, 1, 9]))))
  expect out.envelopes == [envelope_on([0, 1, 9], 0), envelope_on([0, 1, 9], 0, :packet(8))]
  expect radio.handle(:woke(first.timers[0])) == Output {}
}

test "any overheard route ends a search, and only the search for its radio" {
  var radio = Radio(0, widest_radius: 8)
  timer = radio.handle(:send(7, 9)).timers[0]
  other_timer = radio.handle(:send(8, 6)).timers[0]

  theirs = RequestId { discovery: DiscoveryId { sender: 9, number: 0 }, attempt: 0 }
  message = each(
    Message.request(Request { id: theirs, target: 5, radius: 2, path: route_of([9, 4]) }),
    Message.envelope(envelope_on([4, 9], 0, :packet(1))),
    Message.envelope(envelope_on([9, 4, 5], 1, :error(broken, 1, :dropped))),
    Message.envelope(envelope_on([4, 9], 0, :reply(theirs, route_of([9, 4, 5])))),
  )

  way = route_of([0, 4, 9])
  expect radio.handle(:heard(message)) == Output {
    envelopes: [envelope_on([0, 4, 9], 0)],
    notes: [:discovery(discovery, :found(way)), :packet(7, :sent(way))],
  }

  expect radio.handle(:woke(timer)) == Output {}
  expect radio.handle(:woke(other_timer)).requests.size == 1
}

test "a packet that came after the last request gets a discovery of its own" {
  var radio = Radio(0, widest_radius: 1)
  var timer = radio.handle(:send(7, 9)).timers[0]
  for _ in 0..3 { timer = radio.handle(:woke(timer)).timers[0] }
  _ = radio.handle(:send(8, 9))
  second = DiscoveryId { sender: 0, number: 1 }
  expect radio.handle(:woke(timer)).notes == [
    :discovery(discovery, :gave_up),
    :packet(7, :no_route_found),
    :discovery(second, :started(9)),
    :packet(8, :waits(second)),
  ]
}

test "a timer that's left over from one search doesn't hurry the next" {
  var radio = Radio(0, widest_radius: 8)
  stale = radio.handle(:send(7, 9)).timers[0]
  packet = radio.gets(envelope_on([9, 0], 0, :reply(first_request, route_of([0, 9])))).envelopes[0]
  expect radio.handle(:hop_failed(packet)).requests.size == 1
  expect radio.handle(:woke(stale)) == Output {}
}

test "a sender's next discovery warns of the break, and the one after doesn't" {
  var radio = Radio(0, widest_radius: 8)
  _ = radio.gets(envelope_on([2, 1, 0], 1, :error(broken, 7, :dropped)))
  first = radio.handle(:send(8, 9))
  expect first.requests[0].broken == [broken]
  expect radio.handle(:woke(first.timers[0])).requests[0].broken == [broken]
  expect radio.handle(:send(9, 8)).requests[0].broken.is_empty()
}

test "a discovery warns of every break since the last one, and of each only once" {
  var radio = Radio(0, widest_radius: 8)
  other = Link { from: 2, to: 4 }
  for link in [broken, other, broken] {
    _ = radio.gets(envelope_on([2, 1, 0], 1, :error(link, 7, :dropped)))
  }

  expect radio.handle(:send(8, 9)).requests[0].broken == [broken, other]
}

test "a sender warns of its own failed first hop, at once or in a later discovery" {
  var radio = Radio(0, widest_radius: 8)
  for relay in [1, 2] { _ = radio.gets(envelope_on([relay, 9], 0)) }
  first = radio.handle(:send(7, 9)).envelopes[0]
  second = radio.handle(:hop_failed(first)).envelopes[0]
  expect radio.handle(:hop_failed(second)).requests[0].broken
    == [Link { from: 0, to: 2 }, Link { from: 0, to: 1 }]
}

test "a radio doesn't warn of links that failed other radios' packets" {
  var radio = Radio(each(1, 5), widest_radius: 8)
  _ = radio.gets(envelope_on([2, 1, 0], 0, :error(broken, 7, :dropped)))
  expect radio.handle(:send(8, 9)).requests[0].broken.is_empty()
}

test "a search that gives up drops only the packets that it asked for" {
  text = """
    radio a 0 0
    radio b 500 0
    at 0s send a b
    at 7.1s send a b
    at 7.11s move b 100 0
    """
  expect report_of(text) == without_remarks("""
    Packet 1, a to b: not delivered
       0.000s  a has no route, and waits for discovery 1
       7.120s  a drops it: no route was found  <- it waited for the requests

    Packet 2, a to b: delivered in 50ms, over 1 hop
       7.100s  a has no route, and waits for discovery 1
       7.120s  a has no route, and waits for discovery 2  <- it came after the last one
       7.140s  a sends it by a > b
       7.150s  b receives it

    Discovery 1, a for b: gave up after 7.12s, at a cost of 4 transmissions
       0.000s  radius 1: 1 for the request, 0 for replies
       1.030s  radius 1: 1 for the request, 0 for replies
       3.060s  radius 1: 1 for the request, 0 for replies
       7.090s  radius 1: 1 for the request, 0 for replies

    Discovery 2, a for b: found a > b in 20ms, at a cost of 2 transmissions
       7.120s  radius 1: 1 for the request, 1 for replies

    Transmissions  packets  requests  replies  errors
      a                  1         5        0       0
      b                  0         0        1       0

    Delivered 1 of 2 packets.
    Carrying packets took 1 transmission, discovery 6, and reporting breaks 0.

    """)
}

test "a lost reply is made up for by the next request" {
  text = """
    radio a 0 0
    radio b 100 0
    radio c 200 0
    at 0s send a c
    at 65ms move a -50 0
    at 500ms move a 0 0
    """
  expect report_of(text, keeps_trace: true) == without_remarks("""
    On the air
       0.010s  a asks for c: discovery 1, radius 1, path a; heard by b
       0.040s  a asks for c: discovery 1, radius 2, path a; heard by b
       0.050s  b asks for c: discovery 1, radius 2, path a > b; heard by a, c
       0.060s  c to b: a reply with a > b > c; heard by b
       0.070s  b to a: a reply with a > b > c; heard by c  <- a has moved away
       1.090s  a asks for c: discovery 1, radius 2, path a; heard by b
       1.100s  b to a: a reply with a > b > c; heard by a, c  <- from memory
       1.110s  a to b: packet 1, by a > b > c; heard by b
       1.120s  b to c: packet 1, by a > b > c; heard by a, c

    Packet 1, a to c: delivered in 1.12s, over 2 hops
       0.000s  a has no route, and waits for discovery 1
       1.100s  a sends it by a > b > c
       1.110s  b relays it
       1.120s  c receives it

    Discovery 1, a for c: found a > b > c in 1.1s, at a cost of 7 transmissions
       0.000s  radius 1: 1 for the request, 0 for replies
       0.030s  radius 2: 2 for the request, 2 for replies
       1.080s  radius 2: 1 for the request, 1 for replies

    Transmissions  packets  requests  replies  errors
      a                  1         3        0       0
      b                  1         1        2       0
      c                  0         0        1       0

    Delivered 1 of 1 packet.
    Carrying packets took 2 transmissions, discovery 7, and reporting breaks 0.

    """)
}

test "a search ends when its target's own request is heard" {
  text = """
    radio a 0 0
    radio b 500 0
    at 0s send a b
    at 0.5s move b 100 0
    at 0.6s send b a
    """
  expect report_of(text) == without_remarks("""
    Packet 1, a to b: delivered in 620ms, over 1 hop
       0.000s  a has no route, and waits for discovery 1
       0.610s  a sends it by a > b  <- a has heard b's request
       0.620s  b receives it

    Packet 2, b to a: delivered in 30ms, over 1 hop
       0.600s  b has no route, and waits for discovery 2
       0.620s  b sends it by b > a
       0.630s  a receives it

    Discovery 1, a for b: found a > b in 610ms, at a cost of 1 transmission
       0.000s  radius 1: 1 for the request, 0 for replies  <- nobody answered a

    Discovery 2, b for a: found b > a in 20ms, at a cost of 2 transmissions
       0.600s  radius 1: 1 for the request, 1 for replies

    Transmissions  packets  requests  replies  errors
      a                  1         1        1       0
      b                  1         1        0       0

    Delivered 2 of 2 packets.
    Carrying packets took 2 transmissions, discovery 3, and reporting breaks 0.

    """)
}
