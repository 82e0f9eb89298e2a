import ../helpers { route_of }
import ../printed { report_of, without_remarks }

test "forgetting wipes routes, distrust and saved warnings" {
  var radio = sender_with(max_resends: 0)
  _ = radio.gets(word_that(:dropped))
  expect radio.handle(:forget) == Output {}
  expect radio.cache.routes().is_empty()
  expect radio.handle(:send(8, 2)).requests[0].broken.is_empty()
  _ = radio.gets(envelope_on([1, 2, 3, 9], 0))
  expect radio.route_to(9) == route_of([0, 1, 2, 3, 9])
}

test "a radio that forgets doesn't forward a request again, or one that it has answered" {
  var relay = Radio(3, widest_radius: 8), answerer = Radio(3, widest_radius: 8)
  _ = answerer.gets(envelope_on([5, 9], 0))
  expect relay.hears(request_by([0, 1])).requests.size == 1
  expect answerer.hears(request_by([0, 1])).envelopes.size == 1

  var radio = each(relay, answerer)
  _ = radio.handle(:forget)
  expect radio.hears(request_by([0, 2])) == Output {}
  expect radio.hears(request_by([0, 2], attempt: 1))
    == Output { requests: [request_by([0, 2, 3], attempt: 1)] }
}

test "a search goes on through forgetting, with its packets and its warnings" {
  var radio = sender_with(max_resends: 0)
  _ = radio.gets(word_that(:dropped))
  timer = radio.handle(:send(8, 9)).timers[0]
  _ = radio.handle(:send(9, 9))
  _ = radio.handle(:forget)
  expect radio.handle(:woke(timer)).requests
    == [Request { ..request_by([0], radius: 2, attempt: 1), broken: [broken] }]
  expect radio.gets(envelope_on([4, 9], 0)).envelopes.map(sent => sent.body)
    == [:packet(8), :packet(9)]
}

test "forgetting neither uses up a resend nor gives one back" {
  var radio = sender_with(max_resends: 2)
  _ = radio.gets(word_that(:dropped))
  _ = radio.gets(envelope_on([4, 9], 0))
  _ = radio.handle(:forget)
  expect radio.gets(word_that(:dropped)).notes.has(:packet(7, :resent(2, 2)))
}

test "a first hop that fails after forgetting is a new break, with no old route to fall back on" {
  var radio = Radio(0, widest_radius: 8)
  for relay in [1, 2] { _ = radio.gets(envelope_on([relay, 9], 0)) }
  under_way = radio.handle(:send(7, 9)).envelopes[0]
  _ = radio.handle(:forget)
  out = radio.handle(:hop_failed(under_way))
  expect out.envelopes.is_empty() and out.requests[0].broken == [Link { from: 0, to: 2 }]
}

test "a link that's learned again after forgetting lasts a whole lifetime" {
  var radio = Radio(0, widest_radius: 8, lifetime: 10s)
  _ = radio.gets(envelope_on([1, 9], 0))
  _ = radio.handle(:clock(4s))
  _ = radio.handle(:forget)
  _ = radio.gets(envelope_on([1, 9], 0))
  expect radio.routes_at(13999ms) == [[0, 1, 9]]
  expect radio.routes_at(14s).is_empty()
}

test "a crash forgets routes, searches, seen requests and breaks, but not the count of discoveries" {
  var radio = Radio(3, widest_radius: 8)
  timer = radio.handle(:send(7, 9)).timers[0]
  _ = radio.hears(request_by([0, 1]))
  _ = radio.gets(envelope_on([2, 1, 3], 1, :error(Link { from: 2, to: 4 }, 6, :dropped)))
  before = DiscoveryId { sender: 3, number: 0 }
  expect radio.handle(:crashed)
    == Output { notes: [:discovery(before, :cut_short), :packet(7, :lost_in_crash)] }

  expect radio.cache.routes().is_empty()
  expect radio.handle(:woke(timer)) == Output {}
  expect radio.hears(request_by([0, 1])).requests == [request_by([0, 1, 3])]
  after = radio.handle(:send(8, 9)).requests[0]
  expect after.broken.is_empty() and after.id.discovery == DiscoveryId { sender: 3, number: 1 }
}

test "a crash loses the packets that joined a search late too" {
  var radio = Radio(0, widest_radius: 8)
  for packet in [7, 8] { _ = radio.handle(:send(packet, 9)) }
  expect radio.handle(:crashed).notes[1..]
    == [:packet(7, :lost_in_crash), :packet(8, :lost_in_crash)]
}

test "a sender that forgets has to discover again, and other radios still remember" {
  text = """
    radio ann 0 0
    radio bob 100 0
    radio cat 200 0
    at 0s send ann cat
    at 1s show ann
    at 1s forget ann
    at 1s show ann
    at 1s show bob
    at 2s send ann cat
    at 3s show ann
    """
  expect report_of(text) == without_remarks("""
    Packet 1, ann to cat: delivered in 90ms, over 2 hops
       0.000s  ann has no route, and waits for discovery 1
       0.070s  ann sends it by ann > bob > cat
       0.080s  bob relays it
       0.090s  cat receives it

    Packet 2, ann to cat: delivered in 40ms, over 2 hops
       2.000s  ann has no route, and waits for discovery 2  <- ann has to ask again
       2.020s  ann sends it by ann > bob > cat
       2.030s  bob relays it
       2.040s  cat receives it

    Discovery 1, ann for cat: found ann > bob > cat in 70ms, at a cost of 5 transmissions
       0.000s  radius 1: 1 for the request, 0 for replies
       0.030s  radius 2: 2 for the request, 2 for replies

    Discovery 2, ann for cat: found ann > bob > cat in 20ms, at a cost of 2 transmissions
       2.000s  radius 1: 1 for the request, 1 for replies  <- bob answers from memory

    At 1.000s, ann remembers 1 route
      ann > bob > cat

    At 1.000s, ann remembers 0 routes  <- just after the `forget`

    At 1.000s, bob remembers 2 routes  <- untouched
      bob > ann
      bob > cat

    At 3.000s, ann remembers 1 route
      ann > bob > cat

    Transmissions  packets  requests  replies  errors
      ann                2         3        0       0
      bob                2         1        2       0
      cat                0         0        1       0

    Delivered 2 of 2 packets.
    Carrying packets took 4 transmissions, discovery 7, and reporting breaks 0.

    """)
}

test "a relay that forgets has no substitute to salvage by" {
  text = """
    radio ann 0 0
    radio bob 100 0
    radio cat 170 60
    radio eve 170 -60
    radio dan 240 0
    at 0s send ann dan
    at 1s forget bob
    at 1s move eve 170 -300
    at 2s send ann dan
    at 3s show bob
    """
  expect report_of(text) == without_remarks("""
    Packet 1, ann to dan: delivered in 170ms, over 3 hops
       0.000s  ann has no route, and waits for discovery 1
       0.140s  ann sends it by ann > bob > cat > dan
       0.150s  bob relays it
       0.160s  cat relays it
       0.170s  dan receives it

    Packet 2, ann to dan: not delivered
       2.000s  ann sends it by ann > bob > eve > dan
       2.010s  bob relays it
       2.020s  the hop bob > eve breaks: eve is out of range
       2.020s  bob drops it: it knows no substitute route  <- bob knew bob > cat > dan before
       2.030s  ann hears that bob > eve is broken

    Discovery 1, ann for dan: found ann > bob > cat > dan in 140ms, at a cost of 13 transmissions
       0.000s  radius 1: 1 for the request, 0 for replies
       0.030s  radius 2: 2 for the request, 0 for replies
       0.080s  radius 4: 4 for the request, 6 for replies

    At 3.000s, bob remembers 1 route
      bob > ann

    Transmissions  packets  requests  replies  errors
      ann                2         3        0       0
      bob                2         2        2       1
      cat                1         1        1       0
      eve                0         1        1       0
      dan                0         0        2       0

    Delivered 1 of 2 packets.
    Carrying packets took 5 transmissions, discovery 13, and reporting breaks 1.

    """)
}

test "forgetting lets searches and transmissions go on, and leaves a radio down that was down" {
  text = """
    radio ann 0 0
    radio bob 500 0
    at 0s send ann bob
    at 500ms forget ann
    at 600ms move bob 50 0
    at 2s send ann bob
    at 2005ms forget ann
    at 3s show ann
    at 4s crash bob
    at 5s forget bob
    at 6s send bob ann
    """
  expect report_of(text, keeps_trace: true) == without_remarks("""
    On the air
       0.010s  ann asks for bob: discovery 1, radius 1, path ann; heard by nobody
       1.040s  ann asks for bob: discovery 1, radius 1, path ann; heard by bob  <- still asking
       1.050s  bob to ann: a reply with ann > bob; heard by ann
       1.060s  ann to bob: packet 1, by ann > bob; heard by bob
       2.010s  ann to bob: packet 2, by ann > bob; heard by bob

    Packet 1, ann to bob: delivered in 1.06s, over 1 hop
       0.000s  ann has no route, and waits for discovery 1
       1.050s  ann sends it by ann > bob
       1.060s  bob receives it

    Packet 2, ann to bob: delivered in 10ms, over 1 hop
       2.000s  ann sends it by ann > bob
       2.010s  bob receives it  <- it was on the air as ann forgot

    Packet 3, bob to ann: not delivered
       6.000s  bob is down, and can't send it  <- the `forget` didn't restart bob

    Discovery 1, ann for bob: found ann > bob in 1.05s, at a cost of 3 transmissions
       0.000s  radius 1: 1 for the request, 0 for replies
       1.030s  radius 1: 1 for the request, 1 for replies

    At 3.000s, ann remembers 0 routes

    Transmissions  packets  requests  replies  errors
      ann                2         2        0       0
      bob                0         0        1       0

    Delivered 2 of 3 packets.
    Carrying packets took 2 transmissions, discovery 3, and reporting breaks 0.

    """)
}

test "a packet is still resent after its sender forgets" {
  text = """
    resends 1
    radio ann 0 0
    radio bob 100 0
    radio cat 200 0
    at 0s send ann cat
    at 1s crash cat
    at 2s send ann cat
    at 2015ms forget ann
    at 2035ms restart cat
    """
  expect report_of(text) == without_remarks("""
    Packet 1, ann to cat: delivered in 90ms, over 2 hops
       0.000s  ann has no route, and waits for discovery 1
       0.070s  ann sends it by ann > bob > cat
       0.080s  bob relays it
       0.090s  cat receives it

    Packet 2, ann to cat: delivered in 120ms, over 2 hops
       2.000s  ann sends it by ann > bob > cat
       2.010s  bob relays it
       2.020s  the hop bob > cat breaks: cat is down
       2.020s  bob drops it: it knows no substitute route
       2.030s  ann hears that bob > cat is broken
       2.030s  ann tries again: resend 1 of 1  <- though ann forgot at 2.015s
       2.030s  ann has no route, and waits for discovery 2
       2.100s  ann sends it by ann > bob > cat
       2.110s  bob relays it
       2.120s  cat receives it

    Discovery 1, ann for cat: found ann > bob > cat in 70ms, at a cost of 5 transmissions
       0.000s  radius 1: 1 for the request, 0 for replies
       0.030s  radius 2: 2 for the request, 2 for replies

    Discovery 2, ann for cat: found ann > bob > cat in 70ms, at a cost of 5 transmissions
       2.030s  radius 1: 1 for the request, 0 for replies
       2.060s  radius 2: 2 for the request, 2 for replies

    Transmissions  packets  requests  replies  errors
      ann                3         4        0       0
      bob                3         2        2       1
      cat                0         0        2       0

    Delivered 2 of 2 packets.
    Carrying packets took 6 transmissions, discovery 10, and reporting breaks 1.
    Resending saved 1 of 1 packet.

    """)
}

test "a sender that forgets no longer warns of an earlier break" {
  text = """
    radio ann 0 0
    radio bob 100 0
    radio cat 200 0
    radio eve 0 -100
    at 0s send ann cat
    at 1s crash cat
    at 2s send ann cat
    at 3s restart cat
    at 4s send cat bob
    at 5s forget ann
    at 5s forget eve
    at 6s send ann eve
    at 7s show bob
    """
  expect report_of(text) == without_remarks("""
    Packet 1, ann to cat: delivered in 90ms, over 2 hops
       0.000s  ann has no route, and waits for discovery 1
       0.070s  ann sends it by ann > bob > cat
       0.080s  bob relays it
       0.090s  cat receives it

    Packet 2, ann to cat: not delivered
       2.000s  ann sends it by ann > bob > cat
       2.010s  bob relays it
       2.020s  the hop bob > cat breaks: cat is down
       2.020s  bob drops it: it knows no substitute route
       2.030s  ann hears that bob > cat is broken

    Packet 3, cat to bob: delivered in 30ms, over 1 hop
       4.000s  cat has no route, and waits for discovery 2
       4.020s  cat sends it by cat > bob
       4.030s  bob receives it

    Packet 4, ann to eve: delivered in 30ms, over 1 hop
       6.000s  ann has no route, and waits for discovery 3
       6.020s  ann sends it by ann > eve
       6.030s  eve receives it

    Discovery 1, ann for cat: found ann > bob > cat in 70ms, at a cost of 6 transmissions
       0.000s  radius 1: 1 for the request, 0 for replies
       0.030s  radius 2: 3 for the request, 2 for replies

    Discovery 2, cat for bob: found cat > bob in 20ms, at a cost of 2 transmissions
       4.000s  radius 1: 1 for the request, 1 for replies

    Discovery 3, ann for eve: found ann > eve in 20ms, at a cost of 2 transmissions
       6.000s  radius 1: 1 for the request, 1 for replies

    At 7.000s, bob remembers 2 routes  <- ann's last request didn't cut bob > cat
      bob > ann > eve
      bob > cat

    Transmissions  packets  requests  replies  errors
      ann                3         3        0       0
      bob                2         1        2       1
      cat                1         1        1       0
      eve                0         1        1       0

    Delivered 3 of 4 packets.
    Carrying packets took 6 transmissions, discovery 10, and reporting breaks 1.

    """)
}

test "a relay that forgets a break believes the next packet's route" {
  text = """
    radio ann 0 0
    radio bob 100 0
    radio cat 200 0
    at 0s send ann cat
    at 1s crash cat
    at 2s send ann cat every 25ms until 2025ms
    at 2032ms forget bob
    at 2040ms show bob
    """
  expect report_of(text) == without_remarks("""
    Packet 1, ann to cat: delivered in 90ms, over 2 hops
       0.000s  ann has no route, and waits for discovery 1
       0.070s  ann sends it by ann > bob > cat
       0.080s  bob relays it
       0.090s  cat receives it

    Packet 2, ann to cat: not delivered
       2.000s  ann sends it by ann > bob > cat
       2.010s  bob relays it
       2.020s  the hop bob > cat breaks: cat is down
       2.020s  bob drops it: it knows no substitute route
       2.030s  ann hears that bob > cat is broken

    Packet 3, ann to cat: not delivered
       2.025s  ann sends it by ann > bob > cat
       2.035s  bob relays it
       2.045s  the hop bob > cat breaks: cat is down
       2.045s  bob drops it: it knows no substitute route
       2.055s  ann hears that bob > cat is broken

    Discovery 1, ann for cat: found ann > bob > cat in 70ms, at a cost of 5 transmissions
       0.000s  radius 1: 1 for the request, 0 for replies
       0.030s  radius 2: 2 for the request, 2 for replies

    At 2.040s, bob remembers 2 routes  <- packet 3 has taught it bob > cat again
      bob > ann
      bob > cat

    Transmissions  packets  requests  replies  errors
      ann                3         2        0       0
      bob                3         1        1       2
      cat                0         0        1       0

    Delivered 1 of 3 packets.
    Carrying packets took 6 transmissions, discovery 5, and reporting breaks 2.

    """)
}

test "a crash loses a waiting packet or one on the air, and what it cuts off still counts" {
  text = """
    radio a 0 0
    radio b 100 0
    radio c 200 0
    at 0s send a c
    at 35ms restart a
    at 1s send a c
    at 1.085s crash b
    """
  expect report_of(text) == without_remarks("""
    Packet 1, a to c: not delivered
       0.000s  a has no route, and waits for discovery 1
       0.035s  a crashes, and loses it  <- it was waiting

    Packet 2, a to c: not delivered
       1.000s  a has no route, and waits for discovery 2
       1.070s  a sends it by a > b > c
       1.080s  b relays it
       1.085s  b crashes, and loses it  <- it was on the air

    Discovery 1, a for c: cut short by a crash after 35ms, at a cost of 2 transmissions
       0.000s  radius 1: 1 for the request, 0 for replies
       0.030s  radius 2: 1 for the request, 0 for replies  <- cut off, but counted

    Discovery 2, a for c: found a > b > c in 70ms, at a cost of 5 transmissions
       1.000s  radius 1: 1 for the request, 0 for replies
       1.030s  radius 2: 2 for the request, 2 for replies

    Transmissions  packets  requests  replies  errors
      a                  1         4        0       0
      b                  1         1        1       0
      c                  0         0        1       0

    Delivered 0 of 2 packets.
    Carrying packets took 2 transmissions, discovery 7, and reporting breaks 0.

    """)
}
