import ../printed { report_of, without_remarks }

test "a resend's discovery warns of the break" {
  var radio = sender_with(max_resends: 2)
  out = radio.gets(word_that(:dropped))
  expect out.requests == [Request { ..request_by([0], radius: 1), broken: [broken] }]
  expect out.notes[..2] == [:packet(7, :told_of_break(broken)), :packet(7, :resent(1, 2))]
}

test "a salvage, an overheard error and a packet from before a crash cause no resend" {
  var radio = sender_with(max_resends: 2)
  told = Output { notes: [:packet(7, :told_of_break(broken))] }
  expect radio.gets(word_that(:salvaged)) == told
  expect radio.gets(word_that(:dropped, hop: 0)) == Output {}
  _ = radio.handle(:crashed)
  expect radio.gets(word_that(:dropped)) == told
}

test "a failed first hop neither uses up a resend nor gives one back" {
  var radio = sender_with(max_resends: 1)
  for relay in [4, 5, 6, 8] { _ = radio.gets(envelope_on([relay, 9], 0)) }
  _ = radio.handle(:hop_failed(envelope_on([0, 8, 9], 0)))
  resent = radio.gets(word_that(:dropped)).envelopes
  expect resent == [envelope_on([0, 6, 9], 0)]
  expect radio.handle(:hop_failed(resent[0])).envelopes == [envelope_on([0, 5, 9], 0)]
  expect radio.gets(word_that(:dropped)).envelopes.is_empty()
}

test "packets that an error's route releases leave before the one that's resent" {
  var radio = Radio(0, widest_radius: 8, max_resends: 1)
  _ = radio.gets(envelope_on([4, 9], 0))
  _ = radio.handle(:send(7, 9))
  _ = radio.handle(:send(8, 2))
  expect radio.gets(word_that(:dropped)).envelopes.map(sent => sent.body)
    == [:packet(8), :packet(7)]
}

test "a dropped packet is resent, but not a salvaged one, or one whose search gives up" {
  text = """
    resends 2
    radio ann 0 0
    radio bob 100 0
    radio cat 170 60
    radio dan 240 0
    radio eve 170 -60
    at 1s send ann dan
    at 3s move eve 170 -300
    at 5s send ann dan
    at 7s crash cat
    at 8s send ann dan
    at 8005ms send ann dan
    at 9s restart cat
    at 20s crash dan
    at 21s send ann dan
    """
  expect report_of(text) == without_remarks("""
    Packet 1, ann to dan: delivered in 170ms, over 3 hops
       1.000s  ann has no route, and waits for discovery 1
       1.140s  ann sends it by ann > bob > cat > dan
       1.150s  bob relays it
       1.160s  cat relays it
       1.170s  dan receives it

    Packet 2, ann to dan: delivered in 40ms, over 3 hops
       5.000s  ann sends it by ann > bob > eve > dan
       5.010s  bob relays it
       5.020s  the hop bob > eve breaks: eve is out of range
       5.020s  bob salvages it, by ann > bob > cat > dan
       5.030s  ann hears that bob > eve is broken  <- salvaged, so no resend
       5.030s  cat relays it
       5.040s  dan receives it

    Packet 3, ann to dan: delivered in 1.29s, over 3 hops
       8.000s  ann sends it by ann > bob > cat > dan
       8.010s  bob relays it
       8.020s  the hop bob > cat breaks: cat is down
       8.020s  bob drops it: it knows no substitute route
       8.030s  ann hears that bob > cat is broken
       8.030s  ann tries again: resend 1 of 2  <- dropped, so resent
       8.030s  ann has no route, and waits for discovery 2
       9.260s  ann sends it by ann > bob > cat > dan
       9.270s  bob relays it
       9.280s  cat relays it
       9.290s  dan receives it

    Packet 4, ann to dan: delivered in 1.285s, over 3 hops
       8.005s  ann sends it by ann > bob > cat > dan
       8.015s  bob relays it
       8.025s  the hop bob > cat breaks: cat is down
       8.025s  bob drops it: it knows no substitute route
       8.035s  ann hears that bob > cat is broken
       8.035s  ann tries again: resend 1 of 2  <- each packet has its own count
       8.035s  ann has no route, and waits for discovery 2
       9.260s  ann sends it by ann > bob > cat > dan
       9.270s  bob relays it
       9.280s  cat relays it
       9.290s  dan receives it

    Packet 5, ann to dan: not delivered
      21.000s  ann sends it by ann > bob > cat > dan
      21.010s  bob relays it
      21.020s  cat relays it
      21.030s  the hop cat > dan breaks: dan is down
      21.030s  cat drops it: it knows no substitute route
      21.050s  ann hears that cat > dan is broken
      21.050s  ann tries again: resend 1 of 2
      21.050s  ann has no route, and waits for discovery 3
      28.490s  ann drops it: no route was found  <- final, with a resend left

    Discovery 1, ann for dan: found ann > bob > cat > dan in 140ms, at a cost of 13 transmissions
       1.000s  radius 1: 1 for the request, 0 for replies
       1.030s  radius 2: 2 for the request, 0 for replies
       1.080s  radius 4: 4 for the request, 6 for replies

    Discovery 2, ann for dan: found ann > bob > cat > dan in 1.23s, at a cost of 11 transmissions
       8.030s  radius 1: 1 for the request, 0 for replies
       8.060s  radius 2: 2 for the request, 0 for replies
       8.110s  radius 4: 2 for the request, 0 for replies
       9.200s  radius 4: 3 for the request, 3 for replies

    Discovery 3, ann for dan: gave up after 7.44s, at a cost of 15 transmissions
      21.050s  radius 1: 1 for the request, 0 for replies
      21.080s  radius 2: 2 for the request, 0 for replies
      21.130s  radius 4: 3 for the request, 0 for replies
      22.220s  radius 4: 3 for the request, 0 for replies
      24.310s  radius 4: 3 for the request, 0 for replies
      28.400s  radius 4: 3 for the request, 0 for replies

    Transmissions  packets  requests  replies  errors
      ann                7        13        0       0
      bob                8        10        3       4
      cat                5         6        2       1
      dan                0         0        3       0
      eve                0         1        1       0

    Delivered 4 of 5 packets.
    Carrying packets took 20 transmissions, discovery 39, and reporting breaks 5.
    Resending saved 2 of 3 packets.  <- packets 3 and 4, but not 5

    """)
}

test "a resend takes a remembered route, and the last one isn't followed by another" {
  text = """
    resends 1
    radio a 0 0
    radio b 70 60
    radio c 70 -60
    radio d 140 0
    at 0s send a d
    at 1s move d -90 0
    at 2s send a d
    at 3s send a d
    """
  expect report_of(text) == without_remarks("""
    Packet 1, a to d: delivered in 90ms, over 2 hops
       0.000s  a has no route, and waits for discovery 1
       0.070s  a sends it by a > b > d
       0.080s  b relays it
       0.090s  d receives it

    Packet 2, a to d: not delivered
       2.000s  a sends it by a > c > d
       2.010s  c relays it
       2.020s  the hop c > d breaks: d is out of range
       2.020s  c drops it: it knows no substitute route
       2.030s  a hears that c > d is broken
       2.030s  a tries again: resend 1 of 1
       2.030s  a sends it by a > b > d  <- no discovery
       2.040s  b relays it
       2.050s  the hop b > d breaks: d is out of range
       2.050s  b drops it: it knows no substitute route
       2.060s  a hears that b > d is broken  <- no resend is left

    Packet 3, a to d: delivered in 30ms, over 1 hop
       3.000s  a has no route, and waits for discovery 2
       3.020s  a sends it by a > d
       3.030s  d receives it

    Discovery 1, a for d: found a > b > d in 70ms, at a cost of 8 transmissions
       0.000s  radius 1: 1 for the request, 0 for replies
       0.030s  radius 2: 3 for the request, 4 for replies

    Discovery 2, a for d: found a > d in 20ms, at a cost of 2 transmissions
       3.000s  radius 1: 1 for the request, 1 for replies

    Transmissions  packets  requests  replies  errors
      a                  4         3        0       0
      b                  2         1        1       1
      c                  1         1        1       1
      d                  0         0        3       0

    Delivered 2 of 3 packets.
    Carrying packets took 7 transmissions, discovery 10, and reporting breaks 2.
    Resending saved 0 of 1 packet.

    """)
}

test "a sender doesn't resend after its own crash, or if the error is lost" {
  text = """
    resends 3
    radio a 0 0
    radio b 100 0
    radio c 200 0
    at 0s send a c
    at 1s crash c
    at 2s send a c
    at 2015ms restart a
    at 3s restart c
    at 4s send a c
    at 5s crash c
    at 6s send a c
    at 6025ms move a -50 0
    """
  expect report_of(text) == without_remarks("""
    Packet 1, a to c: delivered in 90ms, over 2 hops
       0.000s  a has no route, and waits for discovery 1
       0.070s  a sends it by a > b > c
       0.080s  b relays it
       0.090s  c receives it

    Packet 2, a to c: not delivered
       2.000s  a sends it by a > b > c
       2.010s  b relays it
       2.020s  the hop b > c breaks: c is down
       2.020s  b drops it: it knows no substitute route
       2.030s  a hears that b > c is broken  <- no resend: a has restarted

    Packet 3, a to c: delivered in 90ms, over 2 hops
       4.000s  a has no route, and waits for discovery 2
       4.070s  a sends it by a > b > c
       4.080s  b relays it
       4.090s  c receives it

    Packet 4, a to c: not delivered
       6.000s  a sends it by a > b > c
       6.010s  b relays it
       6.020s  the hop b > c breaks: c is down
       6.020s  b drops it: it knows no substitute route  <- the error never reaches a

    Discovery 1, a for c: found a > b > c in 70ms, at a cost of 5 transmissions
       0.000s  radius 1: 1 for the request, 0 for replies
       0.030s  radius 2: 2 for the request, 2 for replies

    Discovery 2, a for c: found a > b > c in 70ms, at a cost of 5 transmissions
       4.000s  radius 1: 1 for the request, 0 for replies
       4.030s  radius 2: 2 for the request, 2 for replies

    Transmissions  packets  requests  replies  errors
      a                  4         4        0       0
      b                  4         2        2       2
      c                  0         0        2       0

    Delivered 2 of 4 packets.
    Carrying packets took 8 transmissions, discovery 10, and reporting breaks 2.
    Resending saved 0 of 0 packets.

    """)
}

test "a lifetime and resends work together, and the trace's words don't change" {
  text = """
    lifetime 5s
    resends 1
    radio a 0 0
    radio b 100 0
    radio c 200 0
    at 0s send a c
    at 1s move c -100 0
    at 2s send a c
    at 3s move c 200 0
    at 8s send a c
    """
  expect report_of(text, keeps_trace: true) == without_remarks("""
    On the air
       0.010s  a asks for c: discovery 1, radius 1, path a; heard by b
       0.040s  a asks for c: discovery 1, radius 2, path a; heard by b
       0.050s  b asks for c: discovery 1, radius 2, path a > b; heard by a, c
       0.060s  c to b: a reply with a > b > c; heard by b
       0.070s  b to a: a reply with a > b > c; heard by a, c
       0.080s  a to b: packet 1, by a > b > c; heard by b
       0.090s  b to c: packet 1, by a > b > c; heard by a, c
       2.010s  a to b: packet 2, by a > b > c; heard by b, c
       2.020s  b to c: packet 2, by a > b > c; heard by a
       2.030s  b to a: b > c is broken; heard by a  <- no word of the drop in the trace
       2.040s  a asks for c: discovery 2, radius 1, path a; heard by b, c
       2.050s  c to a: a reply with a > c; heard by a
       2.060s  a to c: packet 2, by a > c; heard by b, c
       8.010s  a asks for c: discovery 3, radius 1, path a; heard by b
       8.040s  a asks for c: discovery 3, radius 2, path a; heard by b
       8.050s  b asks for c: discovery 3, radius 2, path a > b; heard by a, c
       8.060s  c to b: a reply with a > b > c; heard by b
       8.070s  b to a: a reply with a > b > c; heard by a, c
       8.080s  a to b: packet 3, by a > b > c; heard by b
       8.090s  b to c: packet 3, by a > b > c; heard by a, c

    Packet 1, a to c: delivered in 90ms, over 2 hops
       0.000s  a has no route, and waits for discovery 1
       0.070s  a sends it by a > b > c
       0.080s  b relays it
       0.090s  c receives it

    Packet 2, a to c: delivered in 60ms, over 1 hop
       2.000s  a sends it by a > b > c
       2.010s  b relays it
       2.020s  the hop b > c breaks: c is out of range
       2.020s  b drops it: it knows no substitute route
       2.030s  a hears that b > c is broken
       2.030s  a tries again: resend 1 of 1  <- resent
       2.030s  a has no route, and waits for discovery 2
       2.050s  a sends it by a > c
       2.060s  c receives it

    Packet 3, a to c: delivered in 90ms, over 2 hops
       8.000s  a has no route, and waits for discovery 3  <- a > c has expired
       8.070s  a sends it by a > b > c
       8.080s  b relays it
       8.090s  c receives it

    Discovery 1, a for c: found a > b > c in 70ms, at a cost of 5 transmissions
       0.000s  radius 1: 1 for the request, 0 for replies
       0.030s  radius 2: 2 for the request, 2 for replies

    Discovery 2, a for c: found a > c in 20ms, at a cost of 2 transmissions
       2.030s  radius 1: 1 for the request, 1 for replies

    Discovery 3, a for c: found a > b > c in 70ms, at a cost of 5 transmissions
       8.000s  radius 1: 1 for the request, 0 for replies
       8.030s  radius 2: 2 for the request, 2 for replies

    Transmissions  packets  requests  replies  errors
      a                  4         5        0       0
      b                  3         2        2       1
      c                  0         0        3       0

    Delivered 3 of 3 packets.
    Carrying packets took 7 transmissions, discovery 12, and reporting breaks 1.
    Resending saved 1 of 1 packet.

    """)
}
