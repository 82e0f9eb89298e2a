import ../printed { report_of, without_remarks }

test "hearing a known route renews its links, but doesn't make it newer" {
  var radio = Radio(0, widest_radius: 8, lifetime: 10s)
  for relay in [1, 2] { _ = radio.gets(envelope_on([relay, 9], 0)) }
  _ = radio.handle(:clock(4s))
  _ = radio.gets(envelope_on([1, 9], 0))
  expect radio.routes_at(9999ms) == [[0, 1, 9], [0, 2, 9]]
  expect radio.routes_at(10s) == [[0, 1, 9]]
  expect radio.routes_at(14s).is_empty()
}

test "a message renews nothing beyond a link that's still distrusted" {
  var radio = Radio(5, widest_radius: 8, lifetime: 10s)
  _ = radio.gets(envelope_on([7, 3, 9], 0))
  _ = radio.handle(:clock(4s))
  _ = radio.gets(envelope_on([7, 3], 0, :error(broken, 6, :dropped)))
  _ = radio.gets(envelope_on([1, 2, 3, 9], 0))
  expect radio.routes_at(10s) == [[5, 7, 3], [5, 1, 2]]
}

test "a hop that works renews just its link, and teaches no route" {
  var radio = Radio(0, widest_radius: 8, lifetime: 10s)
  _ = radio.gets(envelope_on([1, 9], 0))
  _ = radio.handle(:clock(4s))
  for to in [1, 2] {
    expect radio.handle(:hop_worked(Link { from: 0, to })) == Output {}
  }

  expect radio.routes_at(13999ms) == [[0, 1]]
  expect radio.routes_at(14s).is_empty()
}

test "links that expired at different times are cut in that order, however late that's noticed" {
  var radio = Radio(0, widest_radius: 8, lifetime: 10s)
  routes: List<List<RadioId>> = [[1, 9, 3], [2, 9, 5], [1, 9, 4]]
  for route in routes { _ = radio.gets(envelope_on(route, 0)) }
  _ = radio.handle(:clock(1s))
  _ = radio.gets(envelope_on([1, 9, 3], 0))
  _ = radio.handle(:clock(5s))
  for relay in [1, 2] { _ = radio.gets(envelope_on([relay, 9], 0)) }
  expect radio.routes_at(12s) == [[0, 1, 9], [0, 2, 9]]
}

test "expiry causes no distrust or warning, and ends no distrust" {
  var radio = Radio(5, widest_radius: 8, lifetime: 10s)
  _ = radio.gets(envelope_on([1, 2, 3, 9], 0))
  _ = radio.gets(envelope_on([7, 8], 0, :error(broken, 6, :dropped)))
  expect radio.routes_at(10s).is_empty()
  expect radio.handle(:send(7, 9)).requests[0].broken.is_empty()
  _ = radio.gets(envelope_on([1, 2, 3, 9], 0))
  expect radio.routes_at(10s) == [[5, 1, 2]]
}

test "a link expires one lifetime after its last renewal, before that instant's lines" {
  text = """
    lifetime 10s
    radio a 0 0
    radio b 100 0
    radio c 200 0
    at 0s send a c
    at 5s send a b
    at 10089ms show a
    at 10090ms show a
    at 15009ms show a
    at 15010ms send a b
    """
  expect report_of(text) == without_remarks("""
    Packet 1, a to c: delivered in 90ms, over 2 hops
       0.000s  a has no route, and waits for discovery 1
       0.070s  a sends it by a > b > c
       0.080s  b relays it
       0.090s  c receives it

    Packet 2, a to b: delivered in 10ms, over 1 hop
       5.000s  a sends it by a > b
       5.010s  b receives it  <- this renews a > b alone

    Packet 3, a to b: delivered in 30ms, over 1 hop
      15.010s  a has no route, and waits for discovery 2  <- a > b has just expired
      15.030s  a sends it by a > b
      15.040s  b receives it

    Discovery 1, a for c: found a > b > c in 70ms, at a cost of 5 transmissions
       0.000s  radius 1: 1 for the request, 0 for replies
       0.030s  radius 2: 2 for the request, 2 for replies

    Discovery 2, a for b: found a > b in 20ms, at a cost of 2 transmissions
      15.010s  radius 1: 1 for the request, 1 for replies

    At 10.089s, a remembers 1 route  <- b > c was last renewed at 0.090s
      a > b > c

    At 10.090s, a remembers 1 route  <- cut where b > c has expired
      a > b

    At 15.009s, a remembers 1 route  <- a > b has 1ms left
      a > b

    Transmissions  packets  requests  replies  errors
      a                  3         3        0       0
      b                  1         1        2       0
      c                  0         0        1       0

    Delivered 3 of 3 packets.
    Carrying packets took 4 transmissions, discovery 7, and reporting breaks 0.

    """)
}

test "traffic keeps a route alive, and `resends 0` still gets its last line" {
  text = """
    radio a 0 0
    radio b 100 0
    radio c 200 0
    at 0s send a c every 900ms until 2700ms
    at 4s send a c
    lifetime 1s
    resends 0
    """
  expect report_of(text) == without_remarks("""
    Packet 1, a to c: delivered in 90ms, over 2 hops
       0.000s  a has no route, and waits for discovery 1
       0.070s  a sends it by a > b > c
       0.080s  b relays it
       0.090s  c receives it

    Packet 2, a to c: delivered in 20ms, over 2 hops
       0.900s  a sends it by a > b > c
       0.910s  b relays it
       0.920s  c receives it

    Packet 3, a to c: delivered in 20ms, over 2 hops
       1.800s  a sends it by a > b > c
       1.810s  b relays it
       1.820s  c receives it

    Packet 4, a to c: delivered in 20ms, over 2 hops
       2.700s  a sends it by a > b > c  <- the route has outlived its first lifetime
       2.710s  b relays it
       2.720s  c receives it

    Packet 5, a to c: delivered in 90ms, over 2 hops
       4.000s  a has no route, and waits for discovery 2  <- it expired in the pause
       4.070s  a sends it by a > b > c
       4.080s  b relays it
       4.090s  c receives it

    Discovery 1, a for c: found a > b > c in 70ms, at a cost of 5 transmissions
       0.000s  radius 1: 1 for the request, 0 for replies
       0.030s  radius 2: 2 for the request, 2 for replies

    Discovery 2, a for c: found a > b > c in 70ms, at a cost of 5 transmissions
       4.000s  radius 1: 1 for the request, 0 for replies
       4.030s  radius 2: 2 for the request, 2 for replies

    Transmissions  packets  requests  replies  errors
      a                  5         4        0       0
      b                  5         2        2       0
      c                  0         0        2       0

    Delivered 5 of 5 packets.
    Carrying packets took 10 transmissions, discovery 10, and reporting breaks 0.
    Resending saved 0 of 0 packets.  <- printed even for `resends 0`

    """)
}
