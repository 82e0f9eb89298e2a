import ../helpers { route_of }
import ../printed { report_of, without_remarks }

test "a bystander keeps quiet, and later uses what it overheard" {
  var radio = Radio(3, widest_radius: 8)
  expect radio.gets(envelope_on([4, 5, 6, 9], 1)) == Output {}
  expect radio.handle(:send(7, 4)).envelopes == [envelope_on([3, 5, 4], 0)]

  reply = envelope_on([3, 0], 0, :reply(first_request, route_of([0, 3, 5, 6, 9])))
  expect radio.hears(request_by([0])) == Output { envelopes: [reply] }
}

test "whoever hears a request learns the way back, from each copy" {
  // A relay, and the target.
  id = each(3, 9)
  var radio = Radio(id, widest_radius: 8)
  _ = radio.hears(request_by([0, 1, 2]))
  _ = radio.hears(request_by([0, 4]))
  expect radio.cache.routes() == [route_of([id, 2, 1, 0]), route_of([id, 4, 0])]
  expect radio.handle(:send(7, 0)).envelopes == [envelope_on([id, 4, 0], 0)]
}

test "a sender learns its neighbors by hearing them forward its request" {
  var radio = Radio(0, widest_radius: 8)
  expect radio.hears(request_by([0, 1])) == Output {}
  expect radio.cache.routes() == [route_of([0, 1])]
}

test "hearing of a break doesn't make an older route win over a newer one" {
  text = """
    radio d 140 0
    radio a 0 0
    radio b 70 60
    radio c 70 -600
    radio e 230 0
    at 0s send a e
    at 10s move c 70 -60
    at 11s send c d
    at 12s move b 0 90
    at 13s crash e
    at 14s send d e
    at 30s send a d
    """
  expect report_of(text) == without_remarks("""
    Packet 1, a to e: delivered in 170ms, over 3 hops
       0.000s  a has no route, and waits for discovery 1
       0.140s  a sends it by a > b > d > e
       0.150s  b relays it
       0.160s  d relays it
       0.170s  e receives it

    Packet 2, c to d: delivered in 30ms, over 1 hop
      11.000s  c has no route, and waits for discovery 2
      11.020s  c sends it by c > d
      11.030s  d receives it

    Packet 3, d to e: not delivered
      14.000s  d sends it by d > e
      14.010s  the hop d > e breaks: e is down  <- this cuts a > b > d > e, the older route
      14.010s  d has no route, and waits for discovery 3
      21.450s  d drops it: no route was found

    Packet 4, a to d: delivered in 20ms, over 2 hops
      30.000s  a sends it by a > c > d  <- the newer route
      30.010s  c relays it
      30.020s  d receives it

    Discovery 1, a for e: found a > b > d > e in 140ms, at a cost of 9 transmissions
       0.000s  radius 1: 1 for the request, 0 for replies
       0.030s  radius 2: 2 for the request, 0 for replies
       0.080s  radius 4: 3 for the request, 3 for replies

    Discovery 2, c for d: found c > d in 20ms, at a cost of 3 transmissions
      11.000s  radius 1: 1 for the request, 2 for replies

    Discovery 3, d for e: gave up after 7.44s, at a cost of 19 transmissions
      14.010s  radius 1: 1 for the request, 0 for replies
      14.040s  radius 2: 2 for the request, 0 for replies
      14.090s  radius 4: 4 for the request, 0 for replies
      15.180s  radius 4: 4 for the request, 0 for replies
      17.270s  radius 4: 4 for the request, 0 for replies
      21.360s  radius 4: 4 for the request, 0 for replies

    Transmissions  packets  requests  replies  errors
      d                  2         7        2       0
      a                  2         7        1       0
      b                  1         6        1       0
      c                  2         6        0       0
      e                  0         0        1       0

    Delivered 3 of 4 packets.
    Carrying packets took 7 transmissions, discovery 31, and reporting breaks 0.

    """)
}

test "a newer route that's cut at a break still wins over an older one" {
  text = """
    radio d 140 0
    radio a 0 0
    radio b 70 600
    radio c 70 -60
    radio e 230 0
    at 0s send a d
    at 10s move b 70 60
    at 10s move c 70 -600
    at 11s send b e
    at 13s crash e
    at 14s send d e
    at 29s show a
    at 30s send a d
    """
  expect report_of(text) == without_remarks("""
    Packet 1, a to d: delivered in 90ms, over 2 hops
       0.000s  a has no route, and waits for discovery 1
       0.070s  a sends it by a > c > d
       0.080s  c relays it
       0.090s  d receives it

    Packet 2, b to e: delivered in 90ms, over 2 hops
      11.000s  b has no route, and waits for discovery 2
      11.070s  b sends it by b > d > e
      11.080s  d relays it
      11.090s  e receives it

    Packet 3, d to e: not delivered
      14.000s  d sends it by d > e
      14.010s  the hop d > e breaks: e is down  <- this cuts a > b > d > e, the newer route
      14.010s  d has no route, and waits for discovery 3
      21.450s  d drops it: no route was found

    Packet 4, a to d: delivered in 20ms, over 2 hops
      30.000s  a sends it by a > b > d  <- still the newer route
      30.010s  b relays it
      30.020s  d receives it

    Discovery 1, a for d: found a > c > d in 70ms, at a cost of 5 transmissions
       0.000s  radius 1: 1 for the request, 0 for replies
       0.030s  radius 2: 2 for the request, 2 for replies

    Discovery 2, b for e: found b > d > e in 70ms, at a cost of 6 transmissions
      11.000s  radius 1: 1 for the request, 0 for replies
      11.030s  radius 2: 3 for the request, 2 for replies

    Discovery 3, d for e: gave up after 7.44s, at a cost of 15 transmissions
      14.010s  radius 1: 1 for the request, 0 for replies
      14.040s  radius 2: 2 for the request, 0 for replies
      14.090s  radius 4: 3 for the request, 0 for replies
      15.180s  radius 4: 3 for the request, 0 for replies
      17.270s  radius 4: 3 for the request, 0 for replies
      21.360s  radius 4: 3 for the request, 0 for replies

    At 29.000s, a remembers 2 routes
      a > b > d
      a > c > d

    Transmissions  packets  requests  replies  errors
      d                  2         7        2       0
      a                  2         7        0       0
      b                  2         7        0       0
      c                  1         1        1       0
      e                  0         0        1       0

    Delivered 3 of 4 packets.
    Carrying packets took 7 transmissions, discovery 26, and reporting breaks 0.

    """)
}

test "a route that a request both teaches and cuts is as new as the request" {
  text = """
    radio s 0 0
    radio a 100 0
    radio b 200 0
    radio x 270 60
    radio y 270 -60
    radio h 340 0
    at 0s send b h
    at 1s send s b
    at 2s crash b
    at 3s send s b
    at 4s restart b
    at 4s restart x
    at 4s crash y
    at 4s show h
    at 5s send s h
    at 5.175s show h
    at 5.175s send h b
    """
  expect report_of(text) == without_remarks("""
    Packet 1, b to h: delivered in 90ms, over 2 hops
       0.000s  b has no route, and waits for discovery 1
       0.070s  b sends it by b > x > h
       0.080s  x relays it
       0.090s  h receives it

    Packet 2, s to b: delivered in 20ms, over 2 hops
       1.000s  s sends it by s > a > b
       1.010s  a relays it
       1.020s  b receives it

    Packet 3, s to b: not delivered
       3.000s  s sends it by s > a > b
       3.010s  a relays it
       3.020s  the hop a > b breaks: b is down
       3.020s  a drops it: it knows no substitute route
       3.030s  s hears that a > b is broken  <- so its next request warns of that

    Packet 4, s to h: delivered in 200ms, over 4 hops
       5.000s  s has no route, and waits for discovery 2
       5.160s  s sends it by s > a > b > x > h
       5.170s  a relays it
       5.180s  b relays it
       5.190s  x relays it
       5.200s  h receives it

    Packet 5, h to b: delivered in 20ms, over 2 hops
       5.175s  h sends it by h > x > b  <- what that left of h > x > b > a > s
       5.185s  x relays it
       5.195s  b receives it

    Discovery 1, b for h: found b > x > h in 70ms, at a cost of 9 transmissions
       0.000s  radius 1: 1 for the request, 0 for replies
       0.030s  radius 2: 4 for the request, 4 for replies

    Discovery 2, s for h: found s > a > b > x > h in 160ms, at a cost of 11 transmissions
       5.000s  radius 1: 1 for the request, 0 for replies
       5.030s  radius 2: 2 for the request, 0 for replies
       5.080s  radius 4: 4 for the request, 4 for replies

    At 4.000s, h remembers 2 routes  <- the one through y is the newer here
      h > x > b
      h > y > b

    At 5.175s, h remembers 2 routes
      h > x > b
      h > y > b

    Transmissions  packets  requests  replies  errors
      s                  3         3        0       0
      a                  3         3        1       1
      b                  2         3        1       0
      x                  3         2        2       0
      y                  0         1        1       0
      h                  1         0        3       0

    Delivered 4 of 5 packets.
    Carrying packets took 12 transmissions, discovery 20, and reporting breaks 1.

    """)
}
