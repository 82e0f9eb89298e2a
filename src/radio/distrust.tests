import ../helpers { route_of }
import ../printed { report_of, without_remarks }

test "whoever hears an error cuts their routes, even in passing" {
  id = each(0, 1, 5)
  var radio = Radio(id, widest_radius: 8)
  _ = radio.gets(envelope_on([0, 1, 2, 3, 9], 2))
  expect radio.route_to(9) is not none
  _ = radio.gets(envelope_on([2, 1, 0], 0, :error(broken, 7, :dropped)))
  expect radio.route_to(9) is none and radio.route_to(3) is none and radio.route_to(2) is not none
}

// It has heard that 2 > 3 is broken, though it had no route across that.
fn warned_radio(id: RadioId) -> Radio {
  var radio = Radio(id, widest_radius: 8)
  _ = radio.gets(envelope_on([7, 8], 0, :error(broken, 6, :dropped)))
  radio
}

test "a packet that has yet to cross a broken link only teaches the way as far as that" {
  // Its sender, the relay that it reaches, and a bystander.
  var radio = warned_radio(each(0, 2, 5))
  for _ in 0..2 { _ = radio.gets(envelope_on([0, 1, 2, 3, 9], 1)) }
  expect radio.route_to(3) is none and radio.route_to(9) is none
  expect radio.route_to(1) is not none and radio.route_to(2) is not none
}

test "only its addressee knows that a packet is getting across a broken link" {
  var addressee = warned_radio(3), bystander = warned_radio(5)
  packet = envelope_on([0, 1, 2, 3, 9], 2)
  _ = addressee.gets(packet)
  _ = bystander.gets(packet)
  expect addressee.route_to(0) == route_of([3, 2, 1, 0]) and addressee.route_to(9) is not none
  expect bystander.route_to(0) == route_of([5, 2, 1, 0]) and bystander.route_to(3) is none
}

// Radio 5 asked, and 1 answers from memory with a way across 2 > 3.
fn stale_reply(route: [RadioId], hop: Size) -> Envelope {
  asked = RequestId { discovery: DiscoveryId { sender: 5, number: 0 }, attempt: 0 }
  envelope_on(route, hop, :reply(asked, route_of(route.reversed() + [2, 3, 9])))
}

test "a link is believed again once a message crosses it, its own reply offers it, or it crashes" {
  var radio = warned_radio(5)
  _ = radio.handle(
    each(
      Event.heard(:request(request_by([0, 3, 2]))),
      Event.heard(:envelope(envelope_on([2, 3, 4], 1))),
      Event.heard(
        :envelope(envelope_on([2, 3, 4], 1, :error(Link { from: 2, to: 6 }, 6, :dropped)))
      ),
      Event.heard(:envelope(envelope_on([3, 2, 0], 1, :reply(first_request, route_of([0, 2, 3]))))),
      Event.heard(:envelope(stale_reply([1, 4, 5], 1))),
      Event.crashed,
    )
  )

  _ = radio.gets(envelope_on([1, 2, 3, 9], 0))
  expect radio.route_to(9) == route_of([5, 1, 2, 3, 9])
}

test "a reply only teaches the way as far as a broken link, until it reaches the radio that asked" {
  // Its relay, a bystander, and the asker, which overhears it a hop early.
  var radio = warned_radio(each(4, 6, 5))
  _ = radio.gets(stale_reply([1, 4, 5], 0))
  expect radio.route_to(3) is none and radio.route_to(9) is none and radio.route_to(2) is not none
}

test "hearing a radio ends distrust of the link to it, whoever the message is for" {
  var radio = warned_radio(3)
  _ = radio.gets(envelope_on([1, 2, 4], 1))
  expect radio.route_to(4) == route_of([3, 2, 4])
}

// Once x has moved, o still remembers x > d. When t has lost its route and asks again, o answers
// with that link, and s overhears.
fn two_streams(until: Duration) -> Text {
  """
    radio d 110 0
    radio s 0 0
    radio g 55 -60
    radio x 55 -80
    radio o 0 80
    radio t 90 80
    at 9s send s d every 10s until {until.ms()}ms
    at 20s send t d every 60s until {until.ms()}ms
    at 25s move x -90 -20

    """
}

test "an overheard reply doesn't send a stream back to a broken link" {
  expect report_of(two_streams(until: 90s) + each("lifetime 55s", "at 79s forget t"))
    == without_remarks("""
      Packet 1, s to d: delivered in 90ms, over 2 hops
         9.000s  s has no route, and waits for discovery 1
         9.070s  s sends it by s > g > d
         9.080s  g relays it
         9.090s  d receives it

      Packet 2, s to d: delivered in 20ms, over 2 hops
        19.000s  s sends it by s > x > d
        19.010s  x relays it
        19.020s  d receives it

      Packet 3, t to d: delivered in 10ms, over 1 hop
        20.000s  t sends it by t > d
        20.010s  d receives it

      Packet 4, s to d: not delivered
        29.000s  s sends it by s > x > d
        29.010s  x relays it
        29.020s  the hop x > d breaks: d is out of range
        29.020s  x salvages it, by s > x > g > d
        29.030s  s hears that x > d is broken  <- s distrusts it from here on
        29.030s  the hop x > g breaks: g is out of range
        29.030s  x drops it: it knows no substitute route
        29.040s  s hears that x > g is broken

      Packet 5, s to d: delivered in 20ms, over 2 hops
        39.000s  s sends it by s > g > d
        39.010s  g relays it
        39.020s  d receives it

      Packet 6, s to d: delivered in 20ms, over 2 hops
        49.000s  s sends it by s > g > d
        49.010s  g relays it
        49.020s  d receives it

      Packet 7, s to d: delivered in 20ms, over 2 hops
        59.000s  s sends it by s > g > d
        59.010s  g relays it
        59.020s  d receives it

      Packet 8, s to d: delivered in 20ms, over 2 hops
        69.000s  s sends it by s > g > d
        69.010s  g relays it
        69.020s  d receives it

      Packet 9, s to d: delivered in 20ms, over 2 hops
        79.000s  s sends it by s > g > d
        79.010s  g relays it
        79.020s  d receives it

      Packet 10, t to d: delivered in 30ms, over 1 hop
        80.000s  t has no route, and waits for discovery 2
        80.020s  t sends it by t > d
        80.030s  d receives it

      Packet 11, s to d: delivered in 20ms, over 2 hops
        89.000s  s sends it by s > g > d  <- not by x, though s overheard o offer x > d
        89.010s  g relays it
        89.020s  d receives it

      Discovery 1, s for d: found s > g > d in 70ms, at a cost of 9 transmissions
         9.000s  radius 1: 1 for the request, 0 for replies
         9.030s  radius 2: 4 for the request, 4 for replies

      Discovery 2, t for d: found t > d in 20ms, at a cost of 3 transmissions  <- t asks
        80.000s  radius 1: 1 for the request, 2 for replies

      Transmissions  packets  requests  replies  errors
        d                  0         0        3       0
        s                  9         2        0       0
        g                  7         1        1       0
        x                  3         1        1       2
        o                  0         1        1       0
        t                  2         1        0       0

      Delivered 10 of 11 packets.
      Carrying packets took 21 transmissions, discovery 12, and reporting breaks 2.

      """)
}

test "that stream loses only one packet in an hour" {
  printed = report_of(two_streams(until: 3600s) + "lifetime 55s")
  expect printed.contains("Delivered 419 of 420 packets.")
}

test "a relay passes on a reply and a packet across a link that it goes on distrusting" {
  text = """
    radio s 0 0
    radio m 100 0
    radio x 200 0
    radio d 300 0
    at 0s send s d
    at 1s crash d
    at 2s send s d
    at 3s send s d
    at 20s restart d
    at 21s send d x
    at 22s show m
    at 23s send s d
    at 24s show m
    at 24s show s
    """
  expect report_of(text) == without_remarks("""
    Packet 1, s to d: delivered in 170ms, over 3 hops
       0.000s  s has no route, and waits for discovery 1
       0.140s  s sends it by s > m > x > d
       0.150s  m relays it
       0.160s  x relays it
       0.170s  d receives it

    Packet 2, s to d: not delivered
       2.000s  s sends it by s > m > x > d
       2.010s  m relays it
       2.020s  x relays it
       2.030s  the hop x > d breaks: d is down
       2.030s  x drops it: it knows no substitute route
       2.050s  s hears that x > d is broken

    Packet 3, s to d: not delivered
       3.000s  s has no route, and waits for discovery 2
      10.360s  s drops it: no route was found

    Packet 4, d to x: delivered in 30ms, over 1 hop
      21.000s  d has no route, and waits for discovery 3
      21.020s  d sends it by d > x
      21.030s  x receives it

    Packet 5, s to d: delivered in 100ms, over 3 hops
      23.000s  s has no route, and waits for discovery 4
      23.070s  s sends it by s > m > x > d
      23.080s  m relays it  <- m passes it on, as it did the reply
      23.090s  x relays it
      23.100s  d receives it

    Discovery 1, s for d: found s > m > x > d in 140ms, at a cost of 9 transmissions
       0.000s  radius 1: 1 for the request, 0 for replies
       0.030s  radius 2: 2 for the request, 0 for replies
       0.080s  radius 3: 3 for the request, 3 for replies

    Discovery 2, s for d: gave up after 7.36s, at a cost of 15 transmissions
       3.000s  radius 1: 1 for the request, 0 for replies
       3.030s  radius 2: 2 for the request, 0 for replies
       3.080s  radius 3: 3 for the request, 0 for replies
       4.150s  radius 3: 3 for the request, 0 for replies
       6.220s  radius 3: 3 for the request, 0 for replies
      10.290s  radius 3: 3 for the request, 0 for replies

    Discovery 3, d for x: found d > x in 20ms, at a cost of 2 transmissions
      21.000s  radius 1: 1 for the request, 1 for replies

    Discovery 4, s for d: found s > m > x > d in 70ms, at a cost of 5 transmissions
      23.000s  radius 1: 1 for the request, 0 for replies
      23.030s  radius 2: 2 for the request, 2 for replies

    At 22.000s, m remembers 2 routes
      m > s
      m > x

    At 24.000s, m remembers 2 routes  <- still none across x > d
      m > s
      m > x

    At 24.000s, s remembers 1 route  <- s asked, so it believes the reply
      s > m > x > d

    Transmissions  packets  requests  replies  errors
      s                  3        11        0       0
      m                  3         8        2       1
      x                  3         5        3       1
      d                  1         1        1       0

    Delivered 3 of 5 packets.
    Carrying packets took 10 transmissions, discovery 31, and reporting breaks 2.

    """)
}

test "an error doesn't bring back a broken link that it hasn't crossed" {
  text = """
    radio s 0 0
    radio a 100 0
    radio b 200 0
    radio c 300 0
    radio d 400 0
    radio e 500 0
    radio h 100 -100
    radio g 0 -900
    at 0s send s e
    at 1s move g 0 -100
    at 5s crash e
    at 6s send s e
    at 6.011s move s -10 -10
    at 6.011s send s a
    at 6.08s show h
    at 7s show h
    at 8s send h s
    """
  expect report_of(text) == without_remarks("""
    Packet 1, s to e: delivered in 320ms, over 5 hops
       0.000s  s has no route, and waits for discovery 1
       0.270s  s sends it by s > a > b > c > d > e
       0.280s  a relays it
       0.290s  b relays it
       0.300s  c relays it
       0.310s  d relays it
       0.320s  e receives it

    Packet 2, s to e: not delivered
       6.000s  s sends it by s > a > b > c > d > e
       6.010s  a relays it
       6.020s  b relays it
       6.030s  c relays it
       6.040s  d relays it
       6.050s  the hop d > e breaks: e is down
       6.050s  d drops it: it knows no substitute route

    Packet 3, s to a: delivered in 110ms, over 3 hops
       6.011s  s sends it by s > a
       6.021s  the hop s > a breaks: a is out of range  <- h is warned of this
       6.021s  s has no route, and waits for discovery 2
       6.091s  s sends it by s > g > h > a
       6.101s  g relays it
       6.111s  h relays it
       6.121s  a receives it

    Packet 4, h to s: delivered in 20ms, over 2 hops
       8.000s  h sends it by h > g > s  <- not by h > a > s
       8.010s  g relays it
       8.020s  s receives it

    Discovery 1, s for e: found s > a > b > c > d > e in 270ms, at a cost of 19 transmissions
       0.000s  radius 1: 1 for the request, 0 for replies
       0.030s  radius 2: 2 for the request, 0 for replies
       0.080s  radius 4: 5 for the request, 0 for replies
       0.170s  radius 7: 6 for the request, 5 for replies

    Discovery 2, s for a: found s > g > h > a in 70ms, at a cost of 5 transmissions
       6.021s  radius 1: 1 for the request, 0 for replies
       6.051s  radius 2: 2 for the request, 2 for replies

    At 6.080s, h remembers 2 routes
      h > a > b > c > d > e
      h > g > s

    At 7.000s, h remembers 2 routes  <- no h > a > s, though it heard a's error to s
      h > a > b > c > d
      h > g > s

    Transmissions  packets  requests  replies  errors
      s                  4         6        0       0
      a                  2         3        1       1
      b                  2         2        1       1
      c                  2         2        1       1
      d                  2         1        1       1
      e                  0         0        1       0
      h                  2         2        1       0
      g                  2         1        1       0

    Delivered 3 of 4 packets.
    Carrying packets took 16 transmissions, discovery 24, and reporting breaks 4.

    """)
}
