// How the report words and counts what happened. The radios' rules are tested in radio/.
import ./printed { report_of, without_remarks }

// From bob, there are two ways to dan: through cat, and through eve.
const fork =
  "radio ann 0 0\nradio bob 100 0\nradio cat 170 60\nradio dan 240 0\nradio eve 170 -60\n"

test "only hops that worked count as hops, but a broken one counts as a transmission" {
  printed = report_of(fork + "at 0s send ann dan\nat 1s move eve 170 -300\nat 2s send ann dan")
  expect printed == without_remarks("""
    Packet 1, ann to dan: delivered in 170ms, over 3 hops
       0.000s  ann has no route, and waits for discovery 1
       0.140s  ann sends it by ann > bob > cat > dan
       0.150s  bob relays it
       0.160s  cat relays it
       0.170s  dan receives it

    Packet 2, ann to dan: delivered in 40ms, over 3 hops  <- not 4
       2.000s  ann sends it by ann > bob > eve > dan
       2.010s  bob relays it
       2.020s  the hop bob > eve breaks: eve is out of range
       2.020s  bob salvages it, by ann > bob > cat > dan
       2.030s  ann hears that bob > eve is broken
       2.030s  cat relays it
       2.040s  dan receives it

    Discovery 1, ann for dan: found ann > bob > cat > dan in 140ms, at a cost of 13 transmissions
       0.000s  radius 1: 1 for the request, 0 for replies
       0.030s  radius 2: 2 for the request, 0 for replies
       0.080s  radius 4: 4 for the request, 6 for replies

    Transmissions  packets  requests  replies  errors
      ann                2         3        0       0
      bob                3         2        2       1  <- 3 packets, with the hop to eve
      cat                2         1        1       0
      dan                0         0        2       0
      eve                0         1        1       0

    Delivered 2 of 2 packets.
    Carrying packets took 7 transmissions, discovery 13, and reporting breaks 1.  <- not 6

    """)
}

test "a packet that its sender sends again counts its time from the start, and its hops once" {
  printed = report_of(fork + "at 0s send bob dan\nat 1s crash eve\nat 2s send bob dan")
  expect printed.contains("""
    Packet 2, bob to dan: delivered in 30ms, over 2 hops
       2.000s  bob sends it by bob > eve > dan
       2.010s  the hop bob > eve breaks: eve is down
       2.010s  bob sends it by bob > cat > dan
       2.020s  cat relays it
       2.030s  dan receives it
    """)
}

test "says how each packet was lost, and how each discovery failed" {
  text = """
    radio ann 0 0
    radio bob 500 0
    at 0s send ann bob
    at 8s send bob ann
    at 8005ms crash bob  # before its request is out
    at 9s send bob ann
    at 9s show bob
    """
  expect report_of(text, keeps_trace: true) == without_remarks("""
    On the air
       0.010s  ann asks for bob: discovery 1, radius 1, path ann; heard by nobody
       1.040s  ann asks for bob: discovery 1, radius 1, path ann; heard by nobody
       3.070s  ann asks for bob: discovery 1, radius 1, path ann; heard by nobody
       7.100s  ann asks for bob: discovery 1, radius 1, path ann; heard by nobody

    Packet 1, ann to bob: not delivered
       0.000s  ann has no route, and waits for discovery 1
       7.120s  ann drops it: no route was found  <- lost for want of a route

    Packet 2, bob to ann: not delivered
       8.000s  bob has no route, and waits for discovery 2
       8.005s  bob crashes, and loses it  <- lost in a crash

    Packet 3, bob to ann: not delivered
       9.000s  bob is down, and can't send it  <- never sent

    Discovery 1, ann for bob: gave up after 7.12s, at a cost of 4 transmissions
       0.000s  radius 1: 1 for the request, 0 for replies
       1.030s  radius 1: 1 for the request, 0 for replies
       3.060s  radius 1: 1 for the request, 0 for replies
       7.090s  radius 1: 1 for the request, 0 for replies

    Discovery 2, bob for ann: cut short by a crash after 5ms, at a cost of 1 transmission
       8.000s  radius 1: 1 for the request, 0 for replies

    At 9.000s, bob remembers 0 routes

    Transmissions  packets  requests  replies  errors
      ann                0         4        0       0
      bob                0         1        0       0

    Delivered 0 of 3 packets.
    Carrying packets took 0 transmissions, discovery 5, and reporting breaks 0.

    """)
}

test "a radio's routes are listed by name" {
  expect report_of(fork + "at 0s send eve dan\nat 1s send ann bob\nat 2s show bob").contains("""
    At 2.000s, bob remembers 2 routes
      bob > ann
      bob > eve > dan
    """)
}

test "a reply from a relay's memory is charged to the flood that reached the relay" {
  // In discovery 2, c answers: it overheard d send to e.
  text = """
    radio a 0 0
    radio b 100 0
    radio c 200 0
    radio d 300 0
    radio e 400 0
    at 0s send d e
    at 1s send a e
    """
  expect report_of(text) == without_remarks("""
    Packet 1, d to e: delivered in 30ms, over 1 hop
       0.000s  d has no route, and waits for discovery 1
       0.020s  d sends it by d > e
       0.030s  e receives it

    Packet 2, a to e: delivered in 110ms, over 4 hops
       1.000s  a has no route, and waits for discovery 2
       1.070s  a sends it by a > b > c > d > e
       1.080s  b relays it
       1.090s  c relays it
       1.100s  d relays it
       1.110s  e receives it

    Discovery 1, d for e: found d > e in 20ms, at a cost of 2 transmissions
       0.000s  radius 1: 1 for the request, 1 for replies

    Discovery 2, a for e: found a > b > c > d > e in 70ms, at a cost of 5 transmissions
       1.000s  radius 1: 1 for the request, 0 for replies
       1.030s  radius 2: 2 for the request, 2 for replies  <- c's reply, and b passing it on

    Transmissions  packets  requests  replies  errors
      a                  1         2        0       0
      b                  1         1        1       0
      c                  1         0        1       0
      d                  2         1        0       0
      e                  0         0        1       0

    Delivered 2 of 2 packets.
    Carrying packets took 5 transmissions, discovery 7, and reporting breaks 0.

    """)
}
