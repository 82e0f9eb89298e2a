import ./printed { report_of, without_remarks }

test "a walk is rounded to the nearest meter, and a half to the even one" {
  text = """
    # b walks out of range. Halfway it has covered 2.5m, which rounds to the even 2.
    range 50
    radio a 0 0
    radio b 48 0
    at 0s send a b
    at 1s move b 53 0 over 10s
    at 5.99s send a b
    at 5.991s send a b
    """
  expect report_of(text) == without_remarks("""
    Packet 1, a to b: delivered in 30ms, over 1 hop
       0.000s  a has no route, and waits for discovery 1
       0.020s  a sends it by a > b
       0.030s  b receives it

    Packet 2, a to b: delivered in 10ms, over 1 hop
       5.990s  a sends it by a > b
       6.000s  b receives it  <- b has covered 2m

    Packet 3, a to b: not delivered
       5.991s  a sends it by a > b
       6.001s  the hop a > b breaks: b is out of range  <- and now 3m
       6.001s  a has no route, and waits for discovery 2
      13.121s  a drops it: no route was found

    Discovery 1, a for b: found a > b in 20ms, at a cost of 2 transmissions
       0.000s  radius 1: 1 for the request, 1 for replies

    Discovery 2, a for b: gave up after 7.12s, at a cost of 4 transmissions
       6.001s  radius 1: 1 for the request, 0 for replies
       7.031s  radius 1: 1 for the request, 0 for replies
       9.061s  radius 1: 1 for the request, 0 for replies
      13.091s  radius 1: 1 for the request, 0 for replies

    Transmissions  packets  requests  replies  errors
      a                  3         5        0       0
      b                  0         0        1       0

    Delivered 2 of 3 packets.
    Carrying packets took 3 transmissions, discovery 6, and reporting breaks 0.

    """)
}
