# Reviews

## 2027-01-07, at 0620c82

Tried, through the built program: odd times, names, line ends and encodings; the largest numbers;
empty, doubled, linked and piped scenarios; 15,000 random runs that mix moves, crashes, `forget`,
lifetimes and resends, checked for panics, loops, each try's ending, costs and delivery in a still
network; 60,000 random runs for recovery once the network is still; and about 20 large runs. The
random runs found nothing. Bugs 1 and 2 were built by hand.

### Bugs, worst first

**1. With a lifetime, a stream can go on losing packets for ever in a network that's still.**

    lifetime 55s
    radio d 110 0
    radio s 0 0
    radio g 55 -60
    radio x 55 -80
    radio o 0 80
    radio t 90 80
    at 9s send s d every 10s until 3600s
    at 20s send t d every 60s until 3600s
    at 25s move x -90 -20

- Right: nothing moves after 25s, and s > g > d works throughout. By rule 9 in NOTES.md, s's stream
  stops using the broken link x > d, and gets through.
- Seen: `Delivered 360 of 420 packets.` s sends by s > x > d at 29s, 89s, 149s and so on to 3569s.
  Each time x drops the packet, and s hears that x > d is broken. Run until 86400s, it loses 1,440.
  Without the `lifetime` line it loses one, so the cure for stale routes looks 60 times worse here.
- With `resends 3` all arrive, but 60 still try the broken route first. With no lifetime, and
  `forget t` every 60s from 79s, 60 are lost too.

**2. Hearing of a break makes a radio prefer an older route to a newer one.**

    radio d 140 0
    radio a 0 0
    radio b 70 60
    radio c 70 -600
    radio e 230 0
    at 0s send a e
    at 10s move c 70 -60
    at 11s send c d
    at 12s move b 0 90
    at 13s crash e
    at 14s send d e
    at 30s send a d

- Right: the last packet goes by a > c > d, and arrives. README.md and NOTES.md say that of equally
  short routes the newest is used. a learned a > c > d at 11.030s. It learned a > b > d at 0.140s,
  and hasn't heard that route since 0.160s.
- Seen: `30.000s  a sends it by a > b > d`, and b drops it. Without the line at 14s, whose requests
  warn that d > e is broken, it goes by a > c > d and arrives.
- A test in src/cache.tests expects this order of routes after a cut, but no rule gives it.

**3. One radio that sends to all the others at once takes minutes.**

    awk 'BEGIN {
      for (i = 0; i < 900; i++) print "radio r" i, i % 30 * 70, int(i / 30) * 70
      for (i = 1; i < 900; i++) print "at 0s send r0 r" i
    }' | tmp/main

- Right: seconds. It's a gateway polling a still grid, with 899 packets and at most 8 neighbors to a
  radio. README.md gives 20 seconds for 1,000 walking radios and 1,200 packets.
- Seen: all arrive, after 400 seconds of CPU time. The same packets a second apart take 13 seconds,
  for a fifth of the transmissions. With 400 radios, all at once takes 12 seconds.

### Known gaps, for the owner to decide

- **A stale reply ends distrust,** even one that's only overheard. The owner settled that before
  lifetimes and `forget` existed. It can cost packets without end, as the trace of bug 1 shows.
- **Busy runs are slow well within the limit.** 100 radios walking in a 400m square, with 72,000
  packets over 15 minutes, took 3 minutes, and nearly as long with `lifetime 120s`.
- **Crowds are slow sooner than README.md suggests.** 100 radios that all hear each other, each
  with one packet at 0s for the same unreachable radio, hadn't finished after 9 minutes.
- **An accepted scenario can need more memory than a machine has.** 20,000 packets over 100 hops
  took 325 MB, so a million would take about 16 GB.
