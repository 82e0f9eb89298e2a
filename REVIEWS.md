# Reviews

## 2027-01-07, at 0620c82

Tried, through the built program: odd times, names, line ends and encodings; the largest numbers;
empty, doubled, linked and piped scenarios; 15,000 random runs that mix moves, crashes, `forget`,
lifetimes and resends, checked for panics, loops, each try's ending, costs and delivery in a still
network; 60,000 random runs for recovery once the network is still; and about 20 large runs. The
random runs found nothing. Bugs 1 and 2 were built by hand.

### Bugs, worst first

**1. With a lifetime, a stream can go on losing packets for ever in a network that's still.**

    lifetime 55s
    radio d 110 0
    radio s 0 0
    radio g 55 -60
    radio x 55 -80
    radio o 0 80
    radio t 90 80
    at 9s send s d every 10s until 3600s
    at 20s send t d every 60s until 3600s
    at 25s move x -90 -20

- Right: nothing moves after 25s, and s > g > d works throughout. By rule 9 in NOTES.md, s's stream
  stops using the broken link x > d, and gets through.
- Seen: `Delivered 360 of 420 packets.` s sends by s > x > d at 29s, 89s, 149s and so on to 3569s.
  Each time x drops the packet, and s hears that x > d is broken. Run until 86400s, it loses 1,440.
  Without the `lifetime` line it loses one, so the cure for stale routes looks 60 times worse here.
- With `resends 3` all arrive, but 60 still try the broken route first. With no lifetime, and
  `forget t` every 60s from 79s, 60 are lost too.

**2. Hearing of a break makes a radio prefer an older route to a newer one.**

    radio d 140 0
    radio a 0 0
    radio b 70 60
    radio c 70 -600
    radio e 230 0
    at 0s send a e
    at 10s move c 70 -60
    at 11s send c d
    at 12s move b 0 90
    at 13s crash e
    at 14s send d e
    at 30s send a d

- Right: the last packet goes by a > c > d, and arrives. README.md and NOTES.md say that of equally
  short routes the newest is used. a learned a > c > d at 11.030s. It learned a > b > d at 0.140s,
  and hasn't heard that route since 0.160s.
- Seen: `30.000s  a sends it by a > b > d`, and b drops it. Without the line at 14s, whose requests
  warn that d > e is broken, it goes by a > c > d and arrives.
- A test in src/cache.tests expects this order of routes after a cut, but no rule gives it.

**3. One radio that sends to all the others at once takes minutes.**

    awk 'BEGIN {
      for (i = 0; i < 900; i++) print "radio r" i, i % 30 * 70, int(i / 30) * 70
      for (i = 1; i < 900; i++) print "at 0s send r0 r" i
    }' | tmp/main

- Right: seconds. It's a gateway polling a still grid, with 899 packets and at most 8 neighbors to a
  radio. README.md gives 20 seconds for 1,000 walking radios and 1,200 packets.
- Seen: all arrive, after 400 seconds of CPU time. The same packets a second apart take 13 seconds,
  for a fifth of the transmissions. With 400 radios, all at once takes 12 seconds.

### Known gaps, for the owner to decide

- **A stale reply ends distrust,** even one that's only overheard. The owner settled that before
  lifetimes and `forget` existed. It can cost packets without end, as the trace of bug 1 shows.
- **Busy runs are slow well within the limit.** 100 radios walking in a 400m square, with 72,000
  packets over 15 minutes, took 3 minutes, and nearly as long with `lifetime 120s`.
- **Crowds are slow sooner than README.md suggests.** 100 radios that all hear each other, each
  with one packet at 0s for the same unreachable radio, hadn't finished after 9 minutes.
- **An accepted scenario can need more memory than a machine has.** 20,000 packets over 100 hops
  took 325 MB, so a million would take about 16 GB.

## 2027-01-07, at 3880ff5

Looked where the review above didn't. Its bugs are still open, and these carry on its numbers.

Tried, through the built program: many senders to one gateway, running and crashed; errors that
cross with other news; warnings that outlive their break; a line of 4,000 radios and a grid of
10,000. In 4,000 random runs, the report didn't change with `--trace`, `show`, `resends 0`, a huge
lifetime, a `forget` before any traffic or a rotated, distant field, apart from those lines' own
output. It also matched the builds from before the last two tickets.

Searched for a run that never ends, and for endless loss without a lifetime or `forget`, by mutating
the worst scenarios: about 600,000 runs of the program, and millions of a throwaway model for the
first. Found neither.

### Bugs, worst first

**4. An error ends distrust of a broken link that it hasn't crossed, which costs a packet.**

    radio s 0 0
    radio a 100 0
    radio b 200 0
    radio c 300 0
    radio d 400 0
    radio e 500 0
    radio h 100 -100
    radio g 0 -900
    at 0s send s e
    at 1s move g 0 -100
    at 5s crash e
    at 6s send s e
    at 6.011s move s -10 -10
    at 6.011s send s a
    at 6.08s show h
    at 7s show h
    at 8s send h s

- Right: the last packet goes by h > g > s, and arrives. At 6.071s a request warns h that s > a is
  broken. By NOTES.md, h distrusts that link "until it hears a message that has crossed the link or
  a reply that offers it", and it hears neither.
- Seen: at 6.090s h overhears a's error about d > e, on the very hop a > s, which fails. `h > a > s`
  is gone at 6.080s, and back at 7s. Then `8.000s  h sends it by h > a > s`, and a drops it. Without
  the `crash` line there's no such error, and the packet arrives by h > g > s.
- README.md's wording is looser ("any other route across the link"), and permits this. The owner
  kept distrust "as it does today", but named only replies.

**5. When the gateway of 64 radios crashes, one packet from each takes over five minutes.**

    awk 'BEGIN {
      print "radio g 0 0\nat 30s crash g"
      for (i = 0; i < 64; i++) print "radio r" i, i % 8 * 5, int(i / 8) * 5
      for (i = 0; i < 64; i++) print "at 0s send r" i, "g every 60s until 60s"
    }' | tmp/main

- Right: seconds. It's one room of sensors, with 128 packets and 137,344 transmissions in all. The
  owner excused crowds of hundreds, and README.md gives 4 seconds for a crowd of 400.
- Seen: 328 seconds of CPU time, and 0.01 without the crash. 48 radios take 40 seconds. With the
  packets half a second apart, 64 still take 34 seconds.
- Unlike bug 3 and the crowd above, this has no floods to speak of. Discovery takes 128
  transmissions, and reporting breaks 129,024.

### Known gaps, for the owner to decide

- **Salvage has no limit.** In bug 5's run, packet 65 is salvaged 62 times, by one radio after
  another that tries the dead gateway. Each sends an error back along the whole way.
- **A saved warning never goes stale,** so it can cut a link that has long been working again. Take
  the radios of examples/valley.txt, and these lines in place of its own. At 3600s ann warns of
  bob > eve, which was down for 2s an hour before, and has carried a packet a minute since. So bob
  has no substitute, and drops the last packet. Without the line at 3600s, he salvages it.

      radio zed 0 900
      at 1s send ann dan
      at 4s crash eve
      at 5s send ann dan
      at 6s restart eve
      at 10s send eve dan every 60s until 3600s
      at 11s send eve ann every 60s until 3600s
      at 3600s send ann zed
      at 3620s crash cat
      at 3621s send ann dan

- **Only the supply of stale replies limits a sender's retries.** One that it overhears can teach it
  its own dead first hop again. That ends its search as "found", the hop fails, and it starts
  another, using up no resend. With 15 radios, one packet waited for 16 discoveries in that way.
