# Routes Found on Demand

A simulation of battery radios that stay silent until they have something to send, after the
Dynamic Source Routing protocol. You give movements, traffic and crashes. It prints each packet's
journey, with its broken hops and substitute routes, and what each discovery and each radio cost.

    stet build
    tmp/main examples/valley.txt
    tmp/main --trace examples/valley.txt    # also every transmission, and who heard it

Part of what that prints:

    Packet 3, ann to dan: delivered in 40ms, over 3 hops
       5.000s  ann sends it by ann > bob > eve > dan
       5.010s  bob relays it
       5.020s  the hop bob > eve breaks: eve is out of range
       5.020s  bob salvages it, by ann > bob > cat > dan
       5.030s  ann hears that bob > eve is broken
       5.030s  cat relays it
       5.040s  dan receives it

With no file, it reads standard input. It exits with 0 even if packets were lost, with 1 for a
mistake in the scenario, 2 for a wrong option or a file that can't be read, and 3 for lost output.
A closed pipe, as after `| head`, ends it quietly with 141.

## Scenarios

| Line | Meaning |
|-|-|
| `range 100` | How far every radio reaches. The default is 100. |
| `lifetime 120s` | How long a radio remembers a link that isn't renewed. A time above 0. By default, links don't expire. |
| `resends 3` | How often a sender may resend a packet that a relay dropped, from 0 to 10. The default is 0. |
| `radio ann 0 0` | A radio and its position. Declare it above the lines that name it. |
| `at 1s send ann dan` | One packet. |
| `at 1s send ann dan every 500ms until 5s` | A series of packets. |
| `at 3s move ann 170 -300` | A jump to a new position. |
| `at 3s move ann 170 -300 over 2s` | A walk there, in a straight line. |
| `at 7s crash ann` | It goes down, and loses its routes and the packets that it holds. |
| `at 9s restart ann` | It comes back up. |
| `at 9s forget ann` | It stays up, but forgets its routes and what it knows of breaks. |
| `at 9s show ann` | Prints the routes that it remembers then. |

Distances are whole meters, and times whole milliseconds. `#` begins a comment. The `at` lines can
be in any order. `range`, `lifetime` and `resends` may each come once, anywhere, and apply to every
radio throughout. A scenario always gives the same result.

A scenario can have at most 1,000,000 packets. All of its `send` lines are added up in the order
they're written, even where the sender would be down. The first that takes the total over is a
mistake, and nothing is simulated:

    routes: line 3: a scenario can have at most 1,000,000 packets

## What the radios do

- **Discover.** A sender with no route floods a request 1 hop, then 2, 4, 8 and so on. Each relay
  adds its name. The target replies, and so does a relay that knows the rest of the way.
- **Overhear.** Whoever hears a request, a reply, an error or a packet learns its route, in both
  directions from the speaker. It only believes the route up to a link that it knows broke, unless
  that very message has crossed the link. Only the radio that asked believes all of a reply, when
  that arrives.
- **Salvage.** A relay whose hop fails cuts its routes at that link, tells the sender, and sends the
  packet on by another route that it remembers. If it has none, the packet is dropped.

Those rules are in src/radio.stet, and the network is in src/network.stet. A transmission takes 10ms
and reaches every running radio in range, with no noise or collisions. NOTES.md has the details.

## Two cures for stale routes

Radios that rarely talk are left with routes that no longer work. Try a scenario with a `lifetime`
line, a `resends` line or both, and compare the report's last lines.

**A lifetime** makes radios forget. Each radio times each link that it remembers, with both
directions as one. Two things start or restart that time:
- It hears a message. That renews the links of each route that the message teaches it, even one that
  it knew, up to the first link that it still believes is broken.
- A packet, reply or error that it transmits reaches the next radio. That renews just that link.

A link expires exactly one lifetime after its last renewal, before anything else at that instant.
The radio's routes are cut there, and keep the part before. That's no break, so nobody is told, and
messages under way keep their routes.

**Resends** make senders try again. A relay's error tells whether it dropped the packet or salvaged
it. When word of a drop reaches the sender, and the packet has resends left, it's sent as a new one
would be:

       8.020s  bob drops it: it knows no substitute route
       8.030s  ann hears that bob > cat is broken
       8.030s  ann tries again: resend 1 of 3
       8.030s  ann has no route, and waits for discovery 2

Nothing else causes a resend: not a salvage, an error that's lost or only overheard, a relay's crash
or a search that gives up. A sender never resends a packet that it was given before it last crashed.
A failed first hop uses up no resend.

A resent packet keeps its number and its journey, and counts once, also toward the limit. Its time
runs from when the sender was first given it, and its hops are those of the try that arrived. Every
try's transmissions are counted. With a `resends` line, even `resends 0`, the report ends with how
many of the packets that were resent arrived:

    Resending saved 2 of 3 packets.

## What a radio's memory is worth

Run a scenario with and without a line such as `at 5s forget bob`, and compare the reports. Unlike a
`restart`, that wipes the radio's memory without losing its packets.

- **It forgets** its routes, the links that it distrusts, and the warnings that it has saved for its
  next discovery. From then on it learns as usual, even a broken route that a packet still carries.
  Other radios' memories are untouched.
- **Its own work goes on.** It keeps its waiting packets, and each packet has as many resends left
  as it had. Its searches keep their timing and their warnings, and its transmissions under way
  finish with the routes that they have. It still knows which requests it has handled, so it never
  forwards one twice.

Forgetting transmits and prints nothing, and takes its turn among the lines of the same instant, in
the order written. On a radio that's down it does nothing.

## What's proved, and what's tested

Proved of one radio, whatever it hears and in whatever order. Most of the claims are on
`Radio.handle`.
- **No loops.** No route, carried or remembered, names a radio twice.
- **Breaks.** Right after a radio learns of a broken link, from its own failed hop, an error or a
  request's warning, none of its routes crosses that link in either direction. Until it crashes or
  is told to forget, it remembers no way across that link again, unless it hears a message that has
  crossed the link, or a reply that offers the link arrives at it as the radio that asked. That
  reply may be stale, so a radio can go back to a broken link.
- **Memory.** A radio learns the route of every request, reply, error and packet that it hears, and
  makes up no others. It stops short only at a link that the same message calls broken, or at a link
  that it still distrusts. Until it crashes or is told to forget, it only cuts a route at a link
  that has expired or that it learns is broken, and keeps the part before.
- **Age.** A route keeps its age, even when a break or expiry cuts it, unless the radio hears a
  message that teaches that route. What age it has then, and that the newest is chosen, are only
  tested.
- **Lifetime.** A link is renewed just when a message teaches it or the radio's own hop across it
  works, each time for one lifetime. When the radio is told the time, it cuts its routes at exactly
  the links whose time is up. That causes no transmission, distrust or warning, and ends no
  distrust.
- **Requests.** A radio forwards a request at most once between crashes, with just its name added,
  and never past its radius. It does forward or answer a new request that hasn't passed through it
  and has hops left.
- **Replies.** A reply names the flood whose request the radio has just heard, whether it answers as
  the target or from memory. One that it passes on still names the same flood. A reply from memory
  offers a way that the radio remembers.
- **Sending.** A packet leaves its sender by a shortest remembered route. As soon as a radio has a
  route to a destination, however it learned that, its search ends and the waiting packets leave.
- **Salvage.** A relay whose hop fails salvages the packet whenever it remembers a way on that
  avoids the broken link and the radios that the packet has passed, and takes a shortest one. The
  new route has the same destination, and still begins with those radios. Salvaged or not, the relay
  sends an error back the way that the packet came, which tells truly whether it dropped the packet.
- **Resending.** A sender tries a packet again in exactly two cases. Either its first hop fails,
  which uses up no resend. Or an error addressed to the sender says that it was dropped, and it has
  a resend left, which that uses up. A packet never has more resends than are allowed, and has none
  once its sender has crashed.
- **Warnings.** The first request of a discovery warns of exactly the links that the sender knows
  have failed its packets since its last discovery, crash or `forget`, including its own first hops.
- **Crashes.** A crash erases a radio's routes, searches, seen requests and pending warnings. Its
  discoveries never reuse a number.
- **Forgetting.** A `forget` leaves a radio with no route, distrust or pending warning, so what it
  later sends by, salvages by or replies from memory with has been learned since. It transmits
  nothing, and leaves the radio's searches, waiting packets, resends and seen requests as they were.
- **No silent loss.** A radio keeps each packet that it's given, transmits it, or notes why it's
  lost. It notes a delivery exactly when a packet reaches it as the end of its route.

Those proofs stop at the radio: it's handed an event, and answers with transmissions, timers and
notes. That the network hands it the right settings and events, tells it the time before each event
and `show`, and carries out its answers, is only tested. Nothing proves that a packet gets through.

Also proved:
- **The limit.** No scenario that's accepted has more than 1,000,000 packets, and packets are only
  refused as too many if they'd take the total over that. How many a series has, and which line is
  reported, are only tested.
- **The cost of replies.** Recording a reply's transmission adds one to the flood that it names, and
  to no other. That each one is recorded, and printed on that flood's line, is only tested.

Only tested, on examples and on random scenarios with jumps, walks and crashes:
- Radios are silent without traffic.
- Each try of a packet ends once, matches what went over the air, and never revisits a radio.
- A packet is resent only after its last try was dropped, and never arrives twice.
- Who hears each transmission, why a hop broke, and that relays' transmissions take 10ms.
- Across a whole run, what the radios remember after each break, crash and `forget` and as links
  expire, and each route that they choose, agree with a plain model that reads the trace
  (src/memories.tests). That covers the order of their routes' ages, which of two routes stays after
  a cut, and that the newest of equally short ones is chosen.
- A `forget` cuts off no transmission, and does nothing to a radio that's down.
- Each flood's line in the report counts just the replies that answer it, going by their timing,
  even those that a crash cuts off (src/replies.tests).
- The costs of each radio, and of each flood's request. They're compared with the trace only in runs
  without crashes, since a transmission that's cut off isn't traced.
- In a network where nothing moves or crashes, a packet arrives exactly if a chain of radios leads
  to its destination, even if radios forget.
- Once nothing moves, crashes or forgets any more, steady streams recover from their stale routes,
  with or without a lifetime and resends. The random ones have a packet every 10ms to 70ms, or every
  20s to 60s. Recovery isn't promised before then: a sender that's told to forget again and again
  may keep relearning a broken link. One network is known in which a stream never recovers, with a
  lifetime. It was built by hand, and is in examples/relapse.txt and NOTES.md.

Only tested, on examples:
- How a search starts, widens, waits and gives up, and that its later requests repeat its warnings.
- The route that a reply carries, and that the target answers every copy of a request.
- Reading the scenario, the report's words and the exit codes.

Checked at run time: that an envelope's hop is on its route, that a radio isn't handed a packet for
itself, and any index or arithmetic that isn't proved safe. The proofs are about calls that return,
so they don't rule out a panic there. That a run ends at all is only tested.

Without a lifetime or `forget`, radios keep every route that isn't cut, so a large, busy run slows.
With every radio walking, 50 radios and 6,000 packets took about half a second, and 1,000 radios and
1,200 packets took 20 seconds and 160 MB. Searching for an unreachable radio among 400 that all hear
each other took half a second, and among 800, 2 seconds. A lifetime can make a run take twice as
long. Resends take the time of the traffic that they add: with `resends 10`, 1,000 walking radios
made over twice the transmissions, and took 80 seconds.

Two gateways are timed by scripts in test/, which allow each a minute:
- **A crashed gateway** takes 14 seconds. 64 radios in one room each send it a packet before it
  crashes, and one after.
- **A gateway that polls everyone** takes 11 seconds. One corner of a still grid of 30 by 30 radios
  sends to all the others at once.

The whole history is kept in memory, so a scenario within the limit can still need a lot. A million
packets took 540 MB over one hop, 1.8 GB over 10 hops, and 4.7 GB over 30.
