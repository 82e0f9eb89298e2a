# Routes Found on Demand

This program simulates battery radios that stay silent until they have something to send, after the
Dynamic Source Routing protocol. Use it to see how such radios find routes, how they cope when one
breaks, and what that costs them. You write a scenario of movements, traffic and crashes, and the
program prints each packet's journey.

## Running a scenario

This scenario is in examples/detour.txt. It places five radios, each of which reaches 100 meters, so
bob has two ways to dan: through cat and through eve. ann sends dan two packets, and eve leaves in
between.

    radio ann 0 0
    radio bob 100 0
    radio cat 170 60
    radio dan 240 0
    radio eve 170 -60
    at 0s send ann dan
    at 1s move eve 170 -300
    at 2s send ann dan

Build the program and run the scenario, from the project's top folder:

    stet build
    tmp/main examples/detour.txt

It prints this report:

    Packet 1, ann to dan: delivered in 170ms, over 3 hops
       0.000s  ann has no route, and waits for discovery 1
       0.140s  ann sends it by ann > bob > cat > dan
       0.150s  bob relays it
       0.160s  cat relays it
       0.170s  dan receives it

    Packet 2, ann to dan: delivered in 40ms, over 3 hops
       2.000s  ann sends it by ann > bob > eve > dan
       2.010s  bob relays it
       2.020s  the hop bob > eve breaks: eve is out of range
       2.020s  bob salvages it, by ann > bob > cat > dan
       2.030s  ann hears that bob > eve is broken
       2.030s  cat relays it
       2.040s  dan receives it

    Discovery 1, ann for dan: found ann > bob > cat > dan in 140ms, at a cost of 13 transmissions
       0.000s  radius 1: 1 for the request, 0 for replies
       0.030s  radius 2: 2 for the request, 0 for replies
       0.080s  radius 4: 4 for the request, 6 for replies

    Transmissions  packets  requests  replies  errors
      ann                2         3        0       0
      bob                3         2        2       1
      cat                2         1        1       0
      dan                0         0        2       0
      eve                0         1        1       0

    Delivered 2 of 2 packets.
    Carrying packets took 7 transmissions, discovery 13, and reporting breaks 1.

The first packet waits while ann discovers a route. The second leaves at once, by a route through
eve that no longer works, and bob saves it by going through cat. examples/valley.txt is a longer
scenario, with a crash and a lost packet.

Add `--trace` to see every transmission too, and who heard it. With no file, the program reads
standard input. It exits with 0 even if packets were lost, with 1 for a mistake in the scenario, 2
for a wrong option or a file that can't be read, and 3 for lost output. A closed pipe, as after
`| head`, ends it quietly with 141.

## Writing a scenario

A scenario is made of these lines.

| Line | Meaning |
|-|-|
| `range 100` | How far every radio reaches. The default is 100. |
| `lifetime 120s` | How long a radio remembers a link that isn't renewed. A time above 0. By default, links don't expire. |
| `resends 3` | How often a sender may resend a packet that a relay dropped, from 0 to 10. The default is 0. |
| `radio ann 0 0` | A radio and its position. Declare it above the lines that name it. |
| `at 1s send ann dan` | One packet. |
| `at 1s send ann dan every 500ms until 5s` | A series of packets. |
| `at 3s move ann 170 -300` | A jump to a new position. |
| `at 3s move ann 170 -300 over 2s` | A walk there, in a straight line. |
| `at 7s crash ann` | It goes down, and loses its routes and the packets that it holds. |
| `at 9s restart ann` | It comes back up. |
| `at 9s forget ann` | It stays up, but forgets its routes and what it knows of breaks. |
| `at 9s show ann` | Prints the routes that it remembers then. |

Distances are whole meters, and times whole milliseconds. `#` begins a comment. The `at` lines can
be in any order. `range`, `lifetime` and `resends` may each come once, anywhere, and apply to every
radio throughout. A scenario always gives the same result.

## What the radios do

- **Discover.** A sender with no route floods a request 1 hop, then 2, 4, 8 and so on. Each relay
  adds its name. The target replies, and so does a relay that knows the rest of the way.
- **Overhear.** Whoever hears a request, a reply, an error or a packet learns its route, in both
  directions from the speaker.
- **Salvage.** A relay whose hop fails cuts its routes at that link, tells the sender, and sends the
  packet on by another route that it remembers. If it has none, the packet is dropped.
- **Distrust.** A radio only believes a route up to a link that it knows broke, unless that very
  message has crossed the link, or is the reply to its own discovery.
- **Warn.** A sender saves word of the links that have failed its packets. Its next discovery warns
  of them, so that relays cut their routes there before they answer.

A transmission takes 10ms and reaches every running radio in range, with no noise or collisions.
NOTES.md has the exact rules.

## Two cures for stale routes

Radios that rarely talk are left with routes that no longer work. Try a scenario with a `lifetime`
line, a `resends` line or both, and compare the report's last lines.

**A lifetime** makes radios forget. Each radio times each link that it remembers, with both
directions as one. Two things start or restart that time:
- It hears a message. That renews the links of each route that the message teaches it, even one that
  it knew, up to the first link that it still believes is broken.
- A packet, reply or error that it transmits reaches the next radio. That renews just that link.

A link expires exactly one lifetime after its last renewal, before anything else at that instant.
The radio's routes are cut there, and keep the part before. That's no break, so nobody is told, and
messages under way keep their routes.

**Resends** make senders try again. A relay's error tells whether it dropped the packet or salvaged
it. When word of a drop reaches the sender, and the packet has resends left, it's sent as a new one
would be:

       8.020s  bob drops it: it knows no substitute route
       8.030s  ann hears that bob > cat is broken
       8.030s  ann tries again: resend 1 of 3
       8.030s  ann has no route, and waits for discovery 2

Nothing else causes a resend: not a salvage, an error that's lost or only overheard, a relay's crash
or a search that gives up. A sender never resends a packet that it was given before it last crashed.
A failed first hop uses up no resend.

A resent packet keeps its number and its journey, and counts once, also toward the limit. Its time
runs from when the sender was first given it, and its hops are those of the try that arrived. Every
try's transmissions are counted. With a `resends` line, even `resends 0`, the report ends with how
many of the packets that were resent arrived:

    Resending saved 2 of 3 packets.

## What a radio's memory is worth

Run a scenario with and without a line such as `at 5s forget bob`, and compare the reports. Unlike a
`restart`, that wipes the radio's memory without losing its packets.

- **It forgets** its routes, the links that it distrusts, and the warnings that it has saved for its
  next discovery. From then on it learns as usual, even a broken route that a packet still carries.
  Other radios' memories are untouched.
- **Its own work goes on.** It keeps its waiting packets, and each packet has as many resends left
  as it had. Its searches keep their timing and their warnings, and its transmissions under way
  finish with the routes that they have. It still knows which requests it has handled, so it never
  forwards one twice.

Forgetting transmits and prints nothing, and takes its turn among the lines of the same instant, in
the order written. On a radio that's down it does nothing.

## What's proved, and what's tested

The compiler proves these things of a single radio, whatever it hears and in whatever order:
- No route that it sends or remembers names a radio twice.
- When it learns of a broken link, it cuts every remembered route there. It remembers no way across
  that link again until a message crosses it, the reply to its own discovery offers it, or the radio
  crashes or forgets.
- It forwards each request at most once between crashes.
- It remembers the routes that it hears, as far as it trusts them, and makes up no others.
- It sends a packet by a shortest route that it remembers. As a relay whose hop fails, it sends an
  error back, and salvages the packet whenever it remembers another way that avoids the radios that
  the packet has passed.
- It never loses a packet without saying why, and only calls one delivered at the end of its route.
- Going by the time that it's told, a link expires exactly one lifetime after its last renewal.
- It resends a packet only on word that it was dropped, and no more often than is allowed.
- A `forget` wipes its routes, distrust and saved warnings, and leaves its other work as it was.

It's also proved that no accepted scenario has more than 1,000,000 packets. The claims on
`Radio.handle`, in src/radio.stet, give the exact terms and some finer rules.

The network is only tested: who hears what and when, and that each radio is told the right events
and the time. So nothing proves that a packet gets through. Tests on random scenarios check that one
does in a still network, that streams recover from stale routes, that idle radios are silent, and
that no packet arrives twice. They also compare the costs with the trace, and the radios' memories
and their choice among equally short routes with a plain model. The timing of a search, the reading
of a scenario, the report's words and the exit codes are only tested on examples. The proofs don't
rule out a panic, or a run that never ends.

`stet prove --thorough` checks the proofs, and `stet test --thorough --scripts` runs the tests.

## Limits

The radios' rules have these weaknesses:
- **A stream may never recover.** A radio can't tell whether the reply to its own discovery is
  stale, so such replies can keep bringing a broken link back, even though nothing moves any more.
  examples/relapse.txt shows that, with a lifetime. A sender that's told to forget again and again
  may keep relearning a broken link too.
- **Stale replies can make a packet wait for discovery after discovery,** if they keep offering a
  first hop that fails. That uses up no resend.
- **Salvage has no limit.** In a room of 64 radios whose gateway had crashed, one packet was
  salvaged 62 times, and each of those sent an error back along the whole way.
- **A saved warning never goes stale,** so it can cut a link that has long been working again.

A scenario can have at most 1,000,000 packets. All of its `send` lines are added up in the order
they're written, even where the sender would be down. The first that takes the total over is a
mistake, and nothing is simulated. The whole history is kept in memory, so a scenario within that
limit can still need a lot. A million packets took 540 MB over one hop, 1.8 GB over 10 hops, and
4.7 GB over 30.

Without a lifetime or `forget`, radios keep every route that isn't cut, so large, busy runs are
slow, and so is a crowd that all search at once. These times will vary with your machine.

| Scenario | Time |
|-|-|
| 50 walking radios send 6,000 packets. | half a second |
| 1,000 walking radios send 1,200 packets. | 20 seconds, in 160 MB |
| The same radios have `resends 10`, and make over twice the transmissions. | 80 seconds |
| One of 400 radios in a room searches for one that's unreachable. | half a second |
| One of 800 does the same. | 2 seconds |
| 100 radios in a room each have a packet for one that's unreachable. | 11 seconds |
| 64 radios in a room each send to a gateway, once before it crashes and once after. | 14 seconds |
| A gateway at the corner of a still grid of 30 by 30 sends to all the others at once. | 11 seconds |

A lifetime can make a run take twice as long. Scripts in test/ allow each gateway a minute.

## Finding your way in the code

Start at src/radio.stet, which hands each event to the part in src/radio/ that has its rule. Each
part's tests are beside it. src/network.stet carries the radios' transmissions, src/scenario.stet
reads the input, and src/report.stet writes the output.
