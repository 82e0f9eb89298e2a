# Routes Found on Demand

A simulation of battery radios that stay silent until they have something to send, after the
Dynamic Source Routing protocol. You give movements, traffic and crashes. It prints each packet's
journey, with its broken hops and substitute routes, and what each discovery and each radio cost.

    stet build
    tmp/main examples/valley.txt
    tmp/main --trace examples/valley.txt    # also every transmission, and who heard it

Part of what that prints:

    Packet 3, ann to dan: delivered in 40ms, over 3 hops
       5.000s  ann sends it by ann > bob > eve > dan
       5.010s  bob relays it
       5.020s  the hop bob > eve breaks: eve is out of range
       5.020s  bob salvages it, by ann > bob > cat > dan
       5.030s  ann hears that bob > eve is broken
       5.030s  cat relays it
       5.040s  dan receives it

With no file, it reads standard input. It exits with 0 even if packets were lost, with 1 for a
mistake in the scenario, 2 for a wrong option or a file that can't be read, and 3 for lost output.

## Scenarios

| Line | Meaning |
|-|-|
| `range 100` | How far every radio reaches. The default is 100. |
| `radio ann 0 0` | A radio and its position. Declare it above the lines that name it. |
| `at 1s send ann dan` | One packet. |
| `at 1s send ann dan every 500ms until 5s` | A series of packets. |
| `at 3s move ann 170 -300` | A jump to a new position. |
| `at 3s move ann 170 -300 over 2s` | A walk there, in a straight line. |
| `at 7s crash ann` | It goes down, and loses its routes and the packets that it holds. |
| `at 9s restart ann` | It comes back up. |
| `at 9s show ann` | Prints the routes that it remembers then. |

Distances are whole meters, and times whole milliseconds. `#` begins a comment. The `at` lines can
be in any order. A scenario always gives the same result.

## What the radios do

- **Discover.** A sender with no route floods a request 1 hop, then 2, 4, 8 and so on. Each relay
  adds its name. The target replies, and so does a relay that knows the rest of the way.
- **Overhear.** Whoever hears a request, a reply, an error or a packet learns its route, in both
  directions from the speaker.
- **Salvage.** A relay whose hop fails cuts its routes at that link, tells the sender, and sends the
  packet on by another route that it remembers. If it has none, the packet is dropped.

Those rules are in src/radio.stet, and the network is in src/network.stet. A transmission takes 10ms
and reaches every running radio in range, with no noise or collisions. NOTES.md has the details.

## What's proved, and what's tested

Proved of one radio, whatever it hears and in whatever order:
- No route, carried or remembered, names a radio twice. When a relay salvages a packet, the new
  route has the same destination, and still begins with the radios that the packet has passed.
- Right after a radio learns of a broken link, from its own failed hop, an error or a request's
  warning, none of its routes crosses that link in either direction. Cutting a link keeps every
  part of a route that comes before it, and every route that doesn't cross it.
- A radio forwards a request at most once between crashes. It does forward or answer a new request
  that hasn't passed through it and has hops left.

Only tested, on examples and on random scenarios that are checked against the trace:
- Radios are silent without traffic.
- Each packet's journey ends once, matches what went over the air, and never revisits a radio.
- In a network where nothing moves or crashes, a packet arrives exactly if a chain of radios leads
  to its destination.
- The shortest remembered route is the one that's chosen.
- Reading the scenario, the simulated network, the costs and the report.

Indexes and arithmetic that aren't proved safe are checked at run time.

Radios never forget a route that isn't cut, so a large, busy run slows down. With every radio
walking, 50 radios and 6,000 packets took about half a second, and 1,000 radios and 1,200 packets
took 25 seconds and 150 MB.
