# Notes

## Open questions about the spec
- **Rule 9 can still fail with a lifetime, under the owner's rule for distrust.** In
  examples/relapse.txt, a sender tries a broken link every 100s for ever. A stale reply to its own
  discovery, which it never uses, ends its distrust. It then overhears a short stale route, whose
  error never reaches the radio that keeps offering both. The rule for distrust is exact, so the
  program follows it. Should a radio believe just the route that its own reply offers, and go on
  distrusting the link in other messages? That hasn't been tried.
- Rule 18 says "has since crossed", but a message doesn't tell when it crossed a link. So one that
  crossed just before the break, and is heard after the news of it, ends distrust too.

## What must always hold
1. No packet's route names a radio twice, even after salvage.
2. Learning of a broken link cuts every remembered route at that link, and keeps the part before it.
3. A relay forwards each discovery request at most once while it remains running, even if it forgets.
4. Radios stay silent until one of them has something to send.
5. Every packet is accounted for: each of its tries ends once, and it's only called delivered if it
   reached its destination by hops that worked.
6. If nothing moves or crashes, a packet is delivered whenever a chain of radios leads to its
   destination.
7. A radio remembers every route that it hears, until a broken or expired link cuts it or the radio
   crashes or forgets. But a packet, reply or error teaches each of its routes only up to the first
   link that the radio still distrusts. A relay passes it on unchanged all the same.
8. A relay whose hop fails a packet sends an error toward the sender, and salvages the packet
   whenever it remembers a usable substitute. The error tells whether it did.
9. Once nothing moves, crashes or forgets any more, a steady stream of packets, however slow, stops
   using broken routes, with or without a lifetime. It gets through whenever a chain of radios leads
   to its destination. The first open question has the one known exception.
10. Each transmission of a reply is charged to the flood that it answers, also when a relay answers
    from memory.
11. A scenario with more than 1,000,000 packets is refused before anything is simulated, at the
    first line that takes the total over. A series is refused without laying out its packets. The
    limit changes nothing for a scenario that's within it. A resent packet counts once.
12. No radio sends, salvages or replies from memory across a link that has expired for it, or shows
    one. No link expires early: it lasts exactly one lifetime from its last renewal.
13. Expiry is no break. It causes no transmission, distrust or warning, and ends no distrust.
14. A packet is resent only after its last try was dropped, and at most as often as allowed, so it
    never arrives twice. A sender never resends one that it was given before it last crashed.
15. Without a `lifetime` line no link expires, and without a `resends` line no packet is resent.
16. After a `forget`, a radio shows, sends by, salvages by and replies from memory with only what it
    has learned since. It has no distrust or saved warning from before.
17. Forgetting is no break and no crash. It transmits nothing, loses no packet, ends no search, and
    neither uses up a resend nor gives one back. The radio keeps its record of handled requests, and
    goes on ignoring later copies of one, whether or not it forwarded the first.
18. Until it crashes or forgets, a radio remembers no way across a link that it knows broke, unless
    a message has since crossed that link or a reply to its own discovery has offered it.
19. A break never makes a route newer.

## Other rules
- A request's radius stops doubling at one less than the number of radios, which no route can
  exceed. The sender tries that radius three more times, after pauses of 1s, 2s and 4s, and then
  drops the waiting packets. Any that came after the last request get a new discovery.
- Each wider flood is a new request, so a relay that forwarded the last one forwards it too.
- Each request waits for its round trip and one more hop. Any route to the target ends the search,
  even an overheard one.
- The target answers every copy of a request. A relay answers only the first, and then doesn't
  forward it.
- A discovery's cost is every transmission of its requests and replies, even those that come after
  a route is found. Transmissions that fail, or that a crash cuts off, count too.
- A radio uses its shortest route, and of equal ones the newest. Renewal doesn't make a route newer,
  and one that's cut at a break or by expiry keeps its age. Of two routes that become the same at
  once, the newer stays. One that becomes the beginning of another isn't kept beside it, whichever
  is newer.
- A request's path is learned first, and then all of its warnings cut at once. So a new route that
  it both teaches and cuts is as new as the request.
- A message renews the links of each route that it teaches, up to the first that the radio still
  distrusts afterwards. A hop that works renews its link, but teaches no route and ends no distrust.
- Links work both ways, so a break cuts routes in both directions, for everyone who hears of it.
- A message ends distrust of a link that it teaches if that very message has crossed the link. The
  hop from its speaker to the hearer counts. A message that also calls the link broken ends nothing.
- A reply that arrives, on its last hop, at the radio that asked is believed whole, even if the
  search is over. If that radio overhears it on an earlier hop, it's like any other message.
- A salvaged packet never goes back through a radio that it has passed on that try, even if it's
  then dropped.
- A sender whose first hop fails keeps the packet, and tries another route or a discovery. That uses
  up no resend.
- If an error both ends a search and causes a resend, the packets that were waiting leave first.
- Each try of a packet starts afresh, and may pass radios that an earlier one passed.
- A sender's next discovery warns of the links that have failed its packets since the last one, or
  since it last crashed or forgot. A hop that's under way as it forgets, and then fails, counts.
- Replies and errors aren't salvaged, and their loss isn't reported.
- Who hears a transmission is decided as it ends. A radio can make several at once.
- A walking radio has covered a whole number of meters along each axis: the nearest, or of two, the
  even one. A new move starts from wherever it has got to.
- At the same instant, links expire first. The scenario's lines come next, in the order they were
  written.
- A radio keeps only its count of discoveries through a crash, so that its new requests aren't taken
  for old ones. It goes on moving while it's down, and a packet that it's given then is lost.
- Restarting a running radio crashes it first. Crashing one that's down does nothing.
- Names are ASCII letters, digits, `-` and `_`. A radio can't send to itself.
- Only a scenario's first mistake is reported. On one line, any other comes before too many packets.
- So that arithmetic stays exact, coordinates are within a billion meters of 0, the range is at most
  3 billion meters, and times are at most a billion seconds.
