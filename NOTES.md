# Notes

## What must always hold
1. **No loops.** No packet's route names a radio twice, even after salvage.
2. **Breaks.** Learning of a broken link cuts every remembered route at that link, in either
   direction, and keeps the part before it. That goes for every radio that hears of the break.
3. **Requests.** A relay forwards each discovery request at most once while it remains running.
4. **Silence.** Radios stay silent until one of them has something to send.
5. **No silent loss.** Each of a packet's tries ends once, and it's only called delivered if it
   reached its destination by hops that worked.
6. **Delivery.** If nothing moves or crashes, a packet is delivered whenever a chain of radios leads
   to its destination.
7. **Memory.** A radio remembers every route that it hears, as far as its distrust allows, until a
   broken or expired link cuts it or the radio crashes or forgets.
8. **Distrust.** A radio distrusts a link that it knows broke, and remembers no way across it. A
   message teaches each of its routes only up to the first link that's still distrusted, though a
   relay passes it on unchanged. Short of a crash or a `forget`, only these two messages end
   distrust of a link that they teach, and neither does if it also calls that link broken:
   - One that has itself crossed the link, even just before it broke. The hop from its speaker to
     the hearer counts.
   - A reply that arrives, on its last hop, at the radio that asked. That's believed whole, even if
     the search is over. If that radio overhears it on an earlier hop, it's like any other message.
9. **Age.** A radio uses its shortest route, and of equal ones the newest. Neither a break, expiry
   nor renewal makes a route newer.
   - Of two routes that a cut makes the same, the newer stays. One that becomes the beginning of
     another isn't kept beside it, whichever is newer.
   - A request's path is learned first, and then all of its warnings cut at once. So a new route
     that it both teaches and cuts is as new as the request.
10. **Salvage.** A relay whose hop fails a packet sends an error toward the sender, and salvages the
    packet whenever it remembers a substitute that avoids the radios that this try has passed. The
    error tells whether it did.
11. **Recovery.** Once nothing moves, crashes or forgets any more, a steady stream of packets,
    however slow, stops using broken routes, with or without a lifetime. It gets through whenever a
    chain of radios leads to its destination. There's one exception. A radio can't tell whether the
    reply to its own discovery is stale, so such replies can keep bringing a broken link back, as in
    examples/relapse.txt.
12. **Costs.** A discovery's cost is every transmission of its requests and replies, even one that
    fails, is cut off by a crash or comes after a route is found. A reply is charged to the flood
    that it answers, also when a relay answers from memory.
13. **The limit.** A scenario with more than 1,000,000 packets is refused before anything is
    simulated, at the first line that takes the total over. A series is refused without laying out
    its packets.
14. **Lifetime.** A link lasts exactly one lifetime from its last renewal. No radio sends, salvages
    or replies from memory across a link that has expired for it, or shows one. Expiry is no break:
    it causes no transmission, distrust or warning, and ends no distrust.
15. **Resending.** A packet is resent only after its last try was dropped, and at most as often as
    allowed, so it never arrives twice. A sender never resends one that it was given before it last
    crashed.
16. **Forgetting.** After a `forget`, a radio shows, sends by, salvages by and replies from memory
    with only what it has learned since, and has no distrust or saved warning from before. That's no
    break and no crash. It transmits nothing, loses no packet, ends no search, and neither uses up a
    resend nor gives one back. It goes on ignoring later copies of a request that it has handled,
    whether or not it forwarded the first.

## Other rules

### Discovery
- A request's radius stops doubling at one less than the number of radios, which no route can
  exceed. The sender tries that radius three more times, after pauses of 1s, 2s and 4s, and then
  drops the waiting packets. Any that came after the last request get a new discovery.
- Each wider flood is a new request, so a relay that forwarded the last one forwards it too.
- Each request waits for its round trip and one more hop. Any route to the target ends the search,
  even an overheard one.
- The target answers every copy of a request. A relay answers only the first, and then doesn't
  forward it.
- Every request of a discovery has the same warnings. They're the links that have failed the
  sender's packets, even on their first hop, since its last discovery, crash or `forget`. A hop
  that's under way as it forgets, and then fails, counts.

### Hops and tries
- A sender whose first hop fails keeps the packet, and tries another route or a discovery.
- A hop that works teaches its speaker no route, and ends no distrust.
- Replies and errors aren't salvaged, and their loss isn't reported.
- If an error both ends a search and causes a resend, the packets that were waiting leave first.
- Each try of a packet starts afresh, and may pass radios that an earlier one passed.

### The network
- Who hears a transmission is decided as it ends. A radio can make several at once.
- A walking radio has covered a whole number of meters along each axis: the nearest, or of two, the
  even one. A new move starts from wherever it has got to.
- The scenario's lines for an instant are carried out in the order they were written, after links
  expire and before anything else that's due then.
- A radio keeps only its count of discoveries through a crash, so that its new requests aren't taken
  for old ones. It goes on moving while it's down, and a packet that it's given then is lost.
- Restarting a running radio crashes it first. Crashing one that's down does nothing.

### Scenarios
- Names are ASCII letters, digits, `-` and `_`. A radio can't send to itself.
- Only a scenario's first mistake is reported. On one line, any other comes before too many packets.
- So that arithmetic stays exact, coordinates are within a billion meters of 0, the range is at most
  3 billion meters, and times are at most a billion seconds.
