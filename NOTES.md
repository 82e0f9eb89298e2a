# Notes

## Open questions about the spec
- **May a salvaged packet go back through a radio that it has passed?** We say no. Its route is the
  whole way from its sender, so a substitute has to avoid those radios, even if the packet is then
  dropped.
- **Is each wider flood a new request?** We say yes. Otherwise no relay could pass it on.
- **How long does a radio believe that a link is broken?** Links can come back, so it cuts its routes
  and bears no grudge. A packet that still names the link can teach it again.

## What must always hold
1. No packet's route names a radio twice, even after salvage.
2. Learning of a broken link cuts every remembered route at that link, and keeps the part before it.
3. A relay forwards each discovery request at most once while it remains running.
4. Radios stay silent until one of them has something to send.
5. Every packet is accounted for: its journey ends once, and it's only called delivered if it
   reached its destination by hops that worked.
6. If nothing moves or crashes, a packet is delivered whenever a chain of radios leads to its
   destination.
