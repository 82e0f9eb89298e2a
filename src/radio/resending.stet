// A sender's second chances: it sends a packet again when it's told that a relay dropped it.
part of radio

// One of a sender's own packets, and how often it has been resent.
data Outgoing { target: RadioId, resends: Size = 0 }

// Sends a packet again if this is word for its sender that it was dropped, and it has resends left.
fn Radio.resend(edit self, envelope: Envelope, edit out: Output) {
  :error(_, packet, :dropped) = envelope.body else return
  if not envelope.arrives_at(@id) { return }

  Outgoing { target, resends } = @outgoing.get(packet) else return
  if resends >= @max_resends { return }
  @outgoing[packet].resends += 1
  out.notes.push(:packet(packet, :resent(resends + 1, @max_resends)))
  @send(packet, target, edit out)
}

// ---- What `Radio.handle` claims ----

// It counts each packet's resends from when it's given the packet, until it crashes.
spec fn counts_resends(before: Radio, event: Event, after: Radio) -> Bool {
  every packet: PacketId {
    earlier = before.outgoing.get(packet)
    if event is :crashed {
      not after.outgoing.has(packet)
    } else if event is :send(given, target) and given == packet and after.max_resends > 0 {
      after.outgoing.get(packet) == Outgoing { target, resends: 0 }
    } else if before.owes_resend(event, packet) and earlier is some(was) {
      after.outgoing.get(packet) is some(now)
        and now.target == was.target
        and now.resends == was.resends + 1
    } else {
      after.outgoing.get(packet) == earlier
    }
  }
}

// A packet only leaves its sender, or waits to, if it was waiting already, is new, has failed its
// first hop, or is reported dropped and has resends left.
spec fn sends_again_only_when_due(before: Radio, event: Event, after: Radio, out: Output) -> Bool {
  every packet: PacketId {
    every target: RadioId {
      if after.holds(packet, target) or out.launches(packet, target) {
        before.has_to_send(event, packet, target)
      }
    }
  }
}

// No packet, reply or error makes it transmit a request, except to begin a discovery for a resend.
// That's an `opening_request`, so the claims on warnings and numbers in discovery.stet cover it.
spec fn hearing_starts_a_discovery_only_to_resend(
  before: Radio,
  event: Event,
  out: Output,
) -> Bool {
  if event is :heard(:envelope(_)) and not out.requests.is_empty() {
    opening_request(event, out) is not none
      and any packet: PacketId { before.owes_resend(event, packet) }
  }
}

// ---- The terms of those claims ----

// Whether the event tells a sender that a relay has dropped a packet which has resends left.
spec fn Radio.owes_resend(self, event: Event, packet: PacketId) -> Bool {
  event is :heard(:envelope(heard))
    and heard.body is :error(_, about, :dropped)
    and about == packet
    and heard.addressee() == @id
    and heard.route.last() == @id
    and @outgoing.get(packet) is some(outgoing)
    and outgoing.resends < @max_resends
}
