// What a radio does when its hop fails. A relay tells the sender, and salvages the packet if it
// can. A sender just tries again.
part of radio

fn Radio.recover(edit self, envelope: Envelope, edit out: Output) {
  broken = envelope.link()
  @cache.cut([broken])

  // A lost reply is made up for by the next request, and a lost error by the next packet's.
  :packet(packet) = envelope.body else return
  target = envelope.route.last()
  if envelope.hop == 0 {
    @unannounced.push_unique(broken)
    @send(packet, target, edit out)
    return
  }

  so_far = envelope.route.up_to(envelope.hop)

  // The new route keeps the hops that are done, so the packet never comes back to a radio.
  substitute = @cache.complete(so_far, target)
  fate: Fate = if substitute is none { :dropped } else { :salvaged }
  out.post(so_far.reversed(), :error(broken, packet, fate))
  if substitute is some(route) {
    out.notes.push(:packet(packet, :salvaged(route)))
    out.envelopes.push(Envelope { ..envelope, route })
  } else {
    out.notes.push(:packet(packet, :no_substitute))
  }
}

// ---- What `Radio.handle` claims ----

// A salvaged packet keeps its destination, and its route keeps the radios that it has passed. The
// rest of that route is a remembered one.
spec fn salvages_by_a_remembered_way(event: Event, after: Radio, out: Output) -> Bool {
  if event is :hop_failed(failed) and failed.hop > 0 {
    every envelope in out.envelopes {
      if envelope.body is :packet(_) {
        envelope.hop == failed.hop
          and failed.route.radios[..failed.hop + 1].is_prefix_of(envelope.route.radios)
          and envelope.route.last() == failed.route.last()
          and after.cache.knows(envelope.route.radios[envelope.hop..])
      }
    }
  }
}

// It salvages the packet if any remembered way will do, and none of those is shorter.
spec fn salvages_whenever_it_can(before: Radio, event: Event, out: Output) -> Bool {
  if event is :hop_failed(failed) and failed.hop > 0 and failed.body is :packet(_) {
    every way: List<RadioId> {
      if before.cache.knows(way)
          and not crosses(way, failed.link())
          and finishes(way, failed.route.radios[..failed.hop + 1], failed.route.last()) {
        any envelope in out.envelopes {
          envelope.body == failed.body and envelope.route.radios.size <= failed.hop + way.size
        }
      }
    }
  }
}

// A relay notes that it has dropped the packet exactly if it doesn't send it on.
spec fn notes_a_packet_that_it_drops(event: Event, out: Output) -> Bool {
  if event is :hop_failed(failed) and failed.hop > 0 and failed.body is :packet(packet) {
    out.notes.has(:packet(packet, :no_substitute))
      == not any envelope in out.envelopes { envelope.body == failed.body }
  }
}

// Salvaged or not, it sends word of the break back the way that the packet came, and says which.
spec fn tells_the_sender_of_a_break(event: Event, out: Output) -> Bool {
  if event is :hop_failed(failed) and failed.hop > 0 and failed.body is :packet(packet) {
    fate: Fate = if out.notes.has(:packet(packet, :no_substitute)) { :dropped } else { :salvaged }

    any envelope in out.envelopes {
      envelope.body == :error(failed.link(), packet, fate)
        and envelope.hop == 0
        and envelope.route.radios == failed.route.radios[..failed.hop + 1].reversed()
    }
  }
}

// It never calls a packet dropped that it's sending on, which would put two copies on the air.
spec fn never_sends_on_a_dropped_packet(event: Event, out: Output) -> Bool {
  if event is :hop_failed(_) {
    every envelope in out.envelopes {
      if envelope.body is :error(_, packet, :dropped) {
        not any other in out.envelopes { other.body == :packet(packet) }
      }
    }
  }
}

// It never answers a failed hop by sending something over the same hop.
spec fn never_repeats_a_failed_hop(event: Event, after: Radio, out: Output) -> Bool {
  if event is :hop_failed(failed) and failed.speaker() == after.id {
    every envelope in out.envelopes {
      envelope.speaker() == after.id and envelope.addressee() != failed.addressee()
    }
  }
}
