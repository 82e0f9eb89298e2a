// How a packet leaves its sender, and how packets, replies and errors are passed along their
// routes.
part of radio

fn Radio.send(edit self, packet: PacketId, target: RadioId, edit out: Output) {
  require target != @id
  claim every other: PacketId {
    every to: RadioId {
      (@holds(other, to) or out.launches(other, to))
        == ((old self).holds(other, to)
          or (old out).launches(other, to)
          or (other == packet and to == target))
    }
  }

  claim every request in out.requests {
    (old out).requests.has(request) or request.id.discovery.sender == @id
  }

  if edit @searches.get(target) is some(search) {
    search.add(packet)
    out.notes.push(:packet(packet, :waits(search.request.discovery)))
  } else if @route_to(target) is some(route) {
    out.launch(packet, route)
  } else {
    @start_search(target, [packet], edit out)
  }
}

fn Radio.route_to(self, target: RadioId) -> Route? {
  claim every way: List<RadioId> {
    if @cache.knows(way) and way[way.size - 1] == target {
      result is some(route) and route.radios.size <= way.size
    }
  }

  claim if result is some(route) and route.hops() > 0 { @cache.prefers(route) }

  @cache.complete(Route.at(@id), target)
}

fn Output.launch(edit self, packet: PacketId, route: Route) {
  @notes.push(:packet(packet, :sent(route)))
  @post(route, :packet(packet))
}

fn Output.launch_all(edit self, packets: [PacketId], route: Route) {
  claim every packet: PacketId {
    every target: RadioId {
      @launches(packet, target)
        == ((old self).launches(packet, target) or (packets.has(packet) and target == route.last()))
    }
  }

  claim (old @envelopes).is_prefix_of(@envelopes)
  claim every envelope in @envelopes { (old @envelopes).has(envelope) or envelope.route == route }
  claim @adds_only_packets_to(old self)
  claim every packet: PacketId {
    @notes.has(:packet(packet, :delivered)) == (old @notes).has(:packet(packet, :delivered))
  }

  for packet in packets { @launch(packet, route) }
}

fn Radio.hear_envelope(edit self, envelope: Envelope, edit out: Output) {
  spec event = Event.heard(:envelope(envelope))
  claim every way: List<RadioId> {
    @cache.knows(way)
      == (((old @cache).knows(way) or teaches(event, way, @id))
        and not is_reported_broken(way, event)
        and not (old self).doubts(way, event))
  }

  claim if @expiry.lifetime is some(lifetime) {
    every link: Link {
      @expiry.deadline(link.key())
        == if @renews(event, link) {
          @expiry.now + lifetime
        } else {
          (old @expiry).deadline(link.key())
        }
    }
  }

  prove every way: List<RadioId> {
    if @cache.knows(way) { not @doubts(way, event) }
  }

  breaks: List<Link> = if envelope.body is :error(broken, _, _) { [broken] } else { [] }
  @learn(@believed_routes(envelope), breaks)
  if envelope.arrives_at(@id) {
    match envelope.body {
      :packet(packet) => out.notes.push(:packet(packet, :delivered))
      :reply(_, _) => {}
      :error(broken, packet, _) => {
        @unannounced.push_unique(broken)
        out.notes.push(:packet(packet, :told_of_break(broken)))
      }
    }
  } else if envelope.addressee() == @id {
    out.envelopes.push(Envelope { ..envelope, hop: envelope.hop + 1 })
    if envelope.body is :packet(packet) { out.notes.push(:packet(packet, :relayed)) }
  }
}

// ---- What `Radio.handle` claims ----

// A sender never loses a packet in silence. It keeps it, sends it, or notes why it's lost.
spec fn never_loses_its_own_packet(before: Radio, event: Event, after: Radio, out: Output) -> Bool {
  every packet: PacketId {
    every target: RadioId {
      if before.has_to_send(event, packet, target) {
        after.holds(packet, target)
          or out.launches(packet, target)
          or (event is :woke(_) and out.notes.has(:packet(packet, :no_route_found)))
          or (event is :crashed and out.notes.has(:packet(packet, :lost_in_crash)))
      }
    }
  }
}

// A relay passes on a packet, reply or error that reaches it, unchanged.
spec fn passes_on_what_reaches_it(event: Event, after: Radio, out: Output) -> Bool {
  if event is :heard(:envelope(heard))
      and heard.addressee() == after.id
      and heard.route.last() != after.id {
    any next in out.envelopes {
      next.route == heard.route and next.hop == heard.hop + 1 and next.body == heard.body
    }
  }
}

// It calls a packet delivered exactly when that reaches it as the end of its route.
spec fn notes_just_the_real_deliveries(event: Event, after: Radio, out: Output) -> Bool {
  every packet: PacketId {
    out.notes.has(:packet(packet, :delivered))
      == (event is :heard(:envelope(heard))
        and heard.body == :packet(packet)
        and heard.addressee() == after.id
        and heard.route.last() == after.id)
  }
}

// ---- The terms of those claims ----

// Whether each packet leaves its sender by a shortest remembered route.
spec fn Output.launches_by_best_routes(self, cache: Cache) -> Bool {
  every envelope in @envelopes {
    if envelope.body is :packet(_) and envelope.hop == 0 { cache.prefers(envelope.route) }
  }
}

spec fn Output.launches(self, packet: PacketId, target: RadioId) -> Bool {
  any envelope in @envelopes {
    envelope.body == :packet(packet) and envelope.hop == 0 and envelope.route.last() == target
  }
}

spec fn Output.adds_only_packets_to(self, earlier: Output) -> Bool {
  every envelope in @envelopes {
    envelope.body is :packet(_) or earlier.envelopes.has(envelope)
  }
}

// Whether it holds the packet, or the event hands that over or calls for a resend.
spec fn Radio.has_to_send(self, event: Event, packet: PacketId, target: RadioId) -> Bool {
  @holds(packet, target)
    or hands_over(event, packet, target)
    or (@owes_resend(event, packet) and @outgoing.get(packet)?.target == target)
}

spec fn Radio.holds(self, packet: PacketId, target: RadioId) -> Bool {
  @searches.get(target) is some(search)
    and (search.asked_for.has(packet) or search.latecomers.has(packet))
}

// Whether the event hands a sender a packet: a new one, or one whose first hop has failed.
spec fn hands_over(event: Event, packet: PacketId, target: RadioId) -> Bool {
  match event {
    :send(given, to) => given == packet and to == target
    :hop_failed(failed) =>
      failed.hop == 0 and failed.body == :packet(packet) and failed.route.last() == target
    :heard(_) | :hop_worked(_) | :woke(_) | :clock(_) | :forget | :crashed => false
  }
}
