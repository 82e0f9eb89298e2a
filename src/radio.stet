// The rules that each radio follows. A radio knows nothing of positions or other radios' memories:
// it's handed one event at a time, and answers with what it wants done.
import ./cache { Cache, finishes }
import ./expiry { Expiry, Lifetime }
import ./messages { Body, DiscoveryId, Envelope, Fate, Message, PacketId, Request, RequestId }
import ./notes { Note, Step }
import ./route {
  Link, LinkKey, RadioId, Route, begins_any, crosses, crosses_any, keys_of, stop_before,
}
import ./search { Search }

part radio/salvage
part radio/resending
part radio/distrust
part radio/learning
part radio/lifetime
part radio/forgetting
part radio/requests
part radio/discovery

pub type Event =
  | send(packet: PacketId, target: RadioId)
  | heard(Message)        // whoever it was meant for
  | hop_failed(Envelope)  // one that it transmitted wasn't acknowledged
  | hop_worked(Link)      // or was
  | woke(Timer)
  | clock(now: Duration)  // comes before anything else that happens at that time
  | forget
  | crashed

// Set when a request goes out, in case nobody answers it.
pub data Timer { target: RadioId, request: RequestId, wait: Duration }

pub data Output {
  requests: List<Request> = [],
  envelopes: List<Envelope> = [],
  timers: List<Timer> = [],
  notes: List<Note> = [],
}

pub type Radio {
  pub readonly id: RadioId,
  widest_radius: Size,
  max_resends: Size,
  pub readonly cache: Cache = Cache(),
  expiry: Expiry,
  pub readonly seen: Set<RequestId> = Set(),
  searches: Map<RadioId, Search> = Map(),  // by target
  // The packets that it has been given since it last crashed, if it may resend any.
  outgoing: Map<PacketId, Outgoing> = Map(),
  // The links that have failed its packets since it last began a search, or forgot.
  unannounced: List<Link> = [],
  // This alone outlasts a crash, as if in flash memory. If it started again from 0, relays would
  // take the radio's new requests for ones that they've seen.
  discoveries_started: Size = 0,
}
  claim every _, search in @searches { search.request.discovery.sender == @id }
  claim every known in @cache.memories { known.route.first() == @id }
  claim every _, packet in @outgoing { packet.resends <= @max_resends }
  // With a lifetime, it times every link that it remembers.
  claim @expiry.lifetime is none or every way: List<RadioId> {
    if @cache.knows(way) { @expiry.times(way) }
  }

// `widest_radius` is the most hops that a route in this network could have.
pub fn Radio.new(
  id: RadioId,
  widest_radius: Size,
  lifetime: Lifetime? = none,
  max_resends: Size = 0,
) -> Radio {
  claim result.searches_only_for_strangers()

  Radio { id, widest_radius, max_resends, expiry: Expiry(lifetime) }
}

spec fn Radio.holds(self, packet: PacketId, target: RadioId) -> Bool {
  @searches.get(target) is some(search)
    and (search.asked_for.has(packet) or search.latecomers.has(packet))
}

// Whether the event hands a sender a packet: a new one, or one whose first hop has failed.
spec fn hands_over(event: Event, packet: PacketId, target: RadioId) -> Bool {
  match event {
    :send(given, to) => given == packet and to == target
    :hop_failed(failed) =>
      failed.hop == 0 and failed.body == :packet(packet) and failed.route.last() == target
    :heard(_) | :hop_worked(_) | :woke(_) | :clock(_) | :forget | :crashed => false
  }
}

// Whether it holds the packet, or the event hands that over or calls for a resend.
spec fn Radio.has_to_send(self, event: Event, packet: PacketId, target: RadioId) -> Bool {
  @holds(packet, target)
    or hands_over(event, packet, target)
    or (@owes_resend(event, packet) and @outgoing.get(packet)?.target == target)
}

spec fn Output.launches(self, packet: PacketId, target: RadioId) -> Bool {
  any envelope in @envelopes {
    envelope.body == :packet(packet) and envelope.hop == 0 and envelope.route.last() == target
  }
}

spec fn Output.launches_by_best_routes(self, cache: Cache) -> Bool {
  every envelope in @envelopes {
    if envelope.body is :packet(_) and envelope.hop == 0 { cache.prefers(envelope.route) }
  }
}

spec fn Output.adds_only_packets_to(self, earlier: Output) -> Bool {
  every envelope in @envelopes {
    envelope.body is :packet(_) or earlier.envelopes.has(envelope)
  }
}

// Everything that changes a radio, or that it transmits, goes through here.
pub fn Radio.handle(edit self, event: Event) -> Output {
  // A packet leaves its sender by a shortest remembered route.
  claim result.launches_by_best_routes(@cache)

  // A sender never loses a packet in silence. It keeps it, sends it, or notes why it's lost.
  claim every packet: PacketId {
    every target: RadioId {
      if (old self).has_to_send(event, packet, target) {
        @holds(packet, target)
          or result.launches(packet, target)
          or (event is :woke(_) and result.notes.has(:packet(packet, :no_route_found)))
          or (event is :crashed and result.notes.has(:packet(packet, :lost_in_crash)))
      }
    }
  }

  // Nor does a relay: it passes on what reaches it, and notes a packet that it can't salvage.
  claim if event is :heard(:envelope(heard))
      and heard.addressee() == @id
      and heard.route.last() != @id {
    any next in result.envelopes {
      next.route == heard.route and next.hop == heard.hop + 1 and next.body == heard.body
    }
  }

  // It calls a packet delivered exactly when that reaches it as the end of its route.
  claim every packet: PacketId {
    result.notes.has(:packet(packet, :delivered))
      == (event is :heard(:envelope(heard))
        and heard.body == :packet(packet)
        and heard.addressee() == @id
        and heard.route.last() == @id)
  }

  // Salvage
  claim salvages_by_a_remembered_way(event, self, result)
  claim salvages_whenever_it_can(old self, event, result)
  claim notes_a_packet_that_it_drops(event, result)
  claim tells_the_sender_of_a_break(event, result)
  claim never_sends_on_a_dropped_packet(event, result)
  claim never_repeats_a_failed_hop(event, self, result)

  // Resending
  claim @max_resends == old @max_resends
  claim counts_resends(old self, event, self)
  claim sends_again_only_when_due(old self, event, self, result)
  claim hearing_starts_a_discovery_only_to_resend(old self, event, result)

  // Breaks and distrust
  claim avoids_broken_links(old self, event, self)
  claim distrusts_only_broken_links(old self, event, self)
  claim relents_only_when_taught(old self, event, self)

  // Learning
  claim remembers_what_it_hears(old self, event, self)
  claim keeps_the_ages_of_routes(old self, event, self)

  // Lifetime
  claim @expiry.lifetime == old @expiry.lifetime
  claim times_links_from_their_renewal(old self, event, self)
  claim keeps_the_time(old self, event, self)
  claim remembers_no_expired_link(event, self)
  claim if event is :clock(_) | :hop_worked(_) { result == Output {} }  // Neither makes it act.

  // Forgetting and crashes
  claim forgetting_wipes_memory(event, self)
  claim forgetting_changes_nothing_else(old self, event, self, result)
  claim a_crash_wipes_everything(event, self, result)

  // Requests and replies
  claim result.requests.size <= 1
  claim forwards_only_unseen_requests(old self, event, self, result)
  claim remembers_requests_until_it_crashes(old self, event, self)
  claim sees_only_requests_that_it_hears(old self, event, self)
  claim forwards_or_answers_a_new_request(old self, event, self, result)
  claim forwards_with_just_its_name_added(event, self, result)
  claim replies_name_their_flood(event, result)
  claim replies_with_a_way_that_it_knows(event, self, result)

  // Discovery
  claim @id == old @id and @discoveries_started >= old @discoveries_started
  claim numbers_each_discovery_anew(old self, event, self, result)
  claim warns_of_its_own_breaks(old self, event, self, result)
  claim any_route_ends_a_search(old self, self)

  var out = Output {}
  match event {
    :send(packet, target) => {
      if @max_resends > 0 { @outgoing[packet] = Outgoing { target } }
      @send(packet, target, edit out)
    }
    :heard(message) => {
      match message {
        :request(request) => @hear_request(request, edit out)
        :envelope(envelope) => @hear_envelope(envelope, edit out)
      }

      @finish_searches(edit out)
      if message is :envelope(envelope) { @resend(envelope, edit out) }
    }
    :hop_failed(envelope) => @recover(envelope, edit out)
    :hop_worked(link) => @expiry.renew(link)
    :woke(timer) => @wake(timer, edit out)
    :clock(now) => @expire(now)
    :forget => @forget()
    :crashed => @crash(edit out)
  }

  out
}

fn Radio.route_to(self, target: RadioId) -> Route? {
  claim every way: List<RadioId> {
    if @cache.knows(way) and way[way.size - 1] == target {
      result is some(route) and route.radios.size <= way.size
    }
  }

  claim if result is some(route) and route.hops() > 0 { @cache.prefers(route) }

  @cache.complete(Route.at(@id), target)
}

fn Radio.send(edit self, packet: PacketId, target: RadioId, edit out: Output) {
  require target != @id
  claim every other: PacketId {
    every to: RadioId {
      (@holds(other, to) or out.launches(other, to))
        == ((old self).holds(other, to)
          or (old out).launches(other, to)
          or (other == packet and to == target))
    }
  }

  claim every request in out.requests {
    (old out).requests.has(request) or request.id.discovery.sender == @id
  }

  if edit @searches.get(target) is some(search) {
    search.add(packet)
    out.notes.push(:packet(packet, :waits(search.request.discovery)))
  } else if @route_to(target) is some(route) {
    out.launch(packet, route)
  } else {
    @start_search(target, [packet], edit out)
  }
}

fn Radio.hear_envelope(edit self, envelope: Envelope, edit out: Output) {
  spec event = Event.heard(:envelope(envelope))
  claim every way: List<RadioId> {
    @cache.knows(way)
      == (((old @cache).knows(way) or teaches(event, way, @id))
        and not is_reported_broken(way, event)
        and not (old self).doubts(way, event))
  }

  claim if @expiry.lifetime is some(lifetime) {
    every link: Link {
      @expiry.deadline(link.key())
        == if @renews(event, link) {
          @expiry.now + lifetime
        } else {
          (old @expiry).deadline(link.key())
        }
    }
  }

  prove every way: List<RadioId> {
    if @cache.knows(way) { not @doubts(way, event) }
  }

  breaks: List<Link> = if envelope.body is :error(broken, _, _) { [broken] } else { [] }
  @learn(@believed_routes(envelope), breaks)
  if envelope.arrives_at(@id) {
    match envelope.body {
      :packet(packet) => out.notes.push(:packet(packet, :delivered))
      :reply(_, _) => {}
      :error(broken, packet, _) => {
        @unannounced.push_unique(broken)
        out.notes.push(:packet(packet, :told_of_break(broken)))
      }
    }
  } else if envelope.addressee() == @id {
    out.envelopes.push(Envelope { ..envelope, hop: envelope.hop + 1 })
    if envelope.body is :packet(packet) { out.notes.push(:packet(packet, :relayed)) }
  }
}

fn Output.note_all(edit self, packets: [PacketId], step: Step) {
  claim every note: Note {
    @notes.has(note)
      == ((old @notes).has(note)
        or (note is :packet(packet, noted) and noted == step and packets.has(packet)))
  }

  for packet in packets { @notes.push(:packet(packet, step)) }
}

fn Output.post(edit self, route: Route, body: Body) {
  @envelopes.push(Envelope { route, hop: 0, body })
}

fn Output.launch(edit self, packet: PacketId, route: Route) {
  @notes.push(:packet(packet, :sent(route)))
  @post(route, :packet(packet))
}

fn Output.launch_all(edit self, packets: [PacketId], route: Route) {
  claim every packet: PacketId {
    every target: RadioId {
      @launches(packet, target)
        == ((old self).launches(packet, target) or (packets.has(packet) and target == route.last()))
    }
  }

  claim (old @envelopes).is_prefix_of(@envelopes)
  claim every envelope in @envelopes { (old @envelopes).has(envelope) or envelope.route == route }
  claim @adds_only_packets_to(old self)
  claim every packet: PacketId {
    @notes.has(:packet(packet, :delivered)) == (old @notes).has(:packet(packet, :delivered))
  }

  for packet in packets { @launch(packet, route) }
}
