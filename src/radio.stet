// The rules that each radio follows. A radio knows nothing of positions or other radios' memories:
// it's handed one event at a time, and answers with what it wants done.
//
// Each subject has a part in radio/, with its code and then what's claimed of it. Its tests are
// beside it. Of the brief's three rules, the one about loops is a claim on `Route`, the one about
// breaks is `avoids_broken_links`, and the one about requests is `forwards_only_unseen_requests`.
import ./cache { Cache, finishes }
import ./expiry { Expiry, Lifetime }
import ./messages { Body, DiscoveryId, Envelope, Fate, Message, PacketId, Request, RequestId }
import ./notes { Note, Step }
import ./route {
  Link, LinkKey, RadioId, Route, begins_any, crosses, crosses_any, keys_of, stop_before,
}
import ./search { Search }

part radio/discovery
part radio/requests
part radio/learning
part radio/distrust
part radio/packets
part radio/salvage
part radio/resending
part radio/lifetime
part radio/forgetting

pub type Event =
  | send(packet: PacketId, target: RadioId)
  | heard(Message)        // whoever it was meant for
  | hop_failed(Envelope)  // one that it transmitted wasn't acknowledged
  | hop_worked(Link)      // or was
  | woke(Timer)
  | clock(now: Duration)  // comes before anything else that happens at that time
  | forget
  | crashed

// Set when a request goes out, in case nobody answers it.
pub data Timer { target: RadioId, request: RequestId, wait: Duration }

pub data Output {
  requests: List<Request> = [],
  envelopes: List<Envelope> = [],
  timers: List<Timer> = [],
  notes: List<Note> = [],
}

pub type Radio {
  pub readonly id: RadioId,
  widest_radius: Size,
  max_resends: Size,
  pub readonly cache: Cache = Cache(),
  expiry: Expiry,
  pub readonly seen: Set<RequestId> = Set(),
  searches: Map<RadioId, Search> = Map(),  // by target
  // The packets that it has been given since it last crashed, if it may resend any.
  outgoing: Map<PacketId, Outgoing> = Map(),
  // The links that have failed its packets since it last began a search, or forgot.
  unannounced: List<Link> = [],
  // This alone outlasts a crash, as if in flash memory. If it started again from 0, relays would
  // take the radio's new requests for ones that they've seen.
  discoveries_started: Size = 0,
}
  claim every _, search in @searches { search.request.discovery.sender == @id }
  claim every known in @cache.memories { known.route.first() == @id }
  claim every _, packet in @outgoing { packet.resends <= @max_resends }
  // With a lifetime, it times every link that it remembers.
  claim @expiry.lifetime is none or every way: List<RadioId> {
    if @cache.knows(way) { @expiry.times(way) }
  }

// `widest_radius` is the most hops that a route in this network could have.
pub fn Radio.new(
  id: RadioId,
  widest_radius: Size,
  lifetime: Lifetime? = none,
  max_resends: Size = 0,
) -> Radio {
  claim result.searches_only_for_strangers()

  Radio { id, widest_radius, max_resends, expiry: Expiry(lifetime) }
}

// Everything that changes a radio, or that it transmits, goes through here. So these claims hold
// whatever it hears, and in whatever order. Their definitions call the radio `before` as it gets
// the event, and `after` once it has answered with `out`.
pub fn Radio.handle(edit self, event: Event) -> Output {
  // Discovery (radio/discovery.stet)
  claim @id == old @id and @discoveries_started >= old @discoveries_started
  claim numbers_each_discovery_anew(old self, event, self, result)
  claim warns_of_its_own_breaks(old self, event, self, result)
  claim any_route_ends_a_search(old self, self)

  // Requests and replies (radio/requests.stet)
  claim result.requests.size <= 1
  claim forwards_only_unseen_requests(old self, event, self, result)
  claim remembers_requests_until_it_crashes(old self, event, self)
  claim sees_only_requests_that_it_hears(old self, event, self)
  claim forwards_or_answers_a_new_request(old self, event, self, result)
  claim forwards_with_just_its_name_added(event, self, result)
  claim replies_name_their_flood(event, result)
  claim replies_with_a_way_that_it_knows(event, self, result)

  // Learning (radio/learning.stet)
  claim remembers_what_it_hears(old self, event, self)
  claim keeps_the_ages_of_routes(old self, event, self)

  // Breaks and distrust (radio/distrust.stet)
  claim avoids_broken_links(old self, event, self)
  claim distrusts_only_broken_links(old self, event, self)
  claim relents_only_when_taught(old self, event, self)

  // Sending and relaying (radio/packets.stet)
  claim result.launches_by_best_routes(@cache)
  claim never_loses_its_own_packet(old self, event, self, result)
  claim passes_on_what_reaches_it(event, self, result)
  claim notes_just_the_real_deliveries(event, self, result)

  // Salvage (radio/salvage.stet)
  claim salvages_by_a_remembered_way(event, self, result)
  claim salvages_whenever_it_can(old self, event, result)
  claim notes_a_packet_that_it_drops(event, result)
  claim tells_the_sender_of_a_break(event, result)
  claim never_sends_on_a_dropped_packet(event, result)
  claim never_repeats_a_failed_hop(event, self, result)

  // Resending (radio/resending.stet)
  claim @max_resends == old @max_resends
  claim counts_resends(old self, event, self)
  claim sends_again_only_when_due(old self, event, self, result)
  claim hearing_starts_a_discovery_only_to_resend(old self, event, result)

  // Lifetime (radio/lifetime.stet)
  claim @expiry.lifetime == old @expiry.lifetime
  claim times_links_from_their_renewal(old self, event, self)
  claim keeps_the_time(old self, event, self)
  claim remembers_no_expired_link(event, self)
  claim timing_links_is_silent(event, result)

  // Forgetting and crashes (radio/forgetting.stet)
  claim forgetting_wipes_memory(event, self)
  claim forgetting_changes_nothing_else(old self, event, self, result)
  claim crash_wipes_memory_and_searches(event, self, result)

  var out = Output {}
  match event {
    :send(packet, target) => {
      if @max_resends > 0 { @outgoing[packet] = Outgoing { target } }
      @send(packet, target, edit out)
    }
    :heard(message) => {
      match message {
        :request(request) => @hear_request(request, edit out)
        :envelope(envelope) => @hear_envelope(envelope, edit out)
      }

      @finish_searches(edit out)
      if message is :envelope(envelope) { @resend(envelope, edit out) }
    }
    :hop_failed(envelope) => @recover(envelope, edit out)
    :hop_worked(link) => @expiry.renew(link)
    :woke(timer) => @wake(timer, edit out)
    :clock(now) => @expire(now)
    :forget => @forget()
    :crashed => @crash(edit out)
  }

  out
}

fn Output.note_all(edit self, packets: [PacketId], step: Step) {
  claim every note: Note {
    @notes.has(note)
      == ((old @notes).has(note)
        or (note is :packet(packet, noted) and noted == step and packets.has(packet)))
  }

  for packet in packets { @notes.push(:packet(packet, step)) }
}

fn Output.post(edit self, route: Route, body: Body) {
  @envelopes.push(Envelope { route, hop: 0, body })
}
