// A sender's side of a discovery: how it begins, what it warns of, and how it ends. Its timing is
// in src/search.stet.
part of radio

fn Radio.start_search(edit self, target: RadioId, packets: [PacketId], edit out: Output) {
  discovery = DiscoveryId { sender: @id, number: @discoveries_started }
  @discoveries_started += 1
  out.notes.push(:discovery(discovery, :started(target)))
  out.note_all(packets, :waits(discovery))

  search = Search(discovery, @widest_radius, packets, broken: @unannounced.take())
  out.ask(@id, target, search)
  @searches[target] = search
}

fn Radio.wake(edit self, timer: Timer, edit out: Output) {
  claim every packet: PacketId {
    every target: RadioId {
      if (old self).holds(packet, target) {
        @holds(packet, target) or out.notes.has(:packet(packet, :no_route_found))
      }
    }
  }

  claim every packet: PacketId {
    every target: RadioId {
      if @holds(packet, target) { (old self).holds(packet, target) }
    }
  }

  claim every request in out.requests {
    (old out).requests.has(request) or request.id.discovery.sender == @id
  }

  // Timers aren't canceled, so this one's search may be over.
  edit search = @searches.get(timer.target) else return
  if search.request != timer.request { return }
  if search.advance() {
    out.ask(@id, timer.target, search)
    return
  }

  out.notes.push(:discovery(search.request.discovery, :gave_up))
  out.note_all(search.asked_for, :no_route_found)

  // The network may have changed since the last request, so packets that came later get their own.
  latecomers = copy search.latecomers
  @searches.swap_remove(timer.target)
  if not latecomers.is_empty() { @start_search(timer.target, latecomers, edit out) }
}

// Any route ends a search, whether it came in a reply or was overheard.
fn Radio.finish_searches(edit self, edit out: Output) {
  claim @searches_only_for_strangers()
  claim out.adds_only_packets_to(old out)
  claim if (old out).launches_by_best_routes(@cache) { out.launches_by_best_routes(@cache) }
  claim every packet: PacketId {
    every target: RadioId {
      (@holds(packet, target) or out.launches(packet, target))
        == ((old self).holds(packet, target) or (old out).launches(packet, target))
    }
  }

  claim every packet: PacketId {
    out.notes.has(:packet(packet, :delivered)) == (old out).notes.has(:packet(packet, :delivered))
  }

  targets = @searches.keys()
  for done, target in targets {
    invariant every way: List<RadioId> {
      if @cache.knows(way) and @searches.has(way[way.size - 1]) {
        any later in done..targets.size { targets[later] == way[way.size - 1] }
      }
    }

    invariant every packet: PacketId {
      every to: RadioId {
        (@holds(packet, to) or out.launches(packet, to))
          == ((old self).holds(packet, to) or (old out).launches(packet, to))
      }
    }

    invariant if (old out).launches_by_best_routes(@cache) { out.launches_by_best_routes(@cache) }

    route = @route_to(target) else continue
    search = @searches.swap_remove(target) else panic("a search is only finished once")
    out.notes.push(:discovery(search.request.discovery, :found(route)))
    out.launch_all(search.packets(), route)
  }
}

fn Output.ask(edit self, sender: RadioId, target: RadioId, search: Search) {
  id = search.request
  @requests.push(Request {
    id,
    target,
    radius: search.radius,
    path: Route.at(sender),
    broken: search.broken,
  })

  @timers.push(Timer { target, request: id, wait: search.wait() })
}

// ---- What `Radio.handle` claims ----

// Each discovery takes a new number, even after a crash, so it isn't taken for an old one.
spec fn numbers_each_discovery_anew(
  before: Radio,
  event: Event,
  after: Radio,
  out: Output,
) -> Bool {
  if opening_request(event, out) is some(request) {
    before.discoveries_started <= request.id.discovery.number < after.discoveries_started
  }
}

// Its next discovery warns of just the links that have failed its packets since the last one.
spec fn warns_of_its_own_breaks(before: Radio, event: Event, after: Radio, out: Output) -> Bool {
  if not wipes_memory(event) {
    every link: Link {
      is_due = before.unannounced.has(link) or fails_own_packet(event, link, after.id)
      if opening_request(event, out) is some(request) {
        request.broken.has(link) == is_due and not after.unannounced.has(link)
      } else {
        after.unannounced.has(link) == is_due
      }
    }
  }
}

// Any route ends a search, however it was learned.
spec fn any_route_ends_a_search(before: Radio, after: Radio) -> Bool {
  if before.searches_only_for_strangers() { after.searches_only_for_strangers() }
}

// ---- The terms of those claims ----

// The first request of a discovery that the event has made the radio begin.
spec fn opening_request(event: Event, out: Output) -> Request? {
  if event is not :heard(:request(_)) and out.requests is [request] and request.id.attempt == 0 {
    request
  } else {
    none
  }
}

// The two ways for a sender to learn that a link has failed one of its own packets.
spec fn fails_own_packet(event: Event, link: Link, sender: RadioId) -> Bool {
  reports_break(event, link) and match event {
    :hop_failed(envelope) => envelope.hop == 0 and envelope.body is :packet(_)
    :heard(:envelope(envelope)) =>
      envelope.addressee() == sender and envelope.route.last() == sender
    else => false
  }
}

// Whether it remembers no way to any radio that it's searching for.
spec fn Radio.searches_only_for_strangers(self) -> Bool {
  every way: List<RadioId> {
    if @cache.knows(way) { not @searches.has(way[way.size - 1]) }
  }
}
