// What a radio remembers of the routes that it hears, and how old it takes them to be.
part of radio

// Learns the routes that a message teaches, and then cuts every route at the breaks that it
// reports.
fn Radio.learn(edit self, take routes: List<Route>, breaks: [Link]) {
  proved require every route in routes { route.first() == @id }

  claim every way: List<RadioId> {
    @cache.knows(way)
      == (((old @cache).knows(way) or (way.size > 1 and begins_any(way, old routes)))
        and not any link in breaks { crosses(way, link) })
  }

  claim every known in @cache.memories {
    (old @cache).is_source_of(known) or begins_any(known.route.radios, old routes)
  }

  claim every link in breaks { @cache.distrusts(link) }
  claim every link: Link {
    if @cache.distrusts(link) {
      (old @cache).distrusts(link) or any cut in breaks { cut.joins(link.from, link.to) }
    }
  }

  claim every link: Link {
    if (old @cache).distrusts(link) and not @cache.distrusts(link) {
      any way: List<RadioId> { begins_any(way, old routes) and crosses(way, link) }
    }
  }

  claim @expiry.lifetime == old @expiry.lifetime and @expiry.now == old @expiry.now
  claim if @expiry.lifetime is some(lifetime) {
    every link: Link {
      is_renewed = any way: List<RadioId> {
        begins_any(way, old routes) and @cache.knows(way) and crosses(way, link)
      }

      @expiry.deadline(link.key())
        == if is_renewed { @expiry.now + lifetime } else { (old @expiry).deadline(link.key()) }
    }
  }

  @cache.take_in(routes, breaks)
  if @expiry.lifetime is none { return }

  // A message may report a break on the very route that it teaches, and renews nothing beyond that.
  broken = keys_of(breaks)
  prove every way: List<RadioId> {
    crosses_any(way, broken) == any link in breaks { crosses(way, link) }
  }

  @expiry.renew_all(stop_before(routes, broken))
}

// ---- What `Radio.handle` claims ----

// It remembers what it knew and what it has just heard, but for ways across a reported break, a
// link that it still distrusts, or an expired link. It forgets nothing else, and makes nothing
// up.
spec fn remembers_what_it_hears(before: Radio, event: Event, after: Radio) -> Bool {
  if not wipes_memory(event) {
    every way: List<RadioId> {
      after.cache.knows(way)
        == ((before.cache.knows(way) or teaches(event, way, after.id))
          and not is_reported_broken(way, event)
          and not before.doubts(way, event)
          and not (event is :clock(now) and before.expiry.cuts(way, now)))
    }
  }
}

// Neither a break nor expiry changes a route's age. Only a message that teaches the route can.
spec fn keeps_the_ages_of_routes(before: Radio, event: Event, after: Radio) -> Bool {
  every known in after.cache.memories {
    before.cache.is_source_of(known) or teaches(event, known.route.radios, after.id)
  }
}

// ---- The terms of those claims ----

// Every message teaches a route: a request's path, what a reply found, or else its own.
spec fn teaches(event: Event, way: [RadioId], listener: RadioId) -> Bool {
  way.size > 1 and match event {
    :heard(:request(request)) => request.path.teaches(way, request.path.last(), listener)
    :heard(:envelope(envelope)) => match envelope.body {
      :reply(_, found) => found.teaches(way, envelope.speaker(), listener)
      :packet(_) | :error(_, _, _) => envelope.route.teaches(way, envelope.speaker(), listener)
    }
    :send(_, _) | :hop_failed(_) | :hop_worked(_) | :woke(_) | :clock(_) | :forget | :crashed =>
      false
  }
}
