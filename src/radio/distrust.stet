// What a radio believes once it knows that a link broke. Its cache records the link as distrusted
// when it cuts its routes there, and until it learns a route across it. This part decides which
// routes it may learn.
part of radio

// The routes that an envelope teaches it, each as far as the first link that it doubts.
fn Radio.believed_routes(self, envelope: Envelope) -> List<Route> {
  spec event = Event.heard(:envelope(envelope))
  claim every route in result { route.first() == @id }
  claim every way: List<RadioId> {
    (way.size > 1 and begins_any(way, result))
      == (teaches(event, way, @id) and not @doubts(way, event))
  }

  proof envelope.lesson().teaches_own_links(envelope.speaker(), @id)
  doubts = @doubts_about(envelope)
  prove every way: List<RadioId> {
    if teaches(event, way, @id) { crosses_any(way, doubts) == @doubts(way, event) }
  }

  stop_before(envelope.lesson().fragments(envelope.speaker(), listener: @id), doubts)
}

// The links of the envelope's lesson that it goes on distrusting. A route may be older than the
// news of a break, so it's no evidence for hops that the envelope hasn't made. But links come back,
// so a radio believes the answer to its own discovery.
fn Radio.doubts_about(self, envelope: Envelope) -> Set<LinkKey> {
  claim every link: Link {
    result.has(link.key())
      == (@cache.distrusts(link)
        and crosses(envelope.lesson().radios, link)
        and not has_crossed(:envelope(envelope), link, @id)
        and not offers(:envelope(envelope), link, @id))
  }

  var doubts = Set<LinkKey>()
  if envelope.body is :reply(_, _) and envelope.arrives_at(@id) { return doubts }

  // A packet or an error teaches its own route, so the hops behind it needn't be looked up.
  lesson = envelope.lesson()
  first_hop = if envelope.body is :reply(_, _) { 0 } else { envelope.hop }
  for hop in first_hop..lesson.hops() {
    link = lesson.link(hop)
    if @cache.distrusts(link) and not came_over(envelope, link, @id) { doubts.add(link.key()) }
  }

  doubts
}

// Whether the link is behind the envelope, or is the one over which the listener hears it.
fn came_over(envelope: Envelope, link: Link, listener: RadioId) -> Bool {
  claim result
    == (crosses(envelope.route.radios[..envelope.hop + 1], link)
      or link.joins(envelope.speaker(), listener))

  radios = envelope.route.radios
  link.joins(envelope.speaker(), listener)
    or any hop in 0..envelope.hop { link.joins(radios[hop], radios[hop + 1]) }
}

// ---- What `Radio.handle` claims ----

// The brief's rule about breaks: once it has learned of a broken link, none of its routes crosses
// it. Until it crashes or forgets, it goes on distrusting that link and remembers no way across it,
// unless a message has crossed the link or a reply to its own discovery offers it.
spec fn avoids_broken_links(before: Radio, event: Event, after: Radio) -> Bool {
  every link: Link {
    is_still_broken = before.cache.distrusts(link) and not vouches_for(event, link, after.id)
    if reports_break(event, link) or (is_still_broken and not wipes_memory(event)) {
      after.cache.distrusts(link) and after.cache.avoids(link)
    }
  }
}

// It only distrusts a link that it has learned is broken, since it last crashed or forgot.
spec fn distrusts_only_broken_links(before: Radio, event: Event, after: Radio) -> Bool {
  every link: Link {
    if after.cache.distrusts(link) {
      not wipes_memory(event)
        and (before.cache.distrusts(link) or is_reported_broken([link.from, link.to], event))
    }
  }
}

// It only relents when it hears of a way across the link.
spec fn relents_only_when_taught(before: Radio, event: Event, after: Radio) -> Bool {
  every link: Link {
    if before.cache.distrusts(link)
        and not after.cache.distrusts(link)
        and not wipes_memory(event) {
      any way: List<RadioId> { teaches(event, way, after.id) and crosses(way, link) }
    }
  }
}

// ---- The terms of those claims ----

// The three ways to learn of a broken link.
pub spec fn reports_break(event: Event, link: Link) -> Bool {
  match event {
    :hop_failed(envelope) => link.from == envelope.speaker() and link.to == envelope.addressee()
    :heard(:envelope(envelope)) => envelope.body is :error(broken, _, _) and broken == link
    :heard(:request(request)) => request.broken.has(link)
    :send(_, _) | :hop_worked(_) | :woke(_) | :clock(_) | :forget | :crashed => false
  }
}

spec fn is_reported_broken(way: [RadioId], event: Event) -> Bool {
  match event {
    :hop_failed(envelope) => crosses(way, envelope.link())
    :heard(:envelope(envelope)) => envelope.body is :error(broken, _, _) and crosses(way, broken)
    :heard(:request(request)) => any link in request.broken { crosses(way, link) }
    :send(_, _) | :hop_worked(_) | :woke(_) | :clock(_) | :forget | :crashed => false
  }
}

// The two things that can end distrust of a link.
spec fn vouches_for(event: Event, link: Link, listener: RadioId) -> Bool {
  event is :heard(message)
    and (has_crossed(message, link, listener) or offers(message, link, listener))
}

// Whether that very message has crossed the link, on its way to its speaker or from there to the
// listener.
spec fn has_crossed(message: Message, link: Link, listener: RadioId) -> Bool {
  match message {
    :request(request) =>
      crosses(request.path.radios, link) or link.joins(request.path.last(), listener)
    :envelope(envelope) => crosses(envelope.route.radios[..envelope.hop + 1], link)
      or link.joins(envelope.speaker(), listener)
  }
}

// Whether a reply arrives, on its last hop, at the radio that asked, and its route has the link.
spec fn offers(message: Message, link: Link, asker: RadioId) -> Bool {
  message is :envelope(envelope)
    and envelope.body is :reply(_, found)
    and envelope.addressee() == asker
    and envelope.route.last() == asker
    and crosses(found.radios, link)
}

// Whether the way crosses a distrusted link that the event doesn't vouch for.
spec fn Radio.doubts(self, way: [RadioId], event: Event) -> Bool {
  (any link: Link {
    @cache.distrusts(link) and not vouches_for(event, link, @id) and crosses(way, link)
  })
}
