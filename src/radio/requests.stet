// What a radio does with another's request: it answers as the target, answers from memory, or
// forwards it. The sender's side is in discovery.stet.
part of radio

fn Radio.hear_request(edit self, request: Request, edit out: Output) {
  claim every way: List<RadioId> {
    @cache.knows(way)
      == (((old @cache).knows(way)
          or (way.size > 1 and request.path.teaches(way, request.path.last(), @id)))
        and not any link in request.broken { crosses(way, link) })
  }

  claim every way: List<RadioId> {
    if @cache.knows(way) { not (old self).doubts(way, :heard(:request(request))) }
  }

  proof request.path.teaches_own_links(request.path.last(), @id)

  // A request has crossed every link of its path, so none is in doubt.
  @learn(request.path.fragments(request.path.last(), listener: @id), request.broken)
  path = request.path.extended(@id) else return

  // The target answers every copy, so that the sender and the relays have spare routes.
  if request.target == @id {
    out.post(path.reversed(), :reply(request.id, path))
    return
  }

  if @seen.has(request.id) { return }
  @seen.add(request.id)
  if @cache.complete(path, request.target) is some(found) {
    out.post(path.reversed(), :reply(request.id, found))
  } else if path.hops() < request.radius {
    out.requests.push(Request { ..request, path })
  }
}

// ---- What `Radio.handle` claims ----

// With the next claim, this is the brief's rule that a relay forwards a request at most once while
// it's running. It forwards one only if it hasn't seen it, and has then seen it. Any other request
// that it transmits is its own.
spec fn forwards_only_unseen_requests(
  before: Radio,
  event: Event,
  after: Radio,
  out: Output,
) -> Bool {
  every request in out.requests {
    if event is :heard(:request(heard)) {
      request.id == heard.id and not before.seen.has(heard.id) and after.seen.has(heard.id)
    } else {
      request.id.discovery.sender == after.id
    }
  }
}

// Only a crash takes a request off the ones that it has seen.
spec fn remembers_requests_until_it_crashes(before: Radio, event: Event, after: Radio) -> Bool {
  if event is not :crashed {
    every id in before.seen { after.seen.has(id) }
  }
}

// A request only counts as seen once it has been heard.
spec fn sees_only_requests_that_it_hears(before: Radio, event: Event, after: Radio) -> Bool {
  every id in after.seen {
    before.seen.has(id) or (event is :heard(:request(heard)) and heard.id == id)
  }
}

// It doesn't ignore a new request that may go farther: it forwards it, or replies.
spec fn forwards_or_answers_a_new_request(
  before: Radio,
  event: Event,
  after: Radio,
  out: Output,
) -> Bool {
  if event is :heard(:request(heard))
      and not before.seen.has(heard.id)
      and not heard.path.radios.has(after.id)
      and heard.path.radios.size < heard.radius {
    out.requests.size == 1 or out.envelopes.any(envelope => envelope.body is :reply(_, _))
  }
}

// It adds its name and changes nothing else, and never takes a request past its radius.
spec fn forwards_with_just_its_name_added(event: Event, after: Radio, out: Output) -> Bool {
  if event is :heard(:request(heard)) and out.requests is [request] {
    request.path.radios == heard.path.radios + [after.id]
      and request.path.radios.size <= heard.radius
      and request == Request { ..heard, path: request.path }
  }
}

// A reply names the flood that it answers, whether the radio makes it or passes it on.
spec fn replies_name_their_flood(event: Event, out: Output) -> Bool {
  every envelope in out.envelopes {
    if envelope.body is :reply(flood, _) { belongs_to(event, flood) }
  }
}

// A reply from memory offers the request's path, and then a way that it remembers.
spec fn replies_with_a_way_that_it_knows(event: Event, after: Radio, out: Output) -> Bool {
  if event is :heard(:request(heard)) and heard.target != after.id {
    every envelope in out.envelopes {
      if envelope.body is :reply(_, found) {
        heard.path.radios.is_prefix_of(found.radios)
          and after.cache.knows(found.radios[heard.path.radios.size..])
      }
    }
  }
}

// ---- The terms of those claims ----

// Whether the radio hears that flood's request, or a reply to it.
spec fn belongs_to(event: Event, flood: RequestId) -> Bool {
  match event {
    :heard(:request(request)) => request.id == flood
    :heard(:envelope(envelope)) => envelope.body is :reply(answered, _) and answered == flood
    :send(_, _) | :hop_failed(_) | :hop_worked(_) | :woke(_) | :clock(_) | :forget | :crashed =>
      false
  }
}
