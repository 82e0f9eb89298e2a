// A plain model of what every radio remembers, which only reads the scenario and the trace. In
// random runs, it's compared with what `show` finds, and with each route that a radio chooses.
import ./helpers { Ages }
import ./history { History, Snapshot, Transmission }
import ./messages { Envelope, PacketId }
import ./network
import ./notes { Step }
import ./random_scenarios { random_scenario, with_forgets, with_lifetime, with_resends }
import ./route { Link, RadioId }
import ./scenario { Cue, Scenario }

// The radios from the one that remembers it to some other. Every beginning is spelled out.
type Way = List<RadioId>

// `broken` has each link in both directions, until the radio knows a way across it again.
data Mind {
  ways: Set<Way> = Set(),
  ages: Ages = Ages {},
  broken: Set<(RadioId, RadioId)> = Set(),
  renewed: Map<(RadioId, RadioId), Duration> = Map(),  // in both directions too
  waiting: List<PacketId> = [],
}

fn Mind.renew(edit self, a: RadioId, b: RadioId, now: Duration) {
  @renewed[(a, b)] = now
  @renewed[(b, a)] = now
}

fn Mind.expire(edit self, now: Duration, lifetime: Duration?) {
  limit = lifetime else return
  @ways.retain(way => every i in 1..way.size { now - @renewed[(way[i - 1], way[i])] < limit })
  for instant in Set.of(@renewed.values()).keys().sorted() {
    if now - instant >= limit { @ages.cut((a, b) => @renewed[(a, b)] == instant) }
  }

  @renewed.retain((_, instant) => now - instant < limit)
}

// Follows a route from the speaker to each of its ends. If that leads to the listener itself, the
// way starts again from there. A way stops at a link that's still broken. Returns the ways that
// it's taught.
fn Mind.overhear(edit self, listener: RadioId, sent: Transmission, route: [RadioId]) -> List<Way> {
  var taught = List<Way>()
  for step in [-1, 1] {
    var way: Way = [listener]
    var position: Int = route.find(sent.speaker) else panic("a speaker is on its route")
    while route.get(position) is some(next) {
      if next == listener { way.clear() }
      way.push(next)
      if way.size > 1 {
        previous = way[way.size - 2]
        if @broken.has((previous, next)) and is_evidence(sent, listener, previous, next) {
          @broken.swap_remove((previous, next))
          @broken.swap_remove((next, previous))
        }

        if every i in 1..way.size { not @broken.has((way[i - 1], way[i])) } {
          @ways.add(way)
          @ages.learn(way)
          taught.push(way)
        }
      }

      position += step
    }
  }

  taught
}

fn Mind.cut(edit self, links: [Link]) {
  if links.is_empty() { return }
  for link in links {
    ends = [link.from, link.to]
    @ways.retain(way => not (any i in 1..way.size { ends.has(way[i - 1]) and ends.has(way[i]) }))
    @broken.extend([(link.from, link.to), (link.to, link.from)])
  }

  @ages.cut((a, b) => @broken.has((a, b)))
}

// Whether the message has come to the listener over the link between a and b, or is the answer that
// it asked for.
fn is_evidence(sent: Transmission, listener: RadioId, a: RadioId, b: RadioId) -> Bool {
  var journey = List<RadioId>()
  match sent.message {
    :request(request) => journey.extend(request.path.radios)
    :envelope(Envelope { route, hop, body }) => {
      is_for_listener = route.radios[hop + 1] == listener
      if body is :reply(id, _) and id.discovery.sender == listener and is_for_listener {
        return true
      }

      journey.extend(route.radios[..hop + 1])
    }
  }

  journey.push(listener)
  (any i in 1..journey.size { [journey[i - 1], journey[i]].sorted() == [a, b].sorted() })
}

// The newest shortest route to the target, for a packet that has passed these radios before this
// one.
fn Mind.best_route(self, passed: [RadioId], target: RadioId) -> Way? {
  usable =
    @ways.keys().filter(way => way.last() == target and not way.any(radio => passed.has(radio)))
  shortest = usable.map(way => way.size).min()
  @ages.newest(usable.filter(way => way.size == shortest)).map(way => passed + way)
}

// The links that a transmission tells its listeners are broken.
fn warnings(sent: Transmission) -> List<Link> {
  match sent.message {
    :request(request) => request.broken
    :envelope(Envelope { body: :error(link, _, _), .. }) => [link]
    :envelope(_) => []
  }
}

fn failed_hop(sent: Transmission) -> Envelope? {
  :envelope(envelope) = sent.message else return none
  if sent.listeners.has(envelope.route.radios[envelope.hop + 1]) { none } else { envelope }
}

data Model {
  record: read History,
  lifetime: Duration?,
  minds: List<Mind>,
  packets: Size = 0,    // how many the user has given,
  snapshots: Size = 0,  // and asked for
  choices: Size = 0,    // how many times a radio should have chosen a route
}

fn Model.steps_at(self, packet: PacketId, now: Duration) -> List<Step> {
  @record.journeys[packet].entries.filter(entry => entry.time == now).map(entry => entry.step)
}

// A packet waits just as long as its sender knows no route, and then leaves by the best one.
fn Model.release(edit self, radio: RadioId, now: Duration) {
  for packet in @minds[radio].waiting.take() {
    journey = @record.journeys[packet]
    if journey.entries.any(entry => entry.step is :no_route_found and entry.time <= now) {
      continue
    }

    if @minds[radio].best_route([], journey.to) is some(best) {
      expect @steps_at(packet, now).any(step => step is :sent(route) and route.radios == best)
      @choices += 1
    } else {
      @minds[radio].waiting.push(packet)
    }
  }
}

fn Model.perform(edit self, cue: Cue) {
  match cue.action {
    :send(from, _) => {
      if @record.journeys[@packets].entries[0].step is not :sender_is_down {
        @minds[from].expire(cue.time, @lifetime)
        @minds[from].waiting.push(@packets)
        @release(from, cue.time)
      }

      @packets += 1
    }
    :crash(radio) | :restart(radio) => @minds[radio] = Mind {}
    :forget(radio) => @minds[radio] = Mind { waiting: @minds[radio].waiting }
    :show(radio) => {
      @minds[radio].expire(cue.time, @lifetime)
      expect ways_in(@record.snapshots[@snapshots]) == @minds[radio].ways
      expect @record.snapshots[@snapshots].routes.map(route => route.radios)
        == @minds[radio].ages.routes
      @snapshots += 1
    }
    :move(_, _, _) => {}
  }
}

fn ways_in(snapshot: Snapshot) -> Set<Way> {
  var ways = Set<Way>()
  for route in snapshot.routes {
    for size in 2..=route.radios.size { ways.add(copy route.radios[..size]) }
  }

  ways
}

// Whether a resend is due is checked in src/whole_runs.tests.
fn Model.resent_on(self, sent: Transmission, listener: RadioId) -> PacketId? {
  :envelope(Envelope { body: :error(_, packet, :dropped), .. }) = sent.message else return none
  is_resent = @steps_at(packet, sent.time).any(step => step is :resent(_, _))
  if is_resent and listener == @record.journeys[packet].from { packet } else { none }
}

fn Model.carry(edit self, sent: Transmission) {
  route = match sent.message {
    :request(request) => request.path
    :envelope(Envelope { body: :reply(_, found), .. }) => found
    :envelope(envelope) => envelope.route
  }

  for listener in sent.listeners {
    edit mind = @minds[listener]
    mind.expire(sent.time, @lifetime)
    taught = mind.overhear(listener, sent, route.radios)
    mind.cut(warnings(sent))
    for way in taught {
      if mind.ways.has(way) { mind.renew(way[way.size - 2], way[way.size - 1], sent.time) }
    }

    if @resent_on(sent, listener) is some(packet) { @minds[listener].waiting.push(packet) }
    @release(listener, sent.time)
  }

  @minds[sent.speaker].expire(sent.time, @lifetime)
  if failed_hop(sent) is some(envelope) {
    @recover(envelope, sent.time)
  } else if sent.message is :envelope(envelope) {
    @minds[sent.speaker].renew(sent.speaker, envelope.route.radios[envelope.hop + 1], sent.time)
  }
}

// A relay salvages a packet exactly if it remembers a usable substitute.
fn Model.recover(edit self, envelope: Envelope, now: Duration) {
  radios = envelope.route.radios
  speaker = radios[envelope.hop]
  @minds[speaker].cut([Link { from: speaker, to: radios[envelope.hop + 1] }])
  :packet(packet) = envelope.body else return
  if envelope.hop == 0 {
    @minds[speaker].waiting.push(packet)
    @release(speaker, now)
    return
  }

  steps = @steps_at(packet, now)
  if @minds[speaker].best_route(radios[..envelope.hop], @record.journeys[packet].to) is some(best) {
    expect steps.any(step => step is :salvaged(route) and route.radios == best)
    @choices += 1
  } else {
    expect steps.has(:no_substitute)
  }
}

// Shows each radio just after it learns of a break, crashes or forgets, and all of them at the end.
// With a lifetime, it also shows some just before and just as a transmission's renewals run out.
fn with_shows(plan: Scenario, trace: [Transmission]) -> Scenario {
  var moments = Set<(Duration, RadioId)>()
  for sent in trace {
    if failed_hop(sent) is not none { moments.add((sent.time, sent.speaker)) }
    if warnings(sent).is_empty() { continue }
    for listener in sent.listeners { moments.add((sent.time, listener)) }
  }

  if plan.lifetime is some(lifetime) {
    for index in 0..trace.size by 7 {
      sent = trace[index]
      for radio in [sent.speaker] + sent.listeners.first_items(1) {
        for early in [1ms, 2ms] { moments.add((sent.time + lifetime - early, radio)) }
      }
    }
  }

  for cue in plan.cues {
    if cue.action is :crash(radio) | :restart(radio) | :forget(radio) {
      moments.add((cue.time, radio))
    }
  }

  for radio in 0..plan.stations.size { moments.add((24h, radio)) }
  shows = moments.map(((time, radio)) => Cue { time: time + 1ms, action: :show(radio) })
  Scenario { ..plan, cues: (plan.cues + shows).sorted_by(cue => cue.time) }
}

fn check_memories(unwatched: Scenario) {
  trace = network.run(unwatched, keeps_trace: true).trace
  plan = with_shows(unwatched, trace)
  record = network.run(plan, keeps_trace: true)
  expect record.trace == trace

  var model = Model {
    record,
    lifetime: plan.lifetime,
    minds: List.filled(plan.stations.size, Mind {}),
  }

  var carried = 0
  for cue in plan.cues {
    while trace.get(carried) is some(sent) and sent.time < cue.time {
      model.carry(sent)
      carried += 1
    }

    model.perform(cue)
  }

  expect carried == trace.size
  entries = record.journeys.flat_map(journey => journey.entries)
  expect model.choices == entries.count(entry => entry.step is :sent(_) | :salvaged(_))
}

test "radios remember what they've heard but for the breaks, and use the best of it" (seed: u32) {
  check_memories(random_scenario(seed))
}

test "with a lifetime, they remember each link just that long after its last renewal" (seed: u32) {
  check_memories(with_lifetime(random_scenario(seed), seed))
}

test "a resent packet leaves as a new one would" (seed: u32) {
  check_memories(with_resends(random_scenario(seed), seed))
}

test "a radio that forgets shows and uses only what it has learned since" (seed: u32) {
  check_memories(with_forgets(random_scenario(seed), seed))
}
