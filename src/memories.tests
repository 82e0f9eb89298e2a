// A plain model of what every radio remembers, which only reads the scenario and the trace. In
// random runs, it's compared with what `show` finds, and with each route that a radio chooses.
import ./history { History, Snapshot, Transmission }
import ./messages { Envelope, PacketId }
import ./network
import ./radio { Step }
import ./route { Link, RadioId }
import ./scenario { Cue, Scenario }
import ./whole_runs { random_scenario }

// The radios from the one that remembers it to some other. Every beginning is spelled out.
type Way = List<RadioId>

// `broken` has each link in both directions, until the radio knows a way across it again.
data Mind {
  ways: Set<Way> = Set(),
  broken: Set<(RadioId, RadioId)> = Set(),
  waiting: List<PacketId> = [],
}

// Follows a route from the speaker to each of its ends. If that leads to the listener itself, the
// way starts again from there.
fn Mind.overhear(edit self, listener: RadioId, speaker: RadioId, route: [RadioId]) {
  for step in [-1, 1] {
    var way: Way = [listener]
    var position: Int = route.find(speaker) else panic("a speaker is on its route")
    while route.get(position) is some(next) {
      if next == listener { way.clear() }
      way.push(next)
      if way.size > 1 {
        @ways.add(way)
        previous = way[way.size - 2]
        @broken.swap_remove((previous, next))
        @broken.swap_remove((next, previous))
      }

      position += step
    }
  }
}

fn Mind.cut(edit self, link: Link) {
  ends = [link.from, link.to]
  @ways.retain(way => not (any i in 1..way.size { ends.has(way[i - 1]) and ends.has(way[i]) }))
  @broken.extend([(link.from, link.to), (link.to, link.from)])
}

// The broken links that a packet names, beyond the last radio that this one knows it has reached.
fn Mind.doubts(self, listener: RadioId, sent: Transmission) -> List<Link> {
  :envelope(Envelope { route, hop, body: :packet(_) }) = sent.message else return []
  var doubts = List<Link>()
  for i in hop + 1..route.radios.size {
    (from, to) = (route.radios[i - 1], route.radios[i])
    is_just_heard = from == sent.speaker and to == listener
    if @broken.has((from, to)) and not is_just_heard { doubts.push(Link { from, to }) }
  }

  doubts
}

// The shortest routes to the target, for a packet that has passed these radios before this one.
fn Mind.best_routes(self, passed: [RadioId], target: RadioId) -> List<Way> {
  usable = @ways.filter(way => way.last() == target and not way.any(radio => passed.has(radio)))
  shortest = usable.map(way => way.size).min()
  usable.filter(way => way.size == shortest).map(way => passed + way)
}

// The links that a transmission tells its listeners are broken.
fn warnings(sent: Transmission) -> List<Link> {
  match sent.message {
    :request(request) => request.broken
    :envelope(Envelope { body: :error(link, _), .. }) => [link]
    :envelope(_) => []
  }
}

fn failed_hop(sent: Transmission) -> Envelope? {
  :envelope(envelope) = sent.message else return none
  if sent.listeners.has(envelope.route.radios[envelope.hop + 1]) { none } else { envelope }
}

data Model {
  record: read History,
  minds: List<Mind>,
  packets: Size = 0,    // how many the user has given,
  snapshots: Size = 0,  // and asked for
  choices: Size = 0,    // how many times a radio should have chosen a route
}

fn Model.steps_at(self, packet: PacketId, now: Duration) -> List<Step> {
  @record.journeys[packet].entries.filter(entry => entry.time == now).map(entry => entry.step)
}

// A packet waits just as long as its sender knows no route, and then leaves by a shortest one.
fn Model.release(edit self, radio: RadioId, now: Duration) {
  for packet in @minds[radio].waiting.take() {
    journey = @record.journeys[packet]
    if journey.entries.any(entry => entry.step is :no_route_found and entry.time <= now) {
      continue
    }

    best = @minds[radio].best_routes([], journey.to)
    if best.is_empty() {
      @minds[radio].waiting.push(packet)
    } else {
      expect @steps_at(packet, now).any(step => step is :sent(route) and best.has(route.radios))
      @choices += 1
    }
  }
}

fn Model.perform(edit self, cue: Cue) {
  match cue.action {
    :send(from, _) => {
      if @record.journeys[@packets].entries[0].step is not :sender_is_down {
        @minds[from].waiting.push(@packets)
        @release(from, cue.time)
      }

      @packets += 1
    }
    :crash(radio) | :restart(radio) => @minds[radio] = Mind {}
    :show(radio) => {
      expect ways_in(@record.snapshots[@snapshots]) == @minds[radio].ways
      @snapshots += 1
    }
    :move(_, _, _) => {}
  }
}

fn ways_in(snapshot: Snapshot) -> Set<Way> {
  var ways = Set<Way>()
  for route in snapshot.routes {
    for size in 2..=route.radios.size { ways.add(copy route.radios[..size]) }
  }

  ways
}

fn Model.carry(edit self, sent: Transmission) {
  route = match sent.message {
    :request(request) => request.path
    :envelope(Envelope { body: :reply(_, found), .. }) => found
    :envelope(envelope) => envelope.route
  }

  for listener in sent.listeners {
    doubts = @minds[listener].doubts(listener, sent)
    @minds[listener].overhear(listener, sent.speaker, route.radios)
    for link in warnings(sent) + doubts { @minds[listener].cut(link) }
    @release(listener, sent.time)
  }

  if failed_hop(sent) is some(envelope) { @recover(envelope, sent.time) }
}

// A relay salvages a packet exactly if it remembers a usable substitute.
fn Model.recover(edit self, envelope: Envelope, now: Duration) {
  radios = envelope.route.radios
  speaker = radios[envelope.hop]
  @minds[speaker].cut(Link { from: speaker, to: radios[envelope.hop + 1] })
  :packet(packet) = envelope.body else return
  if envelope.hop == 0 {
    @minds[speaker].waiting.push(packet)
    @release(speaker, now)
    return
  }

  best = @minds[speaker].best_routes(radios[..envelope.hop], @record.journeys[packet].to)
  steps = @steps_at(packet, now)
  if best.is_empty() {
    expect steps.has(:no_substitute)
  } else {
    expect steps.any(step => step is :salvaged(route) and best.has(route.radios))
    @choices += 1
  }
}

// Shows each radio just after it learns of a break or crashes, and all of them at the end.
fn with_shows(plan: Scenario, trace: [Transmission]) -> Scenario {
  var moments = Set<(Duration, RadioId)>()
  for sent in trace {
    if failed_hop(sent) is not none { moments.add((sent.time, sent.speaker)) }
    if warnings(sent).is_empty() { continue }
    for listener in sent.listeners { moments.add((sent.time, listener)) }
  }

  for cue in plan.cues {
    if cue.action is :crash(radio) | :restart(radio) { moments.add((cue.time, radio)) }
  }

  for radio in 0..plan.stations.size { moments.add((24h, radio)) }
  shows = moments.map(((time, radio)) => Cue { time: time + 1ms, action: :show(radio) })
  Scenario { ..plan, cues: (plan.cues + shows).sorted_by(cue => cue.time) }
}

test "radios remember what they've heard but for the breaks, and use the best of it" (seed: u32) {
  unwatched = random_scenario(seed)
  trace = network.run(unwatched, keeps_trace: true).trace
  plan = with_shows(unwatched, trace)
  record = network.run(plan, keeps_trace: true)
  expect record.trace == trace

  var model = Model { record, minds: List.filled(plan.stations.size, Mind {}) }
  var carried = 0
  for cue in plan.cues {
    while trace.get(carried) is some(sent) and sent.time < cue.time {
      model.carry(sent)
      carried += 1
    }

    model.perform(cue)
  }

  expect carried == trace.size
  entries = record.journeys.flat_map(journey => journey.entries)
  expect model.choices == entries.count(entry => entry.step is :sent(_) | :salvaged(_))
}
