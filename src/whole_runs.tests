// Checks the rules in NOTES.md from outside the radios, against the trace of what went over the air
// in random scenarios.
import ./helpers { route_of }
import ./history { Entry, History, Journey, Tally, Transmission }
import ./messages { Envelope, Fate, RequestId }
import ./network
import ./notes { Cause, Step }
import ./random_scenarios { random_scenario, with_forgets, with_lifetime, with_resends }
import ./route { Link, RadioId }
import ./scenario { Cue, Scenario }

// One coordinate's latest move, in milliseconds. This is worked out apart from src/field.stet.
data Walk { from: Int, to: Int, start: Int = 0, length: Int = 0 }

// The distance covered is rounded to the nearest meter, and a half to the even one.
fn Walk.at(self, time: Duration) -> Int {
  elapsed = time.ms() - @start
  if elapsed >= @length { return @to }
  scaled = (@to - @from) * elapsed
  (meters, left) = (scaled.floor_div(@length), scaled.floor_mod(@length))
  rounds_up = 2 * left > @length or (2 * left == @length and meters % 2 != 0)
  @from + meters + if rounds_up { 1 } else { 0 }
}

fn Walk.then(self, time: Duration, to: Int, length: Duration) -> Walk {
  Walk { from: @at(time), to, start: time.ms(), length: length.ms() }
}

data Whereabouts { x: Walk, y: Walk, is_running: Bool, crashes: Int }

fn whereabouts(plan: Scenario, time: Duration) -> List<Whereabouts> {
  var all = plan.stations.map(station => Whereabouts {
    x: Walk { from: station.position.x, to: station.position.x },
    y: Walk { from: station.position.y, to: station.position.y },
    is_running: true,
    crashes: 0,
  })

  for cue in plan.cues {
    if cue.time > time { break }
    match cue.action {
      :move(id, to, length) => {
        all[id].x = all[id].x.then(cue.time, to.x, length)
        all[id].y = all[id].y.then(cue.time, to.y, length)
      }
      :crash(id) | :restart(id) => {
        all[id].is_running = cue.action is :restart(_)
        all[id].crashes += 1
      }
      :send(_, _) | :forget(_) | :show(_) => {}
    }
  }

  all
}

fn check_air(plan: Scenario, record: History) {
  var forwarded = Set<(RadioId, Int, RequestId)>()
  for sent in record.trace {
    radios = whereabouts(plan, sent.time)
    speaker = radios[sent.speaker]
    expect speaker.is_running
    for id, other in radios {
      dx = other.x.at(sent.time) - speaker.x.at(sent.time)
      dy = other.y.at(sent.time) - speaker.y.at(sent.time)
      is_near = dx * dx + dy * dy <= 100 * 100
      expect sent.listeners.has(id) == (id != sent.speaker and other.is_running and is_near)
    }

    if sent.message is :request(request) {
      expect not forwarded.has((sent.speaker, speaker.crashes, request.id))
      forwarded.add((sent.speaker, speaker.crashes, request.id))
      expect request.path.last() == sent.speaker and request.path.hops() < request.radius
    }
  }
}

// Whether the packet's sender crashed after it was given the packet, and by this time. A `forget`
// mustn't count, since it leaves the packet its resends.
fn sender_has_crashed(plan: Scenario, packet: Int, sender: RadioId, time: Duration) -> Bool {
  var given = 0
  for cue in plan.cues {
    if cue.time > time { break }
    if cue.action is :send(_, _) { given += 1 }
    if given > packet and cue.action is :crash(id) | :restart(id) and id == sender { return true }
  }

  false
}

fn check_journey(plan: Scenario, packet: Int, journey: Journey, record: History) {
  allowed = plan.resends else 0
  var visited: List<RadioId> = [journey.from]  // on this try
  var receivers = List<RadioId>(), droppers = List<RadioId>(), resends = List<Entry>()
  for sent in record.trace {
    :envelope(envelope) = sent.message else continue
    if envelope.body is :error(_, about, :dropped)
        and about == packet
        and envelope.addressee() == journey.from
        and sent.listeners.has(journey.from)
        and resends.size < allowed
        and not sender_has_crashed(plan, packet, journey.from, sent.time) {
      step = Step.resent(resends.size + 1, allowed)
      resends.push(Entry { time: sent.time, radio: journey.from, step })
      droppers.push(envelope.route.first())
      expect visited == envelope.route.radios.reversed()
      visited.truncate(1)
    }

    if envelope.body != :packet(packet) { continue }
    expect sent.speaker == visited.last()
    expect envelope.route.radios.starts_with(visited) and envelope.route.last() == journey.to
    if sent.listeners.has(envelope.addressee()) {
      expect not visited.has(envelope.addressee())
      visited.push(envelope.addressee())
      receivers.push(envelope.addressee())
    }
  }

  arrivals = journey.entries.filter(entry => entry.step is :relayed | :delivered)
  expect arrivals.map(entry => entry.radio) == receivers
  expect receivers.count(radio => radio == journey.to) <= 1
  expect journey.entries.filter(entry => entry.step is :resent(_, _)) == resends

  endings = journey.entries.filter(
    entry => entry.step is :delivered | :no_route_found | :no_substitute | :lost_in_crash
      | :sender_is_down
  )

  // Each try ends once, and all but the last are dropped before the next begins.
  expect endings.map(entry => entry.radio) == droppers + visited.last_items(1)
  for index, resend in resends {
    expect endings[index].step is :no_substitute and endings[index].time < resend.time
  }

  expect (endings[resends.size].step is :delivered) == (visited.last() == journey.to)
}

// Every transmission belongs to a packet or a discovery, and a discovery is for a waiting packet.
fn check_costs(record: History) {
  attempts = record.discoveries.values().flat_map(discovery => discovery.attempts)
  expect attempts.sum(attempt => attempt.requests) == record.tallies.sum(tally => tally.requests)
  expect attempts.sum(attempt => attempt.replies) == record.tallies.sum(tally => tally.replies)

  entries = record.journeys.flat_map(journey => journey.entries)
  for id, discovery in record.discoveries {
    expect entries.any(entry => entry.step == :waits(id) and entry.time == discovery.start)
    expect discovery.progress is not :started(_)
    expect discovery.attempts.all(attempt => attempt.time <= discovery.end)
  }

  expect record.tallies.sum(tally => tally.packets)
    == entries.count(entry => entry.step is :sent(_) | :relayed | :salvaged(_))
}

// A hop is reported as broken exactly when its addressee didn't hear it, and for the true reason.
fn check_breaks(plan: Scenario, record: History) {
  var breaks = List.filled(record.journeys.size, List<Entry>())
  for sent in record.trace {
    :envelope(envelope) = sent.message else continue
    :packet(packet) = envelope.body else continue
    next = envelope.addressee()
    if sent.listeners.has(next) { continue }
    cause: Cause = if whereabouts(plan, sent.time)[next].is_running { :out_of_range } else { :down }
    step = Step.hop_broke(next, cause)
    breaks[packet].push(Entry { time: sent.time, radio: sent.speaker, step })
  }

  for packet, journey in record.journeys {
    expect journey.entries.filter(entry => entry.step is :hop_broke(_, _)) == breaks[packet]
  }
}

// What a relay owes: the next hop of an envelope that reaches it, or an error for a failed packet.
fn owed_after(sent: Transmission, record: History) -> Envelope? {
  :envelope(envelope) = sent.message else return none
  if sent.listeners.has(envelope.addressee()) {
    if envelope.addressee() == envelope.route.last() { return none }
    return Envelope { ..envelope, hop: envelope.hop + 1 }
  }

  :packet(packet) = envelope.body else return none
  if envelope.hop == 0 { return none }
  way_back = route_of(envelope.route.radios[..envelope.hop + 1].reversed())
  broken = Link { from: sent.speaker, to: envelope.addressee() }
  drop = Entry { time: sent.time, radio: sent.speaker, step: :no_substitute }
  fate: Fate = if record.journeys[packet].entries.has(drop) { :dropped } else { :salvaged }
  Envelope { route: way_back, hop: 0, body: :error(broken, packet, fate) }
}

// It's heard 10ms later, unless the relay crashes first.
fn check_relays(plan: Scenario, record: History) {
  on_the_air = Set.of(record.trace.map(sent => (sent.time, sent.message)))
  for sent in record.trace {
    owed = owed_after(sent, record) else continue
    due = sent.time + 10ms
    relay = owed.speaker()
    has_crashed =
      whereabouts(plan, due)[relay].crashes > whereabouts(plan, sent.time)[relay].crashes
    expect on_the_air.has((due, :envelope(owed))) == not has_crashed
  }
}

fn checked_run(plan: Scenario) -> History {
  record = network.run(plan, keeps_trace: true)
  expect record.journeys.size == plan.cues.count(cue => cue.action is :send(_, _))
  check_air(plan, record)
  for packet, journey in record.journeys { check_journey(plan, packet, journey, record) }
  check_breaks(plan, record)
  check_relays(plan, record)
  check_costs(record)
  record
}

test "the rules hold whatever moves or crashes" (seed: u32) {
  _ = checked_run(random_scenario(seed))
}

test "the rules hold when links expire too" (seed: u32) {
  _ = checked_run(with_lifetime(random_scenario(seed), seed))
}

test "the rules hold when packets are resent too" (seed: u32) {
  _ = checked_run(with_resends(random_scenario(seed), seed))
}

test "the rules hold when radios forget too" (seed: u32) {
  _ = checked_run(with_forgets(random_scenario(seed), seed))
}

test "runs with resends have packets that are saved, and ones that are resent twice" {
  var journeys = List<Journey>()
  for seed in 0..30 {
    journeys.append(checked_run(with_resends(random_scenario(u32(seed)), u32(seed))).journeys)
  }

  steps = journeys.map(journey => journey.entries.map(entry => entry.step))
  expect steps.any(taken => taken.has(:resent(1, 1)) and taken.has(:delivered))
  expect steps.any(taken => taken.any(step => step is :resent(2, _)))
}

test "such runs have salvages, crashes and every way to end" {
  var entries = List<Entry>()
  for seed in 0..10 {
    entries.append(
      checked_run(random_scenario(u32(seed))).journeys.flat_map(journey => journey.entries)
    )
  }

  expect entries.any(entry => entry.step is :salvaged(_))
  expect entries.any(entry => entry.step is :hop_broke(_, :down))
  expect entries.any(entry => entry.step is :hop_broke(_, :out_of_range))
  for ending in [Step.delivered, :no_route_found, :no_substitute, :lost_in_crash, :sender_is_down] {
    expect entries.any(entry => entry.step == ending)
  }
}

test "a lifetime that outlasts the run changes nothing" (seed: u32) {
  plan = random_scenario(seed)
  expect network.run(Scenario { ..plan, lifetime: 24h }, keeps_trace: true)
    == network.run(plan, keeps_trace: true)
}

test "radios that move and crash stay silent if they have nothing to send" (seed: u32) {
  var plan = random_scenario(seed)
  plan.cues.retain(cue => cue.action is not :send(_, _))
  expect network.run(plan, keeps_trace: true).trace.is_empty()
}

test "forgetting transmits nothing, and adds nothing to the report" (seed: u32) {
  var plan = with_forgets(random_scenario(seed), seed)
  plan.cues.retain(cue => cue.action is :forget(_))
  expect network.run(plan, keeps_trace: true)
    == network.run(Scenario { ..plan, cues: [] }, keeps_trace: true)
}

test "forgetting changes nothing for a radio that's down" (seed: u32) {
  plan = random_scenario(seed)
  var cues = List<Cue>()
  for cue in plan.cues {
    cues.push(cue)
    if cue.action is :crash(radio) { cues.push(Cue { ..cue, action: :forget(radio) }) }
  }

  expect network.run(Scenario { ..plan, cues }, keeps_trace: true)
    == network.run(plan, keeps_trace: true)
}

// A crash can cut off a transmission, which is then counted but isn't in the trace.
test "without crashes, each radio and each flood costs just what the trace shows" (seed: u32) {
  var plan = random_scenario(seed)
  plan.cues.retain(cue => cue.action is not :crash(_) | :restart(_))
  record = network.run(plan, keeps_trace: true)

  var tallies = List.filled(plan.stations.size, Tally {}), floods = Map<RequestId, Tally>()
  for sent in record.trace {
    edit tally = tallies[sent.speaker]
    match sent.message {
      :request(request) => {
        tally.requests += 1
        floods.get_or_insert(request.id, Tally {}).requests += 1
      }
      :envelope(envelope) => match envelope.body {
        :packet(_) => tally.packets += 1
        :error(_, _, _) => tally.errors += 1
        :reply(id, _) => {
          tally.replies += 1
          floods[id].replies += 1
        }
      }
    }
  }

  expect record.tallies == tallies
  for id, flood in floods {
    attempt = record.discovery(id.discovery).attempts[id.attempt]
    expect (attempt.requests, attempt.replies) == (flood.requests, flood.replies)
  }
}
