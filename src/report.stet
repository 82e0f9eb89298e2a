// Puts a run's history into words.
import unicode
import ./history { Discovery, Entry, History, Journey, Snapshot, Tally, Transmission }
import ./messages { Message, PacketId }
import ./route { Link, RadioId, Route }
import ./scenario { Station }

// Turns radios' ids back into the names that the user gave them.
pub data Names { stations: [Station] }

fn Names.of(self, radio: RadioId) -> Str { @stations[radio].name }

fn Names.list(self, radios: [RadioId], separator: Str) -> Text {
  radios.map(radio => "{@of(radio)}").join(separator)
}

fn Names.route(self, route: Route) -> Text { @list(route.radios, " > ") }

fn Names.link(self, link: Link) -> Text { "{@of(link.from)} > {@of(link.to)}" }

// The time since the start of the run, as in 1.250s.
fn clock(time: Duration) -> Text { "{time.ms() / 1000}.{(time.ms() % 1000).zero_pad(3)}s" }

fn timed_line(time: Duration, text: Str) -> Text { "{clock(time).pad_start(9)}  {text}\n" }

pub fn report(history: History, names: Names) -> Text {
  var sections = List<Text>()
  if not history.trace.is_empty() { sections.push(trace_section(history, names)) }
  for packet in 0..history.journeys.size { sections.push(journey_section(packet, history, names)) }
  for id, discovery in history.discoveries {
    sections.push(discovery_section(id.sender, discovery, names))
  }

  for snapshot in history.snapshots { sections.push(snapshot_section(snapshot, names)) }
  sections.push(tally_table(history.tallies, names))
  sections.push(
    summary(history) + if history.counts_resends { resend_summary(history) } else { "" }
  )
  sections.join("\n")
}

fn trace_section(history: History, names: Names) -> Text {
  var text = "On the air\n"
  for Transmission { time, speaker, message, listeners } in history.trace {
    audience = if listeners.is_empty() { "nobody" } else { names.list(listeners, ", ") }
    line = "{names.of(speaker)} {describe_message(message, history, names)}; heard by {audience}"
    text.add(timed_line(time, line))
  }

  text
}

fn describe_message(message: Message, history: History, names: Names) -> Text {
  match message {
    :request(request) => {
      number = history.discovery(request.id.discovery).number
      "asks for {names.of(request.target)}: discovery {number}, radius {request.radius}, "
        + "path {names.route(request.path)}"
    }
    :envelope(envelope) => "to {names.of(envelope.addressee())}: " + match envelope.body {
      :packet(packet) => "packet {packet + 1}, by {names.route(envelope.route)}"
      :reply(_, found) => "a reply with {names.route(found)}"
      :error(broken, _, _) => "{names.link(broken)} is broken"
    }
  }
}

fn journey_section(packet: PacketId, history: History, names: Names) -> Text {
  journey = history.journeys[packet]
  var text = "Packet {packet + 1}, {names.of(journey.from)} to {names.of(journey.to)}: "
  text.add("{outcome(journey)}\n")
  for entry in journey.entries {
    text.add(timed_line(entry.time, describe_step(entry, history, names)))
  }

  text
}

fn outcome(journey: Journey) -> Text {
  if journey.entries.first_where(entry => entry.step is :delivered) is some(arrival) {
    last_try = journey.entries.find_last_where(entry => entry.step is :resent(_, _)) else 0
    hops = journey.entries[last_try..].count(entry => entry.step is :relayed | :delivered)
    "delivered in {arrival.time - journey.start}, over {hops.with_noun("hop", "hops")}"
  } else {
    "not delivered"
  }
}

fn describe_step(entry: Entry, history: History, names: Names) -> Text {
  radio = names.of(entry.radio)
  match entry.step {
    :waits(id) => "{radio} has no route, and waits for discovery {history.discovery(id).number}"
    :sent(route) => "{radio} sends it by {names.route(route)}"
    :relayed => "{radio} relays it"
    :hop_broke(next, cause) => {
      state = match cause {
        :out_of_range => "out of range"
        :down => "down"
      }

      "the hop {radio} > {names.of(next)} breaks: {names.of(next)} is {state}"
    }
    :salvaged(route) => "{radio} salvages it, by {names.route(route)}"
    :told_of_break(link) => "{radio} hears that {names.link(link)} is broken"
    :resent(number, allowed) => "{radio} tries again: resend {number} of {allowed}"
    :delivered => "{radio} receives it"
    :no_route_found => "{radio} drops it: no route was found"
    :no_substitute => "{radio} drops it: it knows no substitute route"
    :lost_in_crash => "{radio} crashes, and loses it"
    :sender_is_down => "{radio} is down, and can't send it"
  }
}

fn discovery_section(sender: RadioId, discovery: Discovery, names: Names) -> Text {
  took = discovery.end - discovery.start
  ending = match discovery.progress {
    :started(_) => panic("a run goes on until every discovery has ended")
    :found(route) => "found {names.route(route)} in {took}"
    :gave_up => "gave up after {took}"
    :cut_short => "cut short by a crash after {took}"
  }

  total = discovery.attempts.sum(attempt => attempt.requests + attempt.replies)
  var text = "Discovery {discovery.number}, {names.of(sender)} for {names.of(discovery.target)}: "
  text.add("{ending}, at a cost of {transmissions(total)}\n")
  for attempt in discovery.attempts {
    cost = "{attempt.requests} for the request, {attempt.replies} for replies"
    text.add(timed_line(attempt.time, "radius {attempt.radius}: {cost}"))
  }

  text
}

fn snapshot_section(snapshot: Snapshot, names: Names) -> Text {
  count = snapshot.routes.size.with_noun("route", "routes")
  var text = "At {clock(snapshot.time)}, {names.of(snapshot.radio)} remembers {count}\n"
  for route in snapshot.routes.map(each => names.route(each)).sorted() { text.add("  {route}\n") }
  text
}

fn tally_table(tallies: [Tally], names: Names) -> Text {
  var rows: List<List<Text>> = [["Transmissions", "packets", "requests", "replies", "errors"]]
  for radio, tally in tallies {
    counts = [tally.packets, tally.requests, tally.replies, tally.errors].map(count => "{count}")
    rows.push(["  {names.of(radio)}"] + counts)
  }

  unicode.format_table(rows, [:left, :right, :right, :right, :right])
}

fn is_delivered(journey: Journey) -> Bool { journey.entries.any(entry => entry.step is :delivered) }

fn is_resent(journey: Journey) -> Bool { journey.entries.any(entry => entry.step is :resent(_, _)) }

fn summary(history: History) -> Text {
  delivered = history.journeys.count(is_delivered)
  carrying = history.tallies.sum(tally => tally.packets)
  finding = history.tallies.sum(tally => tally.requests + tally.replies)
  errors = history.tallies.sum(tally => tally.errors)
  """
    Delivered {delivered.with_commas()} of {history.journeys.size.with_noun("packet", "packets")}.
    Carrying packets took {transmissions(carrying)}, discovery {finding.with_commas()}, and reporting breaks {errors.with_commas()}.

    """
}

fn resend_summary(history: History) -> Text {
  resent = history.journeys.count(is_resent)
  saved = history.journeys.count(journey => is_resent(journey) and is_delivered(journey))
  "Resending saved {saved.with_commas()} of {resent.with_noun("packet", "packets")}.\n"
}

fn transmissions(count: Int) -> Text { count.with_noun("transmission", "transmissions") }
