// The simulated network. It keeps the time, carries transmissions to whoever is in range, and runs
// until there's nothing left to happen.
import ./field { Range, Track }
import ./history { History, Snapshot, Transmission }
import ./messages { Envelope, Message, PacketId, hop_time }
import ./notes { Cause, Step }
import ./radio { Event, Radio, Timer }
import ./route { RadioId }
import ./scenario { Action, Scenario }

type Task = finish_transmission(Message) | wake(Timer)

// `order` breaks ties in time, so that a scenario always runs the same way.
type Appointment { time: Duration, order: Size, radio: RadioId, task: Task }

fn is_earlier(a: Appointment, b: Appointment) -> Bool { (a.time, a.order) < (b.time, b.order) }

type Network {
  range: Range,
  // Without one, radios have no use for the time, or for word of a hop that worked.
  has_lifetime: Bool,
  radios: List<Radio>,
  tracks: List<Track>,
  is_running: List<Bool>,
  history: History,
  keeps_trace: Bool,
  now: Duration = 0s,
  agenda: Heap<Appointment> = Heap(),
  appointments_made: Size = 0,
}

pub fn run(scenario: Scenario, keeps_trace: Bool = false) -> History {
  count = scenario.stations.size
  var network = Network {
    range: scenario.range,
    has_lifetime: scenario.lifetime is not none,
    radios: List.filled_by(
      count,
      id => Radio(id, widest_radius: count - 1, scenario.lifetime, scenario.resends else 0),
    ),
    tracks: scenario.stations.map(station => Track.still(station.position)),
    is_running: List.filled(count, true),
    history: History(count, counts_resends: scenario.resends is not none),
    keeps_trace,
  }

  for cue in scenario.cues {
    while network.agenda.peek() is some(next) and next.time < cue.time { network.step() }
    network.now = cue.time
    network.perform(cue.action)
  }

  while not network.agenda.is_empty() { network.step() }
  network.history
}

fn Network.perform(edit self, action: Action) {
  match action {
    :send(from, to) => {
      packet = @history.add_packet(@now, from, to)
      if @is_running[from] {
        @tell(from, :send(packet, to))
      } else {
        @note(from, packet, :sender_is_down)
      }
    }
    :move(radio, to, length) => @tracks[radio].turn(@now, to, length)
    :crash(radio) => @crash(radio)
    :restart(radio) => {
      @crash(radio)
      @is_running[radio] = true
    }
    :forget(radio) => if @is_running[radio] { @tell(radio, :forget) }
    :show(radio) => {
      @tell_time(radio)
      @history.snapshots.push(Snapshot { time: @now, radio, routes: @radios[radio].cache.routes() })
    }
  }
}

// A crash stops the radio's timers, and cuts off whatever it's transmitting.
fn Network.crash(edit self, radio: RadioId) {
  @is_running[radio] = false
  @tell(radio, :crashed)
  for appointment in @agenda.unordered().filter(each => each.radio == radio) {
    if appointment.task is :finish_transmission(:envelope(Envelope { body: :packet(packet), .. })) {
      @note(radio, packet, :lost_in_crash)
    }
  }

  @agenda.retain(appointment => appointment.radio != radio, is_earlier)
}

fn Network.step(edit self) {
  Appointment { time, radio, task, .. } = @agenda.pop(is_earlier) else panic("something is due")
  @now = time
  match take task {
    :finish_transmission(message) => @finish_transmission(radio, message)
    :wake(timer) => @tell(radio, :woke(timer))
  }
}

// A transmission is heard by those in range as it ends. The speaker knows at once whether its
// addressee was among them, as it would from a link-layer acknowledgment.
fn Network.finish_transmission(edit self, speaker: RadioId, take message: Message) {
  listeners = @listeners(speaker)
  if @keeps_trace {
    @history.trace.push(Transmission { time: @now, speaker, message, listeners })
  }

  event = Event.heard(message)
  for listener in listeners { @tell(listener, event) }
  :heard(:envelope(envelope)) = event else return
  if not listeners.has(envelope.addressee()) {
    @fail_hop(envelope)
  } else if @has_lifetime {
    @tell(speaker, :hop_worked(envelope.link()))
  }
}

fn Network.fail_hop(edit self, envelope: Envelope) {
  if envelope.body is :packet(packet) {
    cause: Cause = if @is_running[envelope.addressee()] { :out_of_range } else { :down }
    @note(envelope.speaker(), packet, :hop_broke(envelope.addressee(), cause))
  }

  @tell(envelope.speaker(), :hop_failed(envelope))
}

fn Network.listeners(self, speaker: RadioId) -> List<RadioId> {
  origin = @tracks[speaker].position(@now)
  var listeners = List<RadioId>()
  for id, track in @tracks {
    if id == speaker or not @is_running[id] { continue }
    if origin.is_within(@range, track.position(@now)) { listeners.push(id) }
  }

  listeners
}

// Nobody can notice that a radio's links have expired until it acts or is shown, so that's when
// it's told the time. It has no answer to that.
fn Network.tell_time(edit self, radio: RadioId) {
  if @has_lifetime { _ = @radios[radio].handle(:clock(@now)) }
}

// Hands an event to a radio, and does what it asks.
fn Network.tell(edit self, radio: RadioId, event: Event) {
  @tell_time(radio)
  out = @radios[radio].handle(event)
  for note in out.notes { @history.add_note(@now, radio, note) }
  for request in take out.requests { @transmit(radio, :request(request)) }
  for envelope in take out.envelopes { @transmit(radio, :envelope(envelope)) }
  for timer in out.timers { @schedule(timer.wait, radio, :wake(timer)) }
}

fn Network.note(edit self, radio: RadioId, packet: PacketId, step: Step) {
  @history.add_note(@now, radio, :packet(packet, step))
}

fn Network.transmit(edit self, speaker: RadioId, take message: Message) {
  @history.add_transmission(@now, speaker, message)
  @schedule(hop_time, speaker, :finish_transmission(message))
}

fn Network.schedule(edit self, delay: Duration, radio: RadioId, take task: Task) {
  appointment = Appointment { time: @now + delay, order: @appointments_made, radio, task }
  @agenda.push(appointment, is_earlier)
  @appointments_made += 1
}
