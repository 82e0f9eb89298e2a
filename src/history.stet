// What a run leaves behind: each packet's journey, and what each discovery and each radio cost.
import ./messages { DiscoveryId, Message, PacketId, RequestId }
import ./notes { Note, Progress, Step }
import ./route { RadioId, Route }

pub data Entry { time: Duration, radio: RadioId, step: Step }

pub data Journey { from: RadioId, to: RadioId, start: Duration, entries: List<Entry> = [] }

// One flood, with the transmissions of its request and of the replies to it.
pub data Attempt { time: Duration, radius: Size, requests: Size = 0, replies: Size = 0 }

pub data Discovery {
  number: Size,  // among all radios' discoveries, from 1
  target: RadioId,
  start: Duration,
  attempts: List<Attempt> = [],
  progress: Progress,  // the latest, and when it was made
  end: Duration,
}

// How many transmissions of each kind a radio made.
pub data Tally { packets: Size = 0, requests: Size = 0, replies: Size = 0, errors: Size = 0 }

// The routes that a radio remembered when the user asked.
pub data Snapshot { time: Duration, radio: RadioId, routes: List<Route> }

// A transmission that ended at this time.
pub data Transmission {
  time: Duration,
  speaker: RadioId,
  message: Message,
  listeners: List<RadioId>,
}

pub type History {
  pub readonly journeys: List<Journey>,  // by PacketId
  pub readonly discoveries: Map<DiscoveryId, Discovery>,
  pub readonly tallies: List<Tally>,  // by RadioId
  pub readonly counts_resends: Bool,  // whether the user asked about resending
  pub snapshots: List<Snapshot> = [],
  pub trace: List<Transmission> = [],  // empty unless it was asked for
}

pub fn History.new(radio_count: Size, counts_resends: Bool) -> History {
  History {
    journeys: [],
    discoveries: Map(),
    tallies: List.filled(radio_count, Tally {}),
    counts_resends,
  }
}

pub fn History.add_packet(edit self, now: Duration, from: RadioId, to: RadioId) -> PacketId {
  @journeys.push(Journey { from, to, start: now })
  @journeys.size - 1
}

spec fn History.replies_charged_to(self, flood: RequestId) -> Int {
  discovery = @discoveries.get(flood.discovery) else return 0
  discovery.attempts.get(flood.attempt)?.replies else 0
}

pub fn History.add_note(edit self, now: Duration, radio: RadioId, note: Note) {
  // A discovery starts with no replies, and no other note changes what it has been charged for
  // them.
  claim every flood: RequestId {
    starts_it = note is :discovery(id, :started(_)) and id == flood.discovery
    @replies_charged_to(flood) == if starts_it { 0 } else { (old self).replies_charged_to(flood) }
  }

  match note {
    :packet(packet, step) => @journeys[packet].entries.push(Entry { time: now, radio, step })
    :discovery(id, progress) => if progress is :started(target) {
      number = @discoveries.size + 1
      @discoveries[id] = Discovery { number, target, start: now, progress, end: now }
    } else {
      edit discovery = @discovery(id)
      (discovery.progress, discovery.end) = (progress, now)
    }
  }
}

pub fn History.add_transmission(edit self, now: Duration, speaker: RadioId, message: Message) {
  // A reply is charged once, to the flood that it names. Nothing else is charged as a reply.
  claim every flood: RequestId {
    answers_it = message is :envelope(sent) and sent.body is :reply(named, _) and named == flood
    @replies_charged_to(flood) == (old self).replies_charged_to(flood) + Int(answers_it)
  }

  match message {
    :request(request) => {
      if request.path.hops() == 0 {
        @discovery(request.id.discovery).attempts
          .push(Attempt { time: now, radius: request.radius })
      }

      @attempt(request.id).requests += 1
      @tallies[speaker].requests += 1
    }
    :envelope(envelope) => match envelope.body {
      :packet(_) => @tallies[speaker].packets += 1
      :reply(request, _) => {
        @attempt(request).replies += 1
        @tallies[speaker].replies += 1
      }
      :error(_, _, _) => @tallies[speaker].errors += 1
    }
  }
}

pub fn History.discovery(self, id: DiscoveryId) -> edit Discovery {
  @discoveries.get(id) else panic("a discovery is noted before anything mentions it")
}

fn History.attempt(self, id: RequestId) -> edit Attempt {
  @discovery(id.discovery).attempts[id.attempt]
}
