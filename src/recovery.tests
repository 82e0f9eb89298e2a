// Random networks that change and then stay still. Stale routes may cost a stream its first
// packets, but whatever its rate, and whatever other streams are overheard, it has to recover.
import random
import ./helpers { reachable_from }
import ./network
import ./scenario

const radio_count = 16

data Place { x: Int, y: Int, is_running: Bool = true }

// The field is long and narrow, so that routes are long and a break is far from most who use it.
fn random_place(edit rng: random.Rng) -> Place { Place { x: rng.below(480), y: rng.below(120) } }

fn Place.reaches(self, other: Place) -> Bool {
  (dx, dy) = (other.x - @x, other.y - @y)
  @is_running and other.is_running and dx * dx + dy * dy <= 100 * 100
}

// Declares the radios, and returns where they are.
fn add_random_radios(edit text: Text, edit rng: random.Rng) -> List<Place> {
  places = List.filled_by(radio_count, _ => random_place(edit rng))
  for id, place in places { text.add("radio r{id} {place.x} {place.y}\n") }
  places
}

fn random_send(edit rng: random.Rng) -> Text {
  from = rng.below(radio_count)
  "send r{from} r{(from + 1 + rng.below(radio_count - 1)) % radio_count}"
}

// `places` has where the radios end up.
fn check_settled(text: Str, places: [Place], since: Duration) {
  reachable = List.filled_by(
    radio_count,
    id => reachable_from(id, radio_count, (a, b) => places[a].reaches(places[b])),
  )
  for journey in network.run(scenario.parse(text)).journeys {
    if journey.start < since { continue }
    is_reachable = reachable[journey.from].has(journey.to)
    expect journey.entries.any(entry => entry.step is :delivered) == is_reachable
    if is_reachable {
      expect not journey.entries.any(entry => entry.step is :hop_broke(_, _))
    }
  }
}

fn check_recovery(seed: u32, settings: Str = "", forgets: Size = 0) {
  var rng = random.new(seed), text = "{settings}\n"
  var places = add_random_radios(edit text, edit rng)

  // Each sender finds a route first, and its stream begins after the changes.
  for _ in 0..1 + rng.below(6) {
    send = random_send(edit rng)
    text.add("at 0s {send}\n")
    text.add("at {20_000 + rng.below(100)}ms {send} every {10 + 5 * rng.below(13)}ms until 25s\n")
  }

  for _ in 0..5 {
    id = rng.below(radio_count)
    if rng.chance(0.2) {
      places[id].is_running = false
      text.add("at 15s crash r{id}\n")
    } else {
      place = random_place(edit rng)
      places[id] = Place { ..place, is_running: places[id].is_running }
      text.add("at 15s move r{id} {place.x} {place.y}\n")
    }
  }

  // Radios forget just while the streams are running into their stale routes.
  for _ in 0..forgets {
    text.add("at {20_000 + rng.below(400)}ms forget r{rng.below(radio_count)}\n")
  }

  // 4s is time for dozens of errors and discoveries.
  check_settled(text, places, since: 24s)
}

test "once the network is still, steady streams get through wherever a chain leads" (seed: u32) {
  check_recovery(seed)
}

test "they recover with a lifetime too" (seed: u32, choice: u8) {
  check_recovery(seed, "lifetime {["1ms", "45ms", "2s", "21s"][choice % 4]}")
}

test "they recover with resends too, alone or with a lifetime" (seed: u32, choice: u8) {
  check_recovery(
    seed,
    "resends {1 + choice % 10}\n{["", "lifetime 45ms", "lifetime 21s"][choice % 3]}",
  )
}

test "they recover though radios forget the breaks" (seed: u32) {
  check_recovery(seed, forgets: 60)
}

// Streams so slow that their routes may expire between packets, so that senders keep asking, and
// stale routes keep being offered and overheard.
test "slow streams recover too, once nothing moves or forgets any more" (seed: u32) {
  var rng = random.new(seed), text = ""
  if rng.chance(0.8) { text.add("lifetime {5 + rng.below(60)}s\n") }
  if rng.chance(0.3) { text.add("resends {1 + rng.below(3)}\n") }
  var places = add_random_radios(edit text, edit rng)

  for _ in 0..2 + rng.below(4) {
    send = random_send(edit rng)
    text.add("at {rng.below(30)}s {send} every {20 + 10 * rng.below(5)}s until 900s\n")
  }

  for change in 0..3 {
    id = rng.below(radio_count)
    places[id] = random_place(edit rng)
    text.add("at {30 + 10 * change}s move r{id} {places[id].x} {places[id].y}\n")
    text.add("at {30 + rng.below(90)}s forget r{rng.below(radio_count)}\n")
  }

  check_settled(text, places, since: 720s)
}
