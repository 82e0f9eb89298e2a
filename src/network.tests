import ./helpers { reachable_from, route_of }
import ./history { Attempt, Journey, Tally }
import ./notes { Step }
import ./route { Link }

// Each hears only the next.
const chain = "radio a 0 0\nradio b 100 0\nradio c 200 0\nradio d 300 0\n"

fn play(text: Str) -> History { run(scenario.parse(text)) }

fn Journey.steps(self) -> List<(Duration, RadioId, Step)> {
  @entries.map(entry => (entry.time, entry.radio, entry.step))
}

test "without traffic, nobody transmits" {
  expect play(chain).tallies.all(tally => tally == Tally {})
}

test "a discovery widens until it finds the target, and the next packet needs none" {
  record = play(chain + "at 0s send a d\nat 1s send d a")
  [discovery] = record.discoveries.values() else panic("one discovery serves both directions")
  expect discovery.attempts == [
    Attempt { time: 0ms, radius: 1, requests: 1 },
    Attempt { time: 30ms, radius: 2, requests: 2 },
    Attempt { time: 80ms, radius: 3, requests: 3, replies: 3 },
  ]

  expect record.journeys[0].steps()[1..] == [
    (140ms, 0, :sent(route_of([0, 1, 2, 3]))),
    (150ms, 1, :relayed),
    (160ms, 2, :relayed),
    (170ms, 3, :delivered),
  ]

  expect record.journeys[1].steps()[0] == (1s, 3, :sent(route_of([3, 2, 1, 0])))
}

test "a sender gives up on a radio that no chain reaches" {
  record = play(chain + "radio far 1000 0\nat 0s send a far")
  expect record.journeys[0].steps().last() == (7440ms, 0, :no_route_found)
  expect record.discoveries.values()[0].attempts.map(attempt => attempt.radius)
    == [1, 2, 4, 4, 4, 4]
}

// From b, there are two ways to d: through c, and through e.
const fork = "radio a 0 0\nradio b 100 0\nradio c 170 60\nradio d 240 0\nradio e 170 -60\n"

test "a relay salvages a packet when the next radio has walked off" {
  record = play(fork + "at 0s send a d\nat 1s move e 170 -600 over 2s\nat 2s send a d")
  expect record.journeys[1].steps() == [
    (2000ms, 0, :sent(route_of([0, 1, 4, 3]))),
    (2010ms, 1, :relayed),
    (2020ms, 1, :hop_broke(4, :out_of_range)),
    (2020ms, 1, :salvaged(route_of([0, 1, 2, 3]))),
    (2030ms, 0, :told_of_break(Link { from: 1, to: 4 })),
    (2030ms, 2, :relayed),
    (2040ms, 3, :delivered),
  ]
}

// An error takes 50ms to come back, and a hears b relay each packet 20ms after it leaves. At these
// rates, that's after the error about the packet before, and before the next is due.
test "a steady stream finds the new way, though its packets on the air still name the old one" {
  period = each(10ms, 20ms, 40ms, 50ms)
  record = play(
    chain + """
      radio e 900 900
      at 0s send a d
      at 1s move d 400 0
      at 1s move e 300 0
      at 2s send a d every {period} until 3s
      """
  )

  // Only those that left before the first error came back are lost.
  for journey in record.journeys[1..] {
    expect journey.entries.any(entry => entry.step is :delivered) == (journey.start > 2050ms)
  }
}

test "a retry finds a radio that comes into range" {
  record = play("radio a 0 0\nradio b 500 0\nat 0s send a b\nat 0s move b 0 0 over 5s")
  expect record.journeys[0].steps().last() == (7120ms, 1, :delivered)
}

test "a packet is dropped at a crashed relay, and the next one finds it restarted" {
  record =
    play(chain + "at 0s send a d\nat 1s crash c\nat 2s send a d\nat 3s restart c\nat 4s send a d")
  expect record.journeys[1].steps()[2..] == [
    (2020ms, 1, :hop_broke(2, :down)),
    (2020ms, 1, :no_substitute),
    (2030ms, 0, :told_of_break(Link { from: 1, to: 2 })),
  ]

  expect record.journeys[2].steps().last() == (4170ms, 3, :delivered)
}

test "a crash loses the packets that a radio holds, however soon it restarts" {
  waiting = play(chain + "at 0s send a d\nat 5ms restart a")
  expect waiting.journeys[0].steps()[1..] == [(5ms, 0, :lost_in_crash)]
  expect waiting.discoveries.values()[0].progress == :cut_short

  on_the_air = play(chain + "at 0s send a d\nat 155ms restart b")
  expect on_the_air.journeys[0].steps()[2..] == [(150ms, 1, :relayed), (155ms, 1, :lost_in_crash)]
}

test "a radio that's down sends nothing" {
  record = play(chain + "at 0s crash a\nat 0s crash a\nat 0s send a b")
  expect record.journeys[0].steps() == [(0s, 0, :sender_is_down)]
  expect record.tallies[0] == Tally {}
}

test "a restarted sender has forgotten its routes, and its requests aren't taken for old ones" {
  record =
    play(chain + "at 0s send a b\nat 1s restart a\nat 2s send a b\nat 3s restart a\nat 4s send a d")
  expect record.discoveries.keys().map(id => id.number) == [0, 1, 2]
  expect record.journeys[2].steps().last() == (4170ms, 3, :delivered)
}

// A small grid, on which neighbors are in range along a side or across a corner.
type Cell = Int where 0 <= it <= 4
type Pick = Int where 0 <= it <= 11
type Pause = Int where 0 <= it <= 40

fn touch(a: (Cell, Cell), b: (Cell, Cell)) -> Bool {
  (a.0 - b.0).abs() <= 1 and (a.1 - b.1).abs() <= 1
}

test "in a still network, a packet arrives exactly if a chain leads to its destination" (
  cells: [(Cell, Cell); 12],
  traffic: List<(Pause, Pick, Pick)>,
  lifetime: Pause,
  lapses: List<(Pause, Pick)>,
) {
  var text = each("range 15\n", "range 15\nlifetime {1 + 3 * lifetime}ms\n"), time = 0
  for id, (x, y) in cells { text.add("radio r{id} {10 * x} {10 * y}\n") }
  for (pause, from, to) in traffic {
    time += 5 * pause
    if from != to { text.add("at {time}ms send r{from} r{to}\n") }
  }

  if each(false, true) {
    time = 0
    for (pause, radio) in lapses {
      time += 5 * pause
      text.add("at {time}ms forget r{radio}\n")
    }
  }

  for journey in play(text).journeys {
    reachable = reachable_from(journey.from, cells.size, (a, b) => touch(cells[a], cells[b]))
    is_reachable = reachable.has(journey.to)
    expect journey.entries.last()?.step == if is_reachable { :delivered } else { :no_route_found }
  }
}
