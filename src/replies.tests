// Works out which flood each reply answers from when it's on the air and where it's going, never
// from the request that it names. In random runs, that's compared with the lines that a user reads.
import ./history { Transmission }
import ./network
import ./random_scenarios { random_scenario }
import ./report { Names }
import ./scenario { Scenario }

// A search, such as "r1 for r2", and the millisecond at which one of its requests left the sender.
type Flood = (Text, Int)

// The request went out over every hop that its reply has to retrace, and nobody waits on the way.
fn flood_answered_by(sent: Transmission) -> Flood? {
  :envelope(envelope) = sent.message else return none
  :reply(_, found) = envelope.body else return none
  hops = envelope.route.hops() + envelope.hop + 1
  ("r{envelope.route.last()} for r{found.last()}", sent.time.ms() - 10 * hops)
}

// These are charged, but aren't in the trace. A run that's spared the crash shows what they were.
fn cut_off_by_crashes(plan: Scenario) -> List<Transmission> {
  var cut_off = List<Transmission>()
  for index, cue in plan.cues {
    if cue.action is :crash(radio) | :restart(radio) {
      spared = network.run(Scenario { ..plan, cues: copy plan.cues[..index] }, keeps_trace: true)
      cut_off.append(
        spared.trace.filter(
          sent => sent.speaker == radio and cue.time <= sent.time < cue.time + 10ms
        )
      )
    }
  }

  cut_off
}

fn replies_reported(printed: Str) -> Map<Flood, Int> {
  var replies = Map<Flood, Int>(), search = ""
  for line in printed.lines() {
    match line.words().list() {
      ["Discovery", _, sender, "for", target, ..] =>
        search = "{sender} for {target.trim_suffix(":")}"
      [time, "radius", _, _, "for", "the", "request,", digits, "for", "replies"] => {
        start = time.trim_suffix("s").replace(".", "").to_int() else panic("a flood has a time")
        count = digits.to_int() else panic("a flood has a count of replies")
        if count != 0 { replies.get_or_insert((search, start), 0) += count }
      }
      else => {}
    }
  }

  replies
}

test "the report charges each reply to the flood that it answers, whatever moves or crashes" (
  seed: u32,
) {
  plan = random_scenario(seed)
  record = network.run(plan, keeps_trace: true)
  var replies = Map<Flood, Int>()
  for sent in record.trace + cut_off_by_crashes(plan) {
    if flood_answered_by(sent) is some(flood) { replies.increment(flood) }
  }

  expect replies_reported(report.report(record, Names { stations: plan.stations })) == replies
}
