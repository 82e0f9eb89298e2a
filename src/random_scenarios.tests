// Builds random scenarios with jumps, walks and crashes, for the tests that check whole runs.
import random
import ./scenario { Cue, Scenario }

const radio_count = 14

// Times are multiples of 5ms, so that cues fall both during transmissions and just as they end.
pub fn random_scenario(seed: u32) -> Scenario {
  var rng = random.new(seed), text = "", time = 0
  for id in 0..radio_count { text.add("radio r{id} {rng.below(320)} {rng.below(200)}\n") }
  for _ in 0..144 {
    time += 5 * rng.below(if rng.chance(0.02) { 2000 } else { 12 })
    actor = rng.below(radio_count)
    action = match rng.below(24) {
      0 => "crash r{actor}"
      1..=3 => "restart r{actor}"
      4..=7 => "move r{actor} {rng.below(320)} {rng.below(200)}"
      8..=11 => "move r{actor} {rng.below(320)} {rng.below(200)} over {5 * rng.below(400)}ms"
      else => "send r{actor} r{(actor + 1 + rng.below(radio_count - 1)) % radio_count}"
    }

    text.add("at {time}ms {action}\n")
  }

  scenario.parse(text) catch invalid { panic("line {invalid.line_number} is invalid") }
}

// From less than a hop to longer than most pauses. Links can expire just as something else happens.
pub fn with_lifetime(plan: Scenario, seed: u32) -> Scenario {
  var rng = random.new(~seed)
  longest = [4, 40, 400, 2000][rng.below(4)]
  Scenario { ..plan, lifetime: 5ms * (1 + rng.below(longest)) }
}

// With few resends, so that packets use them up, and half of the time with a lifetime too.
pub fn with_resends(plan: Scenario, seed: u32) -> Scenario {
  timed = if seed % 2 == 0 { plan } else { with_lifetime(plan, seed) }
  Scenario { ..timed, resends: 1 + Int(seed % 3) }
}

// Radios forget soon after other cues, so that floods, packets and errors are under way. Two runs
// in three have resends too, and so some have a lifetime.
pub fn with_forgets(plan: Scenario, seed: u32) -> Scenario {
  var rng = random.new(seed +% 1)
  forgets = plan.cues.map(cue => Cue {
    time: cue.time + 5ms * rng.below(12),
    action: :forget(rng.below(radio_count)),
  })

  varied = if seed / 6 % 3 == 0 { plan } else { with_resends(plan, seed) }
  Scenario { ..varied, cues: (plan.cues + forgets).sorted_by(cue => cue.time) }
}
