// Reads the user's description of a run. README.md gives the format.
import ./expiry { Lifetime }
import ./field { Coordinate, Point, Range }
import ./route { RadioId }

pub data Station { name: Text, position: Point }

pub type Action =
  | send(from: RadioId, to: RadioId)
  | move(radio: RadioId, to: Point, length: Duration)
  | crash(RadioId)
  | restart(RadioId)
  | forget(RadioId)
  | show(RadioId)

// Something that the user makes happen, and how long after the start.
pub data Cue { time: Duration, action: Action }

spec fn packets_in(cues: [Cue]) -> Int { cues.count(cue => cue.action is :send(_, _)) }

pub type Resends = Int where 0 <= it <= 10

pub data Scenario {
  range: Range,
  lifetime: Lifetime? = none,
  resends: Resends? = none,
  stations: List<Station>,  // by RadioId
  cues: List<Cue>,          // in order of time, and then as they were written
}

pub type Problem =
  | unknown_line
  | unknown_action
  | bad_name(Text)
  | repeated_name(Text)
  | unknown_radio(Text)
  | bad_coordinate(Text)
  | bad_range(Text)
  | repeated_range
  | bad_lifetime
  | repeated_lifetime
  | bad_resends
  | repeated_resends
  | bad_time(Text)
  | bad_repetition
  | sent_to_itself
  | too_many_packets

pub data InvalidLine { line_number: Int, problem: Problem }

pub fn Problem.message(self) -> Text {
  match self {
    :unknown_line => "expected `range METERS`, `lifetime TIME`, `resends COUNT`, "
      + "`radio NAME X Y` or `at TIME ACTION`"
    :unknown_action =>
      "expected `send FROM TO [every TIME until TIME]`, `move NAME X Y [over TIME]`, "
        + "`crash NAME`, `restart NAME`, `forget NAME` or `show NAME`"
    :bad_name(word) => "`{word}` isn't a name: use ASCII letters, digits, - and _"
    :repeated_name(word) => "there's already a radio named `{word}`"
    :unknown_radio(word) => "no radio named `{word}` is declared above this line"
    :bad_coordinate(word) => "`{word}` isn't a whole number of meters within a billion of 0"
    :bad_range(word) => "`{word}` isn't a whole number of meters from 0 to 3 billion"
    :repeated_range => "the range is already set"
    :bad_lifetime => "expected `lifetime TIME`, with a time above 0"
    :repeated_lifetime => "the lifetime is already set"
    :bad_resends => "expected `resends COUNT`, with a whole number from 0 to 10"
    :repeated_resends => "the resends are already set"
    :bad_time(word) => "`{word}` isn't a time such as 250ms or 1.5s, from 0 to a billion seconds"
    :bad_repetition => "`every` needs a time above 0, and `until` one that isn't before the start"
    :sent_to_itself => "a radio can't send to itself"
    :too_many_packets => "a scenario can have at most {max_packets.with_commas()} packets"
  }
}

const default_range = 100
const max_packets = 1_000_000
const name_bytes = ascii_set_where(c => c is 'a'..='z' | 'A'..='Z' | '0'..='9' | '-' | '_')

// About 32 years, which keeps the simulation's sums far from where a Duration would be clamped.
const max_milliseconds = 1_000_000_000_000

type Seconds = Decimal(3)

type Draft {
  range: Range? = none,
  lifetime: Lifetime? = none,
  resends: Resends? = none,
  stations: List<Station> = [],
  ids: Map<Text, RadioId> = Map(),
  cues: List<Cue> = [],
  packets: Size = 0,
}
  claim @packets == packets_in(@cues) and @packets <= max_packets

pub fn parse(text: Str) -> Scenario {
  claim if succeeds { packets_in(result.cues) <= 1_000_000 }

  var draft = Draft {}
  for index, line in text.lines() {
    (content, _) = line.cut('#')
    draft.add_line(content.words().list()) catch problem {
      fail InvalidLine { line_number: index + 1, problem }
    }
  }

  Scenario {
    range: draft.range else default_range,
    lifetime: draft.lifetime,
    resends: draft.resends,
    stations: draft.stations,
    cues: draft.cues.sorted_by(cue => cue.time),
  }
}

fn Draft.add_line(edit self, words: [Str]) {
  match words {
    [] => {}
    ["range", meters] => {
      if @range is not none { fail Problem.repeated_range }
      @range = parse_range(meters)
    }
    ["lifetime", ..] => {
      if @lifetime is not none { fail Problem.repeated_lifetime }
      @lifetime = parse_lifetime(words[1..])
    }
    ["resends", ..] => {
      if @resends is not none { fail Problem.repeated_resends }
      @resends = parse_resends(words[1..])
    }
    ["radio", name, x, y] => {
      if not name.bytes.all(byte => name_bytes.has(byte)) { fail Problem.bad_name(name) }
      if @ids.has(name) { fail Problem.repeated_name(name) }
      @ids[name] = @stations.size
      @stations.push(Station { name, position: parse_point(x, y) })
    }
    ["at", time, ..] => @add_cues(parse_time(time), words[2..])
    else => fail Problem.unknown_line
  }
}

fn Draft.add_cues(edit self, time: Duration, words: [Str]) {
  if words is ["send", from, to, "every", period, "until", end] {
    @repeat(@parse_action(["send", from, to]), time, parse_time(period), parse_time(end))
  } else {
    @schedule(@parse_action(words), time)
  }
}

fn Draft.repeat(edit self, action: Action, start: Duration, period: Duration, end: Duration) {
  if period <= 0s or end < start { fail Problem.bad_repetition }
  @schedule(action, start, period, count: (end - start) / period + 1)
}

// Packets are counted before any is laid out, so refusing a huge series costs nothing.
fn Draft.schedule(
  edit self,
  action: Action,
  start: Duration,
  period: Duration = 0s,
  count: Size = 1,
) {
  claim fails == (action is :send(_, _) and packets_in(old @cues) + count > 1_000_000)
  claim @cues.size == (old @cues).size + if succeeds { count } else { 0 }

  if action is :send(_, _) {
    if count > max_packets - @packets { fail Problem.too_many_packets }
    @packets += count
  }

  for index in 0..count { @cues.push(Cue { time: start + period * index, action }) }
}

fn Draft.parse_action(self, words: [Str]) -> Action {
  match words {
    ["send", from, to] => {
      if from == to { fail Problem.sent_to_itself }
      :send(@radio(from), @radio(to))
    }
    ["move", name, x, y] => :move(@radio(name), parse_point(x, y), 0s)
    ["move", name, x, y, "over", length] =>
      :move(@radio(name), parse_point(x, y), parse_time(length))
    ["crash", name] => :crash(@radio(name))
    ["restart", name] => :restart(@radio(name))
    ["forget", name] => :forget(@radio(name))
    ["show", name] => :show(@radio(name))
    else => fail Problem.unknown_action
  }
}

fn Draft.radio(self, name: Str) -> RadioId { @ids.get(name) else fail Problem.unknown_radio(name) }

fn parse_range(word: Str) -> Range {
  meters = word.to_int() else fail Problem.bad_range(word)
  Range.of(meters) else fail Problem.bad_range(word)
}

fn parse_lifetime(words: [Str]) -> Lifetime {
  [time] = words else fail Problem.bad_lifetime
  Lifetime.of(parse_time(time)) else fail Problem.bad_lifetime
}

fn parse_resends(words: [Str]) -> Resends {
  [word] = words else fail Problem.bad_resends
  count = word.to_int() else fail Problem.bad_resends
  Resends.of(count) else fail Problem.bad_resends
}

fn parse_point(x: Str, y: Str) -> Point { Point { x: parse_coordinate(x), y: parse_coordinate(y) } }

fn parse_coordinate(word: Str) -> Coordinate {
  meters = word.to_int() else fail Problem.bad_coordinate(word)
  Coordinate.of(meters) else fail Problem.bad_coordinate(word)
}

fn parse_time(word: Str) -> Duration {
  count = milliseconds_in(word) else fail Problem.bad_time(word)
  if not (0 <= count <= max_milliseconds) { fail Problem.bad_time(word) }
  Duration.from_ms(count)
}

fn milliseconds_in(word: Str) -> Int? {
  if word.strip_suffix("ms") is some(digits) { return digits.to_int() }
  seconds = try Seconds.read(try word.strip_suffix("s"))
  seconds.units
}
