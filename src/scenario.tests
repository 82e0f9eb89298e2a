const two_radios = "radio ann 0 0\nradio bob -30 40\n"

fn cues_in(lines: Str) -> List<Cue> { parse(two_radios + lines).cues }

test "reads radios and the range, past comments and blank lines" {
  expect parse("# A pair.\r\n\n  range\t50  # meters\n{two_radios}") == Scenario {
    range: 50,
    stations: [
      Station { name: "ann", position: Point { x: 0, y: 0 } },
      Station { name: "bob", position: Point { x: -30, y: 40 } },
    ],
    cues: [],
  }

  expect parse("") == Scenario { range: 100, stations: [], cues: [] }
}

test "cues are put in order of time, and ties stay as they were written" {
  expect cues_in("at 1.5s send bob ann\nat 1500ms send ann bob\nat 0s send ann bob") == [
    Cue { time: 0s, action: :send(0, 1) },
    Cue { time: 1.5s, action: :send(1, 0) },
    Cue { time: 1.5s, action: :send(0, 1) },
  ]
}

test "repeated traffic includes its end" {
  expect cues_in("at 1s send ann bob every 2s until 5s").map(cue => cue.time) == [1s, 3s, 5s]
  expect cues_in("at 1s send ann bob every 2s until 4.999s").map(cue => cue.time) == [1s, 3s]
}

test "a move is a jump unless it's given a time" {
  expect cues_in("at 1s move bob 5 -6\nat 2s move ann 7 8 over 3s").map(cue => cue.action)
    == [:move(1, Point { x: 5, y: -6 }, 0s), :move(0, Point { x: 7, y: 8 }, 3s)]
}

fn problem_in(line: Str) -> Problem? {
  _ = cues_in(line) catch invalid { return invalid.problem }
  none
}

expect parse("range 1\n\nrange 1") fails InvalidLine { line_number: 3, problem: :repeated_range }
expect problem_in("radio cat 0") == :unknown_line
expect problem_in("at 1s shout") == :unknown_action
expect problem_in("radio a>b 0 0") == :bad_name("a>b")
expect problem_in("radio ann 1 1") == :repeated_name("ann")
expect problem_in("radio cat 0 1000000001") == :bad_coordinate("1000000001")
expect problem_in("range -1") == :bad_range("-1")
expect problem_in("at 1s send ann cat") == :unknown_radio("cat")
expect problem_in("at 1s send ann ann") == :sent_to_itself
expect problem_in("at 1s send ann bob every 0s until 2s") == :bad_repetition
expect problem_in("at 3s send ann bob every 1s until 2s") == :bad_repetition

test "a lifetime is one time above 0, and may come once, anywhere" {
  expect parse("lifetime 1ms\n{two_radios}").lifetime == 1ms
  expect parse("{two_radios}at 1s show ann\nlifetime 120s").lifetime == 120s
  expect problem_in("lifetime {each("0s", "0ms", "", "1s 2s")}") == :bad_lifetime
  for time in ["5", "-1s", "0.0005s", "1000000000.001s"] {
    expect problem_in("lifetime {time}") == :bad_time(time)
  }

  expect complaint_about("lifetime 1s\nlifetime 1s") == "line 4: the lifetime is already set"
}

test "the resends are one whole number from 0 to 10, and may come once, anywhere" {
  expect parse("resends 0\n{two_radios}").resends == 0
  expect parse("{two_radios}at 1s show ann\nresends 10").resends == 10
  expect problem_in("resends {each("-1", "11", "1.0", "3s", "", "1 2")}") == :bad_resends
  expect complaint_about("resends 0\nresends 0") == "line 4: the resends are already set"
}

test "`forget` takes one declared radio, and keeps its turn among the lines of an instant" {
  expect cues_in("at 1s show bob\nat 1s forget bob\nat 1s send bob ann").map(cue => cue.action)
    == [:show(1), :forget(1), :send(1, 0)]
  expect problem_in("at 1s forget {each("", "ann bob")}") == :unknown_action
  expect problem_in("at 1s forget cat") == :unknown_radio("cat")
}

test "a time needs a unit, and has to be whole milliseconds within the limit" {
  time = each("1", "s", "-1s", "0.0005s", "1.5ms", "1000000000.001s", "99999999999999999999s")
  expect problem_in("at {time} send ann bob") == :bad_time(time)
}

// Lines are counted from the two that declare the radios.
fn complaint_about(lines: Str) -> Text? {
  _ = cues_in(lines) catch invalid {
    return "line {invalid.line_number}: {invalid.problem.message()}"
  }

  none
}

const over_the_limit = "a scenario can have at most 1,000,000 packets"

test "a series of more than a million packets is refused" {
  for end in ["1000s", "86400s", "1000000000s"] {
    expect complaint_about("at 0s send ann bob every 1ms until {end}") == "line 3: {over_the_limit}"
  }
}

const a_million = "at 1ms send ann bob every 1ms until 1000s\n"

test "exactly a million packets are read, and other lines don't count" {
  others = "at 0s move ann 1 1\nat 0s crash ann\nat 0s restart ann\nat 0s show ann\n"
  expect cues_in(others + a_million + others + "radio cat 0 0\nrange 5").size == 1_000_008
}

test "packets add up in the order they're written, even if their sender is down" {
  lines = """
    at 2ms send ann bob every 2ms until 1000001ms
    at 1ms send bob ann every 1ms until 500s
    at 0s crash ann
    at 0s send ann bob
    at 0s send bob ann
    """
  expect complaint_about(lines) == "line 6: {over_the_limit}"
  expect complaint_about("at 2000s send ann bob\n" + a_million) == "line 4: {over_the_limit}"
}

test "a series may last any time, if its packets are few" {
  cues = cues_in("at 0s send ann bob every 500000000s until 1000000000s")
  expect cues.map(cue => cue.time.seconds()) == [0, 500_000_000, 1_000_000_000]
}

test "another mistake comes before the limit if it's on that line or above it, but not below" {
  series = "every 1ms until 86400s"
  expect problem_in("at 0s send ann cat {series}") == :unknown_radio("cat")
  expect problem_in("at 0s send ann ann {series}") == :sent_to_itself
  expect problem_in(a_million + "at 0s send ann bob every 0s until 1s") == :bad_repetition
  expect problem_in("nonsense\nat 0s send ann bob {series}") == :unknown_line
  expect problem_in("at 0s send ann bob {series}\nnonsense") == :too_many_packets
}

test "a damaged scenario is read or refused, without a panic" (position: u16, new_byte: u8?) {
  text = two_radios + """
    range 90
    at 1.5s send ann bob every 20ms until 2s
    at 2s move bob 1 2 over 3s
    at 3s crash ann  # a comment
    at 4s restart ann
    at 5s show bob
    """
  var bytes = copy text.bytes
  index = Int(position) % bytes.size
  if new_byte is some(byte) { bytes[index] = byte } else { bytes.remove(index) }
  _ = parse(bytes.utf8_lossy()) catch invalid {
    expect 1 <= invalid.line_number <= 9
    return
  }
}
