// These tests run the real main on a simulated machine.
import server/scenarios { CommandResult, run_command }

const chain = "radio ann 0 0\nradio bob 100 0\nradio cat 200 0\nat 1s send ann cat\n"

fn with_tool(scene: fn()) {
  scenarios.run(main, autostart: false, files: [("chain.txt", chain)], scene)
}

test "prints journeys, discoveries and costs, from a file or standard input" with scenarios {
  stdout = """
    Packet 1, ann to cat: delivered in 90ms, over 2 hops
       1.000s  ann has no route, and waits for discovery 1
       1.070s  ann sends it by ann > bob > cat
       1.080s  bob relays it
       1.090s  cat receives it

    Discovery 1, ann for cat: found ann > bob > cat in 70ms, at a cost of 5 transmissions
       1.000s  radius 1: 1 for the request, 0 for replies
       1.030s  radius 2: 2 for the request, 2 for replies

    Transmissions  packets  requests  replies  errors
      ann                1         2        0       0
      bob                1         1        1       0
      cat                0         0        1       0

    Delivered 1 of 1 packet.
    Carrying packets took 2 transmissions, discovery 5, and reporting breaks 0.

    """
  with_tool(() => {
    expect run_command("chain.txt") == CommandResult { stdout }
    expect run_command("", input: chain) == CommandResult { stdout }
  })
}

test "a bad scenario exits with 1, and a file that can't be read with 2" with scenarios {
  with_tool(() => {
    stderr = "routes: line 5: no radio named `dan` is declared above this line\n"
    expect run_command("-", input: chain + "at 2s send ann dan")
      == CommandResult { exit_code: 1, stderr }
    expect run_command("", input: [255])
      == CommandResult { exit_code: 1, stderr: "routes: the scenario isn't UTF-8 text\n" }
    expect run_command("missing.txt")
      == CommandResult { exit_code: 2, stderr: "routes: \"missing.txt\": no such file or folder\n" }
  })
}

// A refused line exits with 1, and prints nothing but the complaint.
fn expect_refusal(input: Str, complaint: Str, options: Str = "") {
  with_tool(() => {
    expect run_command(options, input)
      == CommandResult { exit_code: 1, stderr: "routes: {complaint}\n" }
  })
}

test "too many packets exit with 1, and print only the line at fault" with scenarios {
  expect_refusal(
    chain + "at 0s send ann bob every 1ms until 86400s",
    "line 5: a scenario can have at most 1,000,000 packets",
    options: "--trace",
  )
}

test "a lifetime of 0 is a mistake on its line" with scenarios {
  expect_refusal(
    "radio a 0 0\nradio b 100 0\nradio c 200 0\nlifetime 0s\nat 0s send a c\n",
    "line 4: expected `lifetime TIME`, with a time above 0",
  )
}

test "the message for an unknown line names every kind of line" with scenarios {
  expect_refusal(
    "radio ann 0 0\nforget ann\n",
    "line 2: expected `range METERS`, `lifetime TIME`, `resends COUNT`, "
      + "`radio NAME X Y` or `at TIME ACTION`",
  )
}

test "the message for an unknown action names `forget`" with scenarios {
  expect_refusal(
    "radio ann 0 0\nradio bob 50 0\nat 1s forget ann\nat 2s forget ann bob\n",
    "line 4: expected `send FROM TO [every TIME until TIME]`, "
      + "`move NAME X Y [over TIME]`, `crash NAME`, `restart NAME`, `forget NAME` or `show NAME`",
  )
}

test "a second `resends` line is a mistake" with scenarios {
  expect_refusal(
    "resends 10\nradio a 0 0\nradio b 100 0\nradio c 200 0\nresends 10\n",
    "line 5: the resends are already set",
  )
}

test "shows the air and a radio's routes, before and after a break" with scenarios {
  input = chain + "at 2s show ann\nat 2s crash cat\nat 2s send ann cat\nat 3s show ann"
  trace = """
    On the air
       1.010s  ann asks for cat: discovery 1, radius 1, path ann; heard by bob
       1.040s  ann asks for cat: discovery 1, radius 2, path ann; heard by bob
       1.050s  bob asks for cat: discovery 1, radius 2, path ann > bob; heard by ann, cat
       1.060s  cat to bob: a reply with ann > bob > cat; heard by bob
       1.070s  bob to ann: a reply with ann > bob > cat; heard by ann, cat
       1.080s  ann to bob: packet 1, by ann > bob > cat; heard by bob
       1.090s  bob to cat: packet 1, by ann > bob > cat; heard by ann, cat
       2.010s  ann to bob: packet 2, by ann > bob > cat; heard by bob
       2.020s  bob to cat: packet 2, by ann > bob > cat; heard by ann
       2.030s  bob to ann: bob > cat is broken; heard by ann

    Packet 1
    """
  journey = """
    Packet 2, ann to cat: not delivered
       2.000s  ann sends it by ann > bob > cat
       2.010s  bob relays it
       2.020s  the hop bob > cat breaks: cat is down
       2.020s  bob drops it: it knows no substitute route
       2.030s  ann hears that bob > cat is broken
    """
  memories = """
    At 2.000s, ann remembers 1 route
      ann > bob > cat

    At 3.000s, ann remembers 1 route
      ann > bob

    """
  with_tool(() => {
    printed = run_command("--trace", input).stdout
    expect printed.starts_with(trace) and printed.contains(journey) and printed.contains(memories)
  })
}

test "a wrong option exits with 2" with scenarios {
  with_tool(() => {
    printed = run_command("--fast chain.txt")
    expect printed.exit_code == 2 and printed.stdout == "" and printed.stderr.contains("--fast")
  })
}
