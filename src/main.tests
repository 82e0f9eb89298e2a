// These tests run the real main on a simulated machine.
import server/scenarios { CommandResult, run_command }

const chain = "radio ann 0 0\nradio bob 100 0\nradio cat 200 0\nat 1s send ann cat\n"

fn with_tool(scene: fn()) {
  scenarios.run(main, autostart: false, files: [("chain.txt", chain)], scene)
}

test "prints journeys, discoveries and costs, from a file or standard input" with scenarios {
  stdout = """
    Packet 1, ann to cat: delivered in 90ms, over 2 hops
       1.000s  ann has no route, and waits for discovery 1
       1.070s  ann sends it by ann > bob > cat
       1.080s  bob relays it
       1.090s  cat receives it

    Discovery 1, ann for cat: found ann > bob > cat in 70ms, at a cost of 5 transmissions
       1.000s  radius 1: 1 for the request, 0 for replies
       1.030s  radius 2: 2 for the request, 2 for replies

    Transmissions  packets  requests  replies  errors
      ann                1         2        0       0
      bob                1         1        1       0
      cat                0         0        1       0

    Delivered 1 of 1 packet.
    Carrying packets took 2 transmissions, discovery 5, and reporting breaks 0.

    """
  with_tool(() => {
    expect run_command("chain.txt") == CommandResult { stdout }
    expect run_command("", input: chain) == CommandResult { stdout }
  })
}

test "a bad scenario exits with 1, and a file that can't be read with 2" with scenarios {
  with_tool(() => {
    stderr = "routes: line 5: no radio named `dan` is declared above this line\n"
    expect run_command("-", input: chain + "at 2s send ann dan")
      == CommandResult { exit_code: 1, stderr }
    expect run_command("", input: [255])
      == CommandResult { exit_code: 1, stderr: "routes: the scenario isn't UTF-8 text\n" }
    expect run_command("x")
      == CommandResult { exit_code: 2, stderr: "routes: \"x\": no such file or folder\n" }
  })
}
