import cli
import io
import system
import ./network
import ./report { Names }
import ./scenario

// Simulates radios that find routes on demand, and prints each packet's journey.
data Options {
  file: cli.FileOrDash?,  // the scenario, or standard input if there's none
  trace: Bool,            // also list every transmission, and who heard it
}

Options is cli.Cli { file as "FILE" }

fn complain(exit_code: u8, message: Str) -> u8 {
  io.report(exit_code, "routes: {system.unquoted_line(message)}")
}

fn main() -> u8 {
  options = cli.read<Options>("routes") catch e { return cli.report(e) }
  bytes = io.reader_or_stdin(options.file?.path()).read_all() catch e { return complain(2, "{e}") }
  text = bytes.utf8() else return complain(1, "the scenario isn't UTF-8 text")
  plan = scenario.parse(text) catch invalid {
    return complain(1, "line {invalid.line_number}: {invalid.problem.message()}")
  }

  history = network.run(plan, keeps_trace: options.trace)
  names = Names { stations: plan.stations }
  io.with_stdout(print => print(report.report(history, names))) catch e {
    return complain(3, "the output is incomplete: {e}")
  }

  0
}
