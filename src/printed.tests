// For the tests that compare all that a scenario prints.
import ./network
import ./report { Names }
import ./scenario

pub fn report_of(text: Str, keeps_trace: Bool = false) -> Text {
  plan = scenario.parse(text)
  report.report(network.run(plan, keeps_trace), Names { stations: plan.stations })
}

// In an expected report, the lines that are the point of the test end with a remark, after `<-`.
// The other lines are compared just as exactly.
pub fn without_remarks(expected: Str) -> Text {
  expected.split('\n').map(line => "{line.cut_text("  <- ").0}").join("\n")
}

expect without_remarks("a > b  <- the point\n\n  c\n") == "a > b\n\n  c\n"
