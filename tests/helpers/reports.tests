// Helpers for making reports and reading them.

import roundtrips { Breach, Budget, Call, Fix, OverBudget, Report, analyze }
import ./logs { in_turn }

// It's `analyze` for a log that's known to be good, so it can be called where nothing may fail.
pub fn examine(log: [Call], leave_out: [Text] = []) -> Report {
  analyze(log, leave_out) catch e { panic("{e}") }
}

// Examines another log, and leaves out the sites that this report did.
pub fn analyze_like(report: Report, log: [Call]) -> Report {
  examine(log, report.left_out_sites.keys())
}

// The calls of each finding that has this fix.
pub fn groups(fix: Fix, log: [Call]) -> List<List<Size>> {
  analyze(log).findings.filter(finding => finding.fix == fix).map(finding => finding.calls)
}

pub fn breaches(report: Report, budget: Budget) -> List<Breach> {
  report.check(budget) catch OverBudget(e) { return e.breaches }
  []
}

// The last line of the report on these calls, when they're made in turn.
pub fn last_line(log: [Call]) -> Text {
  text = "{analyze(in_turn(log))}"
  text.lines().last() else panic("a report has a line of totals")
}

// What a test prints when its report is over budget.
pub fn failure_text(report: Report, budget: Budget) -> Text {
  report.check(budget) catch OverBudget(e) { return "{e}" }
  panic("the report is within its budget")
}
