// The claims for README.md's promise "No other effect", which compares two reports.

import ./left_out
import ./roundtrips { Call, analyze }

// If no call is left out, the report is the same as with no list.
pub fn idle_sites_change_nothing(log: [Call], leave_out: [Text]) -> Bool {
  require every call in log { not leave_out.has(call.site) }
  claim if succeeds { result }

  analyze(log, leave_out) == analyze(log)
}

// A list's order, its repeats and its sites that made no call make no difference.
pub fn like_lists_give_one_report(log: [Call], one: [Text], other: [Text]) -> Bool {
  require every call in log { one.has(call.site) == other.has(call.site) }
  claim if succeeds { result }

  first = analyze(log, one)
  proof left_out.like_lists_meet_same_sites(first.calls, one, other)
  first == analyze(log, other)
}
