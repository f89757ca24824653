// Each call gets one verdict, and the calls that share a verdict make up a finding. That's what
// keeps a call from being counted twice.

import ./rules { counts_calls_once, is_ascending, share_no_calls }

// - reuse: The calls repeat an earlier read, and could use its result.
// - batch: The calls fetch one item each, and could be one call.
// - overlap: The calls are independent but waited for each other, and could be started together.
pub type Fix = reuse | batch | overlap

pub data Advice { fix: Fix, anchor: Size }

// A call that's `undecided` is a read that could be moved, and that no fix has taken yet.
pub type Verdict = leave_alone | undecided | advise(Advice)

// One fix, and the calls that it's for.
pub data Finding {
  fix: Fix,
  // For a reuse, the read whose result should be reused. Otherwise the first of the calls.
  anchor: Size,
  // The calls that the fix is for, in order. None of them is in any other finding.
  calls: List<Size>,
  // Those of the calls whose round trips the fix would save.
  saved: List<Size>,
}

// Returns the findings in the order of their first calls.
pub fn gather_findings(verdicts: [Verdict], ends: [Size]) -> List<Finding> {
  claim every finding in result {
    are_advised(verdicts, finding.calls, finding.fix, finding.anchor)
  }

  claim every finding in result { counts_calls_once(finding) and finding.calls.size > 0 }
  claim share_no_calls(result)

  var groups = Map<Advice, List<Size>>()
  for position, verdict in verdicts {
    invariant every advice, members in groups {
      are_advised(verdicts, members, advice.fix, advice.anchor)
        and is_ascending(members)
        and every member in members { member < position }
    }

    if verdict is :advise(advice) { groups.get_or_insert(advice, []).push(position) }
  }

  var findings = List<Finding>()
  for advice, members in groups {
    invariant every finding in findings {
      not _rest.has(Advice { fix: finding.fix, anchor: finding.anchor })
    }

    saved = match advice.fix {
      :reuse => members
      :batch => members[1..]
      :overlap => find_waits(members, ends)
    }

    if saved.is_empty() { continue }
    findings.push(Finding { fix: advice.fix, anchor: advice.anchor, calls: members, saved })
  }

  findings
}

// Finds the most calls of a group that ran one after another, and returns one call for each wait
// between them. Calls that already ran side by side have no wait to save.
fn find_waits(members: [Size], ends: [Size]) -> List<Size> {
  proved require is_ascending(members)
  claim is_ascending(result) and every position in result { members.has(position) }

  var waits = List<Size>(), earliest_end = ends[members[0]]
  for index in 1..members.size {
    position = members[index]
    if position >= earliest_end {
      waits.push(position)
      earliest_end = ends[position]
    } else {
      earliest_end = min(earliest_end, ends[position])
    }
  }

  waits
}

pub spec fn are_advised(verdicts: [Verdict], positions: [Size], fix: Fix, anchor: Int) -> Bool {
  every position in positions {
    position < verdicts.size
      and verdicts[position] is :advise(advice)
      and advice.fix == fix
      and advice.anchor == anchor
  }
}

// Whether a pass changed only undecided verdicts, and only to advise this fix.
pub spec fn only_advised(before: [Verdict], after: [Verdict], fix: Fix) -> Bool {
  after.size == before.size and every position in 0..before.size {
    after[position] == before[position]
      or (before[position] is :undecided
        and after[position] is :advise(advice)
        and advice.fix == fix)
  }
}
