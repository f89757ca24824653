// Each call gets one verdict, and the calls that share a verdict make up a finding. That's what
// keeps a call from being counted twice.

import ./call { Access, Call }
import ./rules { counts_calls_once, has_exact_saving, is_ascending, is_still_made, share_no_calls }
import ./timeline { are_ends }
import ./waits { find_waits }

// - reuse: The calls repeat an earlier read, and could use its result.
// - batch: The calls read or write one item each, and could be one call.
// - overlap: The calls are independent but waited for each other, and could be started together.
pub type Fix = reuse | batch | overlap

pub data Advice { fix: Fix, anchor: Size }

// A `movable_read` may be batched or overlapped, and a `batchable_write` may only be batched. No
// fix has taken either yet.
pub type Verdict = leave_alone | movable_read | batchable_write | advise(Advice)

// One fix, and the calls that it's for.
pub data Finding {
  fix: Fix,
  // Whether the calls are reads or writes. Only a batch can be of writes.
  access: Access = :read,
  // For a reuse, the read whose result should be reused. Otherwise the first of the calls.
  anchor: Size,
  // The calls that the fix is for, in order. None of them is in any other finding.
  calls: List<Size>,
  // Those of the calls whose round trips the fix would save.
  saved: List<Size>,
}

// Returns the findings in the order of their first calls.
pub fn gather_findings(calls: [Call], verdicts: [Verdict], ends: [Size]) -> List<Finding> {
  proved require are_ends(calls, ends) and verdicts.size == calls.size
  claim every finding in result {
    are_advised(verdicts, finding.calls, finding.fix, finding.anchor)
  }

  claim every finding in result { counts_calls_once(finding) and finding.calls.size > 0 }
  claim every finding in result { finding.access == calls[finding.calls[0]].access }
  claim every finding in result { has_exact_saving(calls, finding) }
  claim every finding in result {
    has_all_advised(verdicts, finding.calls, finding.fix, finding.anchor)
  }

  claim share_no_calls(result)
  claim every position, verdict in verdicts {
    if verdict is :advise(advice) and advice.fix is :reuse { not is_still_made(result, position) }
  }

  var groups = Map<Advice, List<Size>>()
  for position, verdict in verdicts {
    invariant every advice, members in groups {
      are_advised(verdicts, members, advice.fix, advice.anchor)
        and is_ascending(members)
        and every member in members { member < position }
    }

    invariant every at in 0..position {
      if verdicts[at] is :advise(advice) { groups.get(advice) is some(members) and members.has(at) }
    }

    if verdict is :advise(advice) { groups.get_or_insert(advice, []).push(position) }
  }

  var findings = List<Finding>()
  for advice, members in groups {
    invariant every finding in findings {
      not _rest.has(Advice { fix: finding.fix, anchor: finding.anchor })
    }

    invariant every position, verdict in verdicts {
      if verdict is :advise(given) and given.fix is :reuse {
        _rest.has(given) or not is_still_made(findings, position)
      }
    }

    saved = match advice.fix {
      :reuse => members
      :batch => members[1..]
      :overlap => find_waits(calls, ends, members)
    }

    // `find_overlaps` starts an overlap at each read that stays where it is. One that no other read
    // joined saves nothing, so it isn't a finding.
    if saved.is_empty() { continue }

    access = calls[members[0]].access
    findings.push(Finding { fix: advice.fix, access, anchor: advice.anchor, calls: members, saved })
  }

  findings
}

pub spec fn are_advised(verdicts: [Verdict], positions: [Size], fix: Fix, anchor: Int) -> Bool {
  every position in positions {
    position < verdicts.size
      and verdicts[position] is :advise(advice)
      and advice.fix == fix
      and advice.anchor == anchor
  }
}

pub spec fn has_all_advised(verdicts: [Verdict], positions: [Size], fix: Fix, anchor: Int) -> Bool {
  every position, verdict in verdicts {
    if verdict is :advise(advice) and advice.fix == fix and advice.anchor == anchor {
      positions.has(position)
    }
  }
}

pub spec fn may_take(fix: Fix, verdict: Verdict) -> Bool {
  verdict is :movable_read or (verdict is :batchable_write and fix is :batch)
}

// Whether a pass changed only the verdicts that this fix may take, and only to advise it.
pub spec fn only_advised(before: [Verdict], after: [Verdict], fix: Fix) -> Bool {
  after.size == before.size and every position in 0..before.size {
    after[position] == before[position]
      or (may_take(fix, before[position])
        and after[position] is :advise(advice)
        and advice.fix == fix)
  }
}
