// Sets aside the calls that aren't the program's own to fix, such as a framework's.

import ./call { Call }
import ./findings { Verdict }
import ./rules { are_left_out }

// Returns the listed sites that made a call, in the order of their first calls. So nothing else
// about the list can make a difference to a report.
pub fn find_left_out_sites(calls: [Call], listed: [Text]) -> Set<Text> {
  claim are_left_out(calls, listed, result)
  claim result.keys() == sites_met(calls, listed)

  names = Set.of(listed)
  var sites = Set<Text>()
  for position, call in calls {
    invariant sites.keys() == sites_met(calls[..position], listed)

    if names.has(call.site) { sites.add(call.site) }
  }

  sites
}

// A call that's left out is made just as it was, even if it's a reread. So no later pass takes it,
// starts a read with it or moves the reads that shared its wait.
pub fn leave_calls_alone(calls: [Call], left_out_sites: Set<Text>, edit verdicts: [Verdict]) {
  proved require verdicts.size == calls.size
  claim every at, verdict in verdicts {
    verdict == if left_out_sites.has(calls[at].site) { :leave_alone } else { (old verdicts)[at] }
  }

  for position, call in calls {
    if left_out_sites.has(call.site) { verdicts[position] = :leave_alone }
  }
}

// The listed sites, in the order that a walk through the log first meets them.
pub spec fn sites_met(calls: [Call], listed: [Text]) -> [Text] {
  last = calls.last() else return []
  before = sites_met(calls[..calls.size - 1], listed)
  if listed.has(last.site) and not before.has(last.site) { before + [last.site] } else { before }
}

pub proof fn like_lists_meet_same_sites(calls: [Call], one: [Text], other: [Text]) {
  require every call in calls { one.has(call.site) == other.has(call.site) }
  claim sites_met(calls, one) == sites_met(calls, other)

  if calls.size > 0 {
    like_lists_meet_same_sites(calls[..calls.size - 1], one, other)
  }
}
