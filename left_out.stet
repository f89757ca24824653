// Sets aside the calls that aren't the program's own to fix, such as a framework's.

import ./call { Call }
import ./findings { Verdict }
import ./rules { are_left_out }

// Returns the listed sites that made a call, in the order of their first calls. So nothing else
// about the list can make a difference to a report.
pub fn find_left_out_sites(calls: [Call], listed: [Text]) -> Set<Text> {
  claim are_left_out(calls, listed, result)

  names = Set.of(listed)
  var sites = Set<Text>()
  for call in calls {
    if names.has(call.site) { sites.add(call.site) }
  }

  sites
}

// A call that's left out is made just as it was, even if it's a reread. So no later pass takes it,
// starts a read with it or moves the reads that shared its wait.
pub fn leave_calls_alone(calls: [Call], left_out_sites: Set<Text>, edit verdicts: [Verdict]) {
  proved require verdicts.size == calls.size
  claim every at, verdict in verdicts {
    verdict == if left_out_sites.has(calls[at].site) { :leave_alone } else { (old verdicts)[at] }
  }

  for position, call in calls {
    if left_out_sites.has(call.site) { verdicts[position] = :leave_alone }
  }
}
