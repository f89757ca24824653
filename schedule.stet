// Proves that all of a report's fixes can be made together, by giving each call a step to be made
// in. None of this is compiled.
//
// The log is split into stages wherever no batch reaches across, and each call is made in the stage
// of its leader. Within a stage, calls go in order of their depths. An overlap that begins a stage
// may mix depths, but it needs nothing from that stage, so it goes first.

import ./call { Call }
import ./findings { Finding, Verdict, are_advised }
import ./needs { are_depths }
import ./rules { Schedule, is_redundant, is_schedule, is_well_formed, needs_directly, was_ready }

// The first call of the batch or overlap that a call is in, or else the call itself.
pub spec fn leader(verdicts: [Verdict], at: Int) -> Int {
  if verdicts.get(at) is some(:advise(advice)) and advice.fix is not :reuse {
    advice.anchor
  } else {
    at
  }
}

// Whether no batch has calls both before this position and from it on.
pub spec fn begins_stage(verdicts: [Verdict], position: Int) -> Bool {
  every at in max(position, 0)..verdicts.size {
    if verdicts[at] is :advise(advice) and advice.fix is :batch { position <= advice.anchor }
  }
}

pub spec fn goes_first(verdicts: [Verdict], at: Int) -> Bool {
  verdicts.get(at) is some(:advise(advice))
    and advice.fix is :overlap
    and begins_stage(verdicts, advice.anchor)
}

// Whether each call can be made along with its leader.
pub spec fn follow_leaders(calls: [Call], depths: [Size], verdicts: [Verdict]) -> Bool {
  depths.size == calls.size and verdicts.size == calls.size and every at in 0..calls.size {
    first = leader(verdicts, at)
    first == at
      or (0 <= first < at
        and verdicts[first] == verdicts[at]
        and (goes_first(verdicts, at) or depths[first] == depths[at])
        and verdicts[at] is :advise(advice)
        and (advice.fix is :batch or was_ready(calls, at, first)))
  }
}

// The position at which a call's stage begins.
spec fn stage(verdicts: [Verdict], at: Int) -> Int {
  decreases max(at, 0)
  claim 0 <= result <= max(at, 0)
  claim result == 0 or begins_stage(verdicts, result)
  claim every position in result + 1..=at { not begins_stage(verdicts, position) }

  if at <= 0 { 0 } else if begins_stage(verdicts, at) { at } else { stage(verdicts, at - 1) }
}

// A depth is a Size, so a stage has room for any of them.
spec fn step(depths: [Size], verdicts: [Verdict], at: Int) -> Int {
  stage(verdicts, leader(verdicts, at)) * (1 << 57)
    + if goes_first(verdicts, at) { 0 } else { depths.get(at) else 0 }
}

// Whether there are steps that rise along each need, and that each call shares with its leader.
pub spec fn has_steps(calls: [Call], verdicts: [Verdict]) -> Bool {
  opaque

  any schedule: Schedule { fits(calls, verdicts, schedule) }
}

pub spec fn fits(calls: [Call], verdicts: [Verdict], schedule: Schedule) -> Bool {
  rules.meets_needs(calls, schedule) and every at in 0..calls.size {
    0 <= leader(verdicts, at) <= at and schedule.steps[at] == schedule.steps[leader(verdicts, at)]
  }
}

pub proof fn find_steps(calls: [Call], depths: [Size], verdicts: [Verdict]) {
  require follow_leaders(calls, depths, verdicts), are_depths(calls, depths)
  claim has_steps(calls, verdicts)

  steps = range_list(0, calls.size).map(at => step(depths, verdicts, at))

  // A call shares a depth with its leader, unless both go first.
  prove every at in 0..calls.size { steps[at] == steps[leader(verdicts, at)] }

  // A need is in an earlier stage, or at a lesser depth in the same one.
  prove rules.meets_needs(calls, Schedule { steps })
}

pub proof fn steps_suit_findings(calls: [Call], verdicts: [Verdict], findings: [Finding]) {
  require has_steps(calls, verdicts), verdicts.size == calls.size
  require every call in calls { is_well_formed(call) }
  require every finding in findings {
    are_advised(verdicts, finding.calls, finding.fix, finding.anchor)
  }

  require every finding in findings {
    if finding.fix is :reuse {
      every at in finding.calls { is_redundant(calls, finding.anchor, at) }
    }
  }

  claim rules.can_all_be_made(calls, findings)
}
