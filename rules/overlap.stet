// The terms for "An overlap is safe".

part of rules

pub spec fn overlaps_were_ready(calls: [Call], findings: [Finding]) -> Bool {
  every finding in findings {
    if finding.fix is :overlap {
      every position in finding.calls {
        position == finding.anchor or was_ready(calls, position, finding.anchor)
      }
    }
  }
}

// Whether all that one call needs was over when another started.
pub spec fn was_ready(calls: [Call], position: Int, other: Int) -> Bool {
  0 <= position < calls.size and every earlier in 0..position {
    if needs_directly(calls[position], calls[earlier]) { is_before(calls, earlier, other) }
  }
}

pub spec fn overlaps_leave_none_waiting(calls: [Call], findings: [Finding]) -> Bool {
  every finding in findings {
    if finding.fix is :overlap {
      every position in finding.calls {
        position == finding.anchor or leaves_none_waiting(calls, findings, finding, position)
      }
    }
  }
}

// Whether a fix that takes this call leaves none of those that it was started with to wait.
pub spec fn leaves_none_waiting(
  calls: [Call],
  findings: [Finding],
  finding: Finding,
  position: Int,
) -> Bool {
  every other in 0..calls.size {
    if started_together(calls, position, other) and is_still_made(findings, other) {
      finding.calls.has(other)
    }
  }
}

// Whether two calls were started together, which is to say after the same calls were over.
pub spec fn started_together(calls: [Call], a: Int, b: Int) -> Bool {
  every other in 0..calls.size { is_before(calls, other, a) == is_before(calls, other, b) }
}
