// The terms for "Every fix is safe".

part of rules

// ## Anchors

pub spec fn are_anchored_at_first_calls(findings: [Finding]) -> Bool {
  every finding in findings {
    if finding.fix is :batch | :overlap { finding.calls.first() == finding.anchor }
  }
}

// ## Independence

pub spec fn join_only_independent_calls(calls: [Call], findings: [Finding]) -> Bool {
  every finding in findings {
    if finding.fix is :batch | :overlap { are_independent(calls, finding.calls) }
  }
}

pub spec fn are_independent(calls: [Call], positions: [Size]) -> Bool {
  every a in positions {
    every b in positions { not depends_on(calls, a, b) }
  }
}

// ## Writes

// A read only gets a fix if it overlapped no write to its data. A write is only ever batched, and
// only if it's marked and overlapped no other call to its data.
pub spec fn respect_writes(calls: [Call], findings: [Finding]) -> Bool {
  every finding in findings {
    every position in finding.calls {
      position < calls.size and calls[position].access == finding.access and match finding.access {
        :read => saw_same_data(calls, position, position)
        :write =>
          finding.fix is :batch and calls[position].is_batchable and ran_alone(calls, position)
      }
    }
  }
}

pub spec fn is_marked_write(call: Call) -> Bool { call.access is :write and call.is_batchable }

// Whether every other call to this one's data was over before it began, or began after it was over.
pub spec fn ran_alone(calls: [Call], position: Int) -> Bool {
  0 <= position < calls.size and every other in 0..calls.size {
    if other != position and share_data(calls[other], calls[position]) {
      is_before(calls, other, position) or is_before(calls, position, other)
    }
  }
}

// ## Locks

// Whether each lock was over before all of a finding's calls and its anchor, or began after them.
pub spec fn crosses_no_lock(calls: [Call], finding: Finding) -> Bool {
  every lock, call in calls {
    if is_lock(call) {
      every position in finding.calls {
        (is_before(calls, lock, finding.anchor) and is_before(calls, lock, position))
          or (is_before(calls, finding.anchor, lock) and is_before(calls, position, lock))
      }
    }
  }
}

// This is how README.md says to record a call that takes or releases a lock.
pub spec fn is_lock(call: Call) -> Bool {
  call.access is :write and not call.is_batchable and call.tables.size == 0
}

// ## All together

// The step in which each call is made, once the fixes are. Calls with the same step go together.
pub spec data Schedule { steps: [Int] }

pub spec fn can_all_be_made(calls: [Call], findings: [Finding]) -> Bool {
  opaque

  any schedule: Schedule {
    is_schedule(calls, findings, schedule) and keeps_every_row(calls, findings, schedule)
  }
}

// Each batch and each overlap is made in one step. A reread isn't made, so its original has to come
// before whatever needed it.
pub spec fn is_schedule(calls: [Call], findings: [Finding], schedule: Schedule) -> Bool {
  steps = schedule.steps
  meets_needs(calls, schedule) and every finding in findings {
    every position in finding.calls {
      max(position, finding.anchor) < calls.size and match finding.fix {
        :batch | :overlap => steps[position] == steps[finding.anchor]
        :reuse => every later in position + 1..calls.size {
          if needs_directly(calls[later], calls[position]) { steps[finding.anchor] < steps[later] }
        }
      }
    }
  }
}

// Whether each call comes in a later step than all that it needs.
pub spec fn meets_needs(calls: [Call], schedule: Schedule) -> Bool {
  schedule.steps.size == calls.size and every later in 0..calls.size {
    every earlier in 0..later {
      if needs_directly(calls[later], calls[earlier]) {
        schedule.steps[earlier] < schedule.steps[later]
      }
    }
  }
}
