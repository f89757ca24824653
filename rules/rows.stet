// The terms for the promises about single rows. They mustn't use `share_data`, even by way of
// another term, so that those promises hold whether or not it's right.

part of rules

pub spec fn may_touch(call: Call, row: Row) -> Bool {
  call.tables.size == 0
    or call.rows.has(row)
    or (call.tables.has(row.table) and not any named in call.rows { named.table == row.table })
}

pub spec fn may_write_row_of(write: Call, other: Call) -> Bool {
  write.access is :write and any row: Row { may_touch(write, row) and may_touch(other, row) }
}

pub spec fn reused_rows_were_unchanged(calls: [Call], findings: [Finding]) -> Bool {
  every finding in findings {
    if finding.fix is :reuse {
      every position in finding.calls { rows_were_unchanged(calls, finding.anchor, position) }
    }
  }
}

// Whether no write that may have touched one of a reread's rows ran between its original's start
// and the end of both.
pub spec fn rows_were_unchanged(calls: [Call], original: Int, repeat: Int) -> Bool {
  0 <= original < repeat < calls.size and every write in 0..calls.size {
    if may_write_row_of(calls[write], calls[repeat]) {
      is_before(calls, write, original)
        or (is_before(calls, original, write) and is_before(calls, repeat, write))
    }
  }
}

// Whether each row gets its writes in the same order, and each read is made after the same writes
// to its rows. A reread gets what its original saw.
pub spec fn keeps_every_row(calls: [Call], findings: [Finding], schedule: Schedule) -> Bool {
  (every position in 0..calls.size { sees_same_writes(calls, schedule, position, position) })
    and every finding in findings {
      if finding.fix is :reuse {
        every position in finding.calls {
          sees_same_writes(calls, schedule, position, finding.anchor)
        }
      }
    }
}

// Whether the writes to a call's rows stay on the side of it that they were on, if it's answered in
// the step of the source.
pub spec fn sees_same_writes(
  calls: [Call],
  schedule: Schedule,
  position: Int,
  source: Int,
) -> Bool {
  steps = schedule.steps
  0 <= source <= position < calls.size <= steps.size and every write in 0..calls.size {
    if write != position and may_write_row_of(calls[write], calls[position]) {
      if write < position { steps[write] < steps[source] } else { steps[source] < steps[write] }
    }
  }
}
