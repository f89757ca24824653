// The terms for "A batch is safe".

part of rules

pub spec fn batches_are_of_one_kind(calls: [Call], findings: [Finding]) -> Bool {
  every finding in findings {
    if finding.fix is :batch {
      every position in finding.calls { are_one_kind(calls, finding.anchor, position) }
    }
  }
}

pub spec fn are_one_kind(calls: [Call], a: Int, b: Int) -> Bool {
  0 <= a < calls.size
    and 0 <= b < calls.size
    and calls[a].site == calls[b].site
    and calls[a].shape == calls[b].shape
    and calls[a].access == calls[b].access
    and calls[a].tables == calls[b].tables
}

pub spec fn batches_span_no_write(calls: [Call], findings: [Finding]) -> Bool {
  every finding in findings {
    if finding.fix is :batch {
      every position in finding.calls {
        every other in finding.calls {
          other == position or have_no_write_between(calls, other, position)
        }
      }
    }
  }
}

// Whether every write to the data of both calls was over before both, or began after both.
pub spec fn have_no_write_between(calls: [Call], a: Int, b: Int) -> Bool {
  0 <= a < calls.size and 0 <= b < calls.size and every write in 0..calls.size {
    if writes_data_of(calls[write], calls[a]) and writes_data_of(calls[write], calls[b]) {
      (is_before(calls, write, a) and is_before(calls, write, b))
        or (is_before(calls, a, write) and is_before(calls, b, write))
    }
  }
}
