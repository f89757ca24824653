// The terms for "A reuse is safe".

part of rules

pub spec fn reuses_are_redundant(calls: [Call], findings: [Finding]) -> Bool {
  every finding in findings {
    if finding.fix is :reuse {
      every position in finding.calls { is_redundant(calls, finding.anchor, position) }
    }
  }
}

pub spec fn is_redundant(calls: [Call], original: Int, repeat: Int) -> Bool {
  0 <= original < repeat < calls.size
    and are_identical_reads(calls[original], calls[repeat])
    and saw_same_data(calls, original, repeat)
}

pub spec fn are_identical_reads(a: Call, b: Call) -> Bool {
  a.access is :read
    and b.access is :read
    and a.shape == b.shape
    and a.tables == b.tables
    and a.rows == b.rows
    and a.arguments == b.arguments
    and a.returned_keys == b.returned_keys
}

pub spec fn originals_are_still_made(findings: [Finding]) -> Bool {
  every finding in findings {
    if finding.fix is :reuse { is_still_made(findings, finding.anchor) }
  }
}

// Only a reuse drops a call. A batch or an overlap still fetches what each of its calls did.
pub spec fn is_still_made(findings: [Finding], position: Size) -> Bool {
  every finding in findings {
    if finding.fix is :reuse { not finding.calls.has(position) }
  }
}
