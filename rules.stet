// The terms that the package's claims are written in. They're never compiled, and they call none of
// the code that they judge.

import ./findings { Finding }

pub spec fn is_ascending(positions: [Size]) -> Bool {
  every i in 0..positions.size {
    every j in 0..i { positions[j] < positions[i] }
  }
}

// A finding lists each of its calls once, and saves at most one round trip for each.
pub spec fn counts_calls_once(finding: Finding) -> Bool {
  is_ascending(finding.calls)
    and is_ascending(finding.saved)
    and every position in finding.saved { finding.calls.has(position) }
}

pub spec fn share_no_calls(findings: [Finding]) -> Bool {
  every i in 0..findings.size {
    every j in 0..i {
      every position in findings[i].calls { not findings[j].calls.has(position) }
    }
  }
}
