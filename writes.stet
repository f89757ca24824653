// Finds the writes that a batch may take.

import ./call { Call }
import ./findings { Verdict }
import ./peaks { Peaks }
import ./rules { is_marked_write, ran_alone }
import ./timeline { are_ends, find_next_among }

// A marked write is only moved if nothing else touched its data while it ran, since the log can't
// say which of two such calls came first.
pub fn find_batchable_writes(calls: [Call], ends: [Size], edit verdicts: [Verdict]) {
  proved require are_ends(calls, ends) and verdicts.size == calls.size
  claim every at, verdict in verdicts {
    verdict == (old verdicts)[at]
      or (verdict is :batchable_write and is_marked_write(calls[at]) and ran_alone(calls, at))
  }

  // A log with no marks needn't pay for these passes.
  if not calls.any(is_marked) { return }

  next_calls = find_next_among(calls, _ => true)
  var earlier_ends = Peaks.new()
  for position, call in calls {
    if is_marked(call)
        and earlier_ends.highest(call) <= position
        and ends[position] <= next_calls[position] {
      verdicts[position] = :batchable_write
    }

    earlier_ends.note(call, ends[position])
  }
}

// The claims use `is_marked_write`, which is kept apart so that one slip can't change both.
fn is_marked(call: Call) -> Bool { call.access is :write and call.is_batchable }
