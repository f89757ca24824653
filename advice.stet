// Gives each call its verdict, and says what's true of every call that's advised.

import ./batches
import ./call { Call }
import ./findings { Advice, Verdict }
import ./left_out
import ./needs
import ./overlaps
import ./rereads
import ./rules {
  are_one_kind, depends_on, have_no_write_between, is_marked_write, is_redundant, ran_alone,
  saw_same_data, started_together, was_ready,
}
import ./schedule
import ./timeline { are_ends }
import ./versions
import ./waves
import ./writes

pub fn find_verdicts(calls: [Call], ends: [Size], left_out_sites: Set<Text>) -> List<Verdict> {
  proved require are_ends(calls, ends)
  claim result.size == calls.size
  claim every at, verdict in result {
    if verdict is :advise(advice) { is_sound(calls, result, at, advice) }
  }

  claim every at, verdict in result {
    if left_out_sites.has(calls[at].site) { verdict is :leave_alone }
  }

  claim every a in 0..result.size {
    every b in 0..a {
      if result[a] is :advise(advice) and advice.fix is not :reuse and result[b] == result[a] {
        not depends_on(calls, a, b)
      }
    }
  }

  claim every at, verdict in result {
    if verdict is :advise(advice) and advice.fix is :overlap and advice.anchor != at {
      every other in 0..result.size {
        if started_together(calls, at, other) {
          result[other] == verdict or waves.is_reread(result, other)
        }
      }
    }
  }

  claim schedule.has_steps(calls, result)

  depths = needs.find_depths(calls)

  // A call goes to the first of these that can save it, since an earlier fix saves more work.
  var verdicts = rereads.find_rereads(calls, versions.find_versions(calls, ends))
  writes.find_batchable_writes(calls, ends, edit verdicts)
  left_out.leave_calls_alone(calls, left_out_sites, edit verdicts)
  batches.find_batches(calls, depths, edit verdicts)
  overlaps.find_overlaps(ends, needs.find_ready_positions(calls, ends), depths, edit verdicts)
  proof schedule.find_steps(calls, depths, verdicts)
  verdicts
}

pub spec fn is_sound(calls: [Call], verdicts: [Verdict], at: Int, advice: Advice) -> Bool {
  advice.anchor <= at < min(calls.size, verdicts.size)
    and match calls[at].access {
      :read => saw_same_data(calls, at, at)
      :write => advice.fix is :batch and is_marked_write(calls[at]) and ran_alone(calls, at)
    }
    and match advice.fix {
      :reuse => is_redundant(calls, advice.anchor, at)
        and not (verdicts[advice.anchor] is :advise(other) and other.fix is :reuse)
      :batch => verdicts[advice.anchor] == verdicts[at] and are_one_kind(calls, advice.anchor, at)
      :overlap => verdicts[advice.anchor] == verdicts[at]
        and (at == advice.anchor or was_ready(calls, at, advice.anchor))
    }
}

// A write between two calls to its data would make the later one need the earlier.
pub proof fn no_write_is_between(calls: [Call], a: Int, b: Int) {
  require 0 <= a < calls.size, 0 <= b < calls.size, a != b
  require not depends_on(calls, a, b), not depends_on(calls, b, a)
  require saw_same_data(calls, a, a) or ran_alone(calls, a)
  require saw_same_data(calls, b, b) or ran_alone(calls, b)
  claim have_no_write_between(calls, a, b)
}
