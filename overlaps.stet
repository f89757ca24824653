// Finds the independent reads that could be started together.

import ./findings { Advice, Verdict, only_advised }
import ./schedule { begins_stage }

// Splits the undecided reads into runs, each of which could have started with its first read.
pub fn find_overlaps(ready: [Size], rounds: [Size], edit verdicts: [Verdict]) {
  proved require every verdict in verdicts {
    not (verdict is :advise(advice) and advice.fix is :overlap)
  }

  claim only_advised(old verdicts, verdicts, :overlap)
  claim were_ready(old verdicts, verdicts, ready)

  // A run only mixes rounds if nothing else reaches across its start.
  claim every at, verdict in verdicts {
    if verdict is :advise(advice) and advice.fix is :overlap and advice.anchor != at {
      rounds.get(at) == rounds.get(advice.anchor) or begins_stage(verdicts, advice.anchor)
    }
  }

  is_amid_batch = find_batch_spans(verdicts)
  var first: Size? = none
  for position in 0..verdicts.size {
    invariant if first is some(at) {
      at < position and verdicts[at] == :advise(Advice { fix: :overlap, anchor: at })
    }

    invariant every at, verdict in verdicts {
      if verdict is :advise(advice) and advice.fix is :overlap {
        advice.anchor <= at < position
          and first is some(latest)
          and advice.anchor <= latest
          and (at < latest or advice.anchor == latest)
          and (rounds.get(at) == rounds.get(advice.anchor) or not is_amid_batch[advice.anchor])
      }
    }

    if verdicts[position] is not :undecided { continue }

    // Amid a batch, one read could need it while another supplies it. Reads in one round can't.
    anchor = match first {
      some(at)
        if ready[position] <= at and (rounds[position] == rounds[at] or not is_amid_batch[at]) => at
      else => position
    }

    first = anchor
    verdicts[position] = :advise(Advice { fix: :overlap, anchor })
  }
}

// Says whether each call comes after the first call of some batch, and no later than its last.
fn find_batch_spans(verdicts: [Verdict]) -> List<Bool> {
  claim result.size == verdicts.size
  claim every position in 0..verdicts.size {
    result[position] or has_no_batch_across(verdicts, position)
  }

  var is_amid_batch = List.filled(verdicts.size, false), earliest_anchor = verdicts.size
  for position, verdict in reverse verdicts {
    invariant every at in position..verdicts.size {
      if verdicts[at] is :advise(advice) and advice.fix is :batch {
        earliest_anchor <= advice.anchor
      }
    }

    if verdict is :advise(advice) and advice.fix is :batch {
      earliest_anchor = min(earliest_anchor, advice.anchor)
    }

    is_amid_batch[position] = earliest_anchor < position
  }

  is_amid_batch
}

// Whether each call that was put in a run was ready when that run's first call started.
pub spec fn were_ready(before: [Verdict], after: [Verdict], ready: [Size]) -> Bool {
  after.size == before.size and every at in 0..after.size {
    if before[at] is :undecided and after[at] is :advise(advice) {
      (advice.anchor == at or (advice.anchor < at < ready.size and ready[at] <= advice.anchor))
        and after[advice.anchor] == after[at]
    }
  }
}

spec fn has_no_batch_across(verdicts: [Verdict], position: Size) -> Bool {
  every at in position..verdicts.size {
    if verdicts[at] is :advise(advice) and advice.fix is :batch { position <= advice.anchor }
  }
}
