// Finds the independent reads that could be started together.

import ./anchors { Anchors }
import ./findings { Advice, Verdict, only_advised }
import ./schedule { begins_stage }

// Has each undecided read start with an earlier one that it waited for and needn't have. If there's
// none, it stays where it is, and later reads may start with it.
pub fn find_overlaps(ends: [Size], ready: [Size], rounds: [Size], edit verdicts: [Verdict]) {
  claim only_advised(old verdicts, verdicts, :overlap)
  claim were_ready(old verdicts, verdicts, ready)

  // An overlap only mixes rounds if no batch reaches across its start.
  claim every at, verdict in verdicts {
    if (old verdicts)[at] is :undecided and verdict is :advise(advice) {
      rounds.get(at) == rounds.get(advice.anchor) or begins_stage(verdicts, advice.anchor)
    }
  }

  // Amid a batch, one read could need it while another supplies it. Reads in one round can't.
  is_amid_batch = find_batch_spans(verdicts)
  var for_any_round = Anchors.new(), by_round = Map<Size, Anchors>()
  for position in 0..verdicts.size {
    invariant only_advised(old verdicts, verdicts, :overlap)
    invariant every at in position..verdicts.size { verdicts[at] == (old verdicts)[at] }
    invariant every at in for_any_round.positions {
      at < position and is_anchor(verdicts, at) and not is_amid_batch[at]
    }

    invariant every round, anchors in by_round {
      every at in anchors.positions {
        at < position and is_anchor(verdicts, at) and rounds.get(at) == round
      }
    }

    invariant were_ready(old verdicts, verdicts, ready)
    invariant every at, verdict in verdicts {
      if (old verdicts)[at] is :undecided and verdict is :advise(advice) {
        rounds.get(at) == rounds.get(advice.anchor) or not is_amid_batch[advice.anchor]
      }
    }

    if verdicts[position] is not :undecided { continue }

    anchor = for_any_round.first_between(ends, ready[position], position)
      else by_round.get(rounds[position])?.first_between(ends, ready[position], position)

    verdicts[position] = :advise(Advice { fix: :overlap, anchor: anchor else position })
    if anchor is not none { continue }

    if is_amid_batch[position] {
      by_round.get_or_insert_by(rounds[position], () => Anchors.new()).add(ends, position)
    } else {
      for_any_round.add(ends, position)
    }
  }
}

// Says whether each call comes after the first call of some batch, and no later than its last.
fn find_batch_spans(verdicts: [Verdict]) -> List<Bool> {
  claim result.size == verdicts.size
  claim every position in 0..verdicts.size { result[position] or begins_stage(verdicts, position) }

  var is_amid_batch = List.filled(verdicts.size, false), earliest_anchor = verdicts.size
  for position, verdict in reverse verdicts {
    invariant every at in position..verdicts.size {
      if verdicts[at] is :advise(advice) and advice.fix is :batch {
        earliest_anchor <= advice.anchor
      }
    }

    if verdict is :advise(advice) and advice.fix is :batch {
      earliest_anchor = min(earliest_anchor, advice.anchor)
    }

    is_amid_batch[position] = earliest_anchor < position
  }

  is_amid_batch
}

// Whether each call that was put in an overlap was ready when its first call started.
pub spec fn were_ready(before: [Verdict], after: [Verdict], ready: [Size]) -> Bool {
  after.size == before.size and every at in 0..after.size {
    if before[at] is :undecided and after[at] is :advise(advice) {
      (advice.anchor == at or (advice.anchor < at < ready.size and ready[at] <= advice.anchor))
        and after[advice.anchor] == after[at]
    }
  }
}

spec fn is_anchor(verdicts: [Verdict], at: Size) -> Bool {
  verdicts.get(at) == :advise(Advice { fix: :overlap, anchor: at })
}
