// Finds the independent reads that could be started together.

import ./anchors { Anchors }
import ./findings { Advice, Verdict, only_advised }
import ./schedule { begins_stage }
import ./waves { find_waves, is_reread, share_a_wave }

// Has each wave of movable reads start with an earlier read that it waited for and needn't have.
// If there's none, its reads stay where they are, and later waves may start with them.
pub fn find_overlaps(ends: [Size], ready: [Size], depths: [Size], edit verdicts: [Verdict]) {
  proved require every at, end in ends { at < end }
  claim only_advised(old verdicts, verdicts, :overlap)
  claim were_ready(old verdicts, verdicts, ready)
  claim moved_in_waves(old verdicts, verdicts, ends)

  // An overlap only mixes depths if no batch reaches across its start.
  claim every at, verdict in verdicts {
    if (old verdicts)[at] is :movable_read and verdict is :advise(advice) {
      depths.get(at) == depths.get(advice.anchor) or begins_stage(verdicts, advice.anchor)
    }
  }

  is_amid_batch = find_batch_spans(verdicts)
  var anchors = Anchors.new()
  for wave in find_waves(ends, verdicts) {
    invariant only_advised(old verdicts, verdicts, :overlap)
    invariant are_anchors(anchors, verdicts, depths, is_amid_batch)
    invariant were_ready(old verdicts, verdicts, ready)
    invariant moved_in_waves(old verdicts, verdicts, ends)

    can_move = wave.all(at => verdicts[at] is :movable_read)
    if can_move and find_anchor(anchors, ends, ready, depths, wave) is some(anchor) {
      spec before = verdicts
      for index, at in wave {
        invariant verdicts.size == before.size and every other in 0..verdicts.size {
          verdicts[other]
            == if wave[..index].has(other) {
              :advise(Advice { fix: :overlap, anchor })
            } else {
              before[other]
            }
        }

        verdicts[at] = :advise(Advice { fix: :overlap, anchor })
      }

      continue
    }

    for at in wave {
      invariant are_anchors(anchors, verdicts, depths, is_amid_batch)
      invariant moved_in_waves(old verdicts, verdicts, ends)
      invariant keep_depths(old verdicts, verdicts, depths, is_amid_batch)

      if verdicts[at] is not :movable_read { continue }

      // A finding is the calls that share a verdict, so a read that stays is given the verdict that
      // any later wave would get by joining it. If none does, `gather_findings` drops it.
      verdicts[at] = :advise(Advice { fix: :overlap, anchor: at })

      // Amid a batch, one read could need it while another supplies it. Reads at one depth can't.
      anchors.add(ends, at, if is_amid_batch[at] { depths[at] } else { none })
    }
  }
}

// Finds a read that a wave waited for, and that all of the wave could have started with.
fn find_anchor(
  anchors: Anchors,
  ends: [Size],
  ready: [Size],
  depths: [Size],
  wave: [Size],
) -> Size? {
  claim if result is some(anchor) {
    every at in wave {
      at < min(ready.size, depths.size)
        and ready[at] <= anchor < ends.size
        and ends[anchor] <= wave[0]
        and (anchors.has(anchor, none) or anchors.has(anchor, depths[at]))
    }
  }

  wave_ready = wave.map(at => ready[at]).max() else panic("no wave is empty")
  wave_depths = wave.map(at => depths[at])
  depth = if wave_depths.all(other => other == wave_depths[0]) { wave_depths[0] } else { none }
  anchors.find(ends, wave_ready, wave[0], depth)
}

// Says whether each call comes after the first call of some batch, and no later than its last.
fn find_batch_spans(verdicts: [Verdict]) -> List<Bool> {
  claim result.size == verdicts.size
  claim every position in 0..verdicts.size { result[position] or begins_stage(verdicts, position) }

  var is_amid_batch = List.filled(verdicts.size, false), earliest_anchor = verdicts.size
  for position, verdict in reverse verdicts {
    invariant every at in position..verdicts.size {
      if verdicts[at] is :advise(advice) and advice.fix is :batch {
        earliest_anchor <= advice.anchor
      }
    }

    if verdict is :advise(advice) and advice.fix is :batch {
      earliest_anchor = min(earliest_anchor, advice.anchor)
    }

    is_amid_batch[position] = earliest_anchor < position
  }

  is_amid_batch
}

// Whether each call that was put in an overlap was ready when its first call started.
pub spec fn were_ready(before: [Verdict], after: [Verdict], ready: [Size]) -> Bool {
  after.size == before.size and every at in 0..after.size {
    if before[at] is :movable_read and after[at] is :advise(advice) {
      (advice.anchor == at or (advice.anchor < at < ready.size and ready[at] <= advice.anchor))
        and after[advice.anchor] == after[at]
    }
  }
}

// Whether each call that was moved took the rest of its wave along.
pub spec fn moved_in_waves(before: [Verdict], after: [Verdict], ends: [Size]) -> Bool {
  after.size == before.size and every at in 0..after.size {
    if before[at] is :movable_read and after[at] is :advise(advice) and advice.anchor != at {
      every other in 0..after.size {
        if share_a_wave(ends, at, other) { after[other] == after[at] or is_reread(before, other) }
      }
    }
  }
}

spec fn keep_depths(
  before: [Verdict],
  after: [Verdict],
  depths: [Size],
  is_amid_batch: [Bool],
) -> Bool {
  after.size == before.size and every at in 0..after.size {
    if before[at] is :movable_read and after[at] is :advise(advice) {
      depths.get(at) == depths.get(advice.anchor) or is_amid_batch.get(advice.anchor) == false
    }
  }
}

spec fn are_anchors(
  anchors: Anchors,
  verdicts: [Verdict],
  depths: [Size],
  is_amid_batch: [Bool],
) -> Bool {
  every at: Size {
    every depth: Size? {
      if anchors.has(at, depth) {
        verdicts.get(at) == :advise(Advice { fix: :overlap, anchor: at })
          and if depth is none { is_amid_batch.get(at) == false } else { depths.get(at) == depth }
      }
    }
  }
}
