// Finds the calls that were started together. They shared one wait, which is only saved if they all
// move.

import ./findings { Verdict }
import ./rules { is_ascending }

// Splits the log wherever a call had ended. Rereads are skipped, since they won't be made.
pub fn find_waves(ends: [Size], verdicts: [Verdict]) -> List<List<Size>> {
  claim every wave in result { is_whole_wave(ends, verdicts, wave) }

  var waves = List<List<Size>>(), from: Size = 0
  for to in ends.sorted() {
    invariant from == 0 or ends.has(from)

    var wave = List<Size>()
    for position in from..to {
      invariant every at in wave { from <= at < position } and is_ascending(wave)
      invariant every at in from..position { wave.has(at) or is_reread(verdicts, at) }

      if not (verdicts[position] is :advise(advice) and advice.fix is :reuse) {
        wave.push(position)
      }
    }

    if not wave.is_empty() { waves.push(wave) }
    from = to
  }

  waves
}

pub spec fn is_reread(verdicts: [Verdict], at: Int) -> Bool {
  verdicts.get(at) is some(:advise(advice)) and advice.fix is :reuse
}

// Whether no call ended between the starts of these two.
pub spec fn share_a_wave(ends: [Size], a: Int, b: Int) -> Bool {
  every end in ends { (end <= a) == (end <= b) }
}

pub spec fn is_whole_wave(ends: [Size], verdicts: [Verdict], wave: [Size]) -> Bool {
  is_ascending(wave) and every at in wave {
    every other in 0..verdicts.size {
      if share_a_wave(ends, at, other) { wave.has(other) or is_reread(verdicts, other) }
    }
  }
}
