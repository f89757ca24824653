// Finds the fan-outs: reads or marked writes of one shape, from one site, that could be sent as a
// single call.

import ./call { Access, Call }
import ./findings { Advice, Verdict, may_take, only_advised }
import ./rules { are_one_kind }

// Keeping a batch at one depth also keeps two batches from each needing the other.
type Kind { site: Text, shape: Text, access: Access, tables: List<Text>, depth: Size }

pub fn find_batches(calls: [Call], depths: [Size], edit verdicts: [Verdict]) {
  claim only_advised(old verdicts, verdicts, :batch)
  claim match_their_firsts(calls, depths, old verdicts, verdicts)

  var firsts = Map<Kind, Size>()
  for position, call in calls {
    invariant only_advised(old verdicts, verdicts, :batch)
    invariant every seen, at in firsts {
      at < min(position, min(verdicts.size, depths.size))
        and may_take(:batch, (old verdicts)[at])
        and (verdicts[at] == (old verdicts)[at]
          or verdicts[at] == :advise(Advice { fix: :batch, anchor: at }))
        and depths[at] == seen.depth
        and calls[at].site == seen.site
        and calls[at].shape == seen.shape
        and calls[at].access == seen.access
        and calls[at].tables == seen.tables
    }

    if verdicts[position] is not :movable_read | :batchable_write { continue }

    kind = Kind {
      site: call.site,
      shape: call.shape,
      access: call.access,
      tables: call.tables,
      depth: depths[position],
    }

    first = firsts.get(kind) else {
      firsts[kind] = position
      continue
    }

    verdicts[first] = :advise(Advice { fix: :batch, anchor: first })
    verdicts[position] = :advise(Advice { fix: :batch, anchor: first })
  }
}

// Whether each call that was put in a batch has the kind and the depth of that batch's first call.
pub spec fn match_their_firsts(
  calls: [Call],
  depths: [Size],
  before: [Verdict],
  after: [Verdict],
) -> Bool {
  after.size == before.size and every at in 0..after.size {
    if may_take(:batch, before[at]) and after[at] is :advise(advice) {
      advice.anchor <= at < depths.size
        and after[advice.anchor] == after[at]
        and depths[at] == depths[advice.anchor]
        and are_one_kind(calls, advice.anchor, at)
    }
  }
}
