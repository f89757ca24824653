// Finds the fan-outs: reads of one shape, from one site, that could be sent as a single call.

import ./call { Call }
import ./findings { Advice, Verdict, only_advised }

// Keeping a batch within one round also keeps two batches from each needing the other.
type Kind { site: Text, shape: Text, tables: List<Text>, round: Size }

pub fn find_batches(calls: [Call], rounds: [Size], edit verdicts: [Verdict]) {
  claim only_advised(old verdicts, verdicts, :batch)

  var firsts = Map<Kind, Size>()
  for position, call in calls {
    invariant only_advised(old verdicts, verdicts, :batch)
    invariant every _, at in firsts { at < verdicts.size and (old verdicts)[at] is :undecided }

    if verdicts[position] is not :undecided { continue }

    kind = Kind { site: call.site, shape: call.shape, tables: call.tables, round: rounds[position] }
    first = firsts.get(kind) else {
      firsts[kind] = position
      continue
    }

    verdicts[first] = :advise(Advice { fix: :batch, anchor: first })
    verdicts[position] = :advise(Advice { fix: :batch, anchor: first })
  }
}
