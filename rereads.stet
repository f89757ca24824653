// Finds the reads that fetched what the program already had.

import ./call { Call, Row }
import ./findings { Advice, Verdict }

type Question {
  shape: Text,
  tables: List<Text>,
  rows: List<Row>,
  arguments: List<Text>,
  version: Size,
}

// Gives every call its first verdict.
pub fn find_rereads(calls: [Call], versions: [Size?]) -> List<Verdict> {
  claim result.size == calls.size
  claim every position, verdict in result { is_reread_verdict(calls, versions, position, verdict) }
  claim every verdict in result {
    if verdict is :advise(advice) { result[advice.anchor] is not :advise(_) }
  }

  var originals = Map<Question, Size>(), verdicts = List<Verdict>()
  for position, call in calls {
    invariant every asked, at in originals {
      at < position
        and at < min(versions.size, verdicts.size)
        and verdicts[at] is not :advise(_)
        and versions[at] == asked.version
        and calls[at].shape == asked.shape
        and calls[at].tables == asked.tables
        and calls[at].rows == asked.rows
        and calls[at].arguments == asked.arguments
    }

    version = versions[position] else {
      verdicts.push(:leave_alone)
      continue
    }

    question = Question {
      shape: call.shape,
      tables: call.tables,
      rows: call.rows,
      arguments: call.arguments,
      version,
    }

    match originals.get(question) {
      none => {
        originals[question] = position
        verdicts.push(:movable_read)
      }
      some(original) if calls[original].returned_keys == call.returned_keys => {
        verdicts.push(:advise(Advice { fix: :reuse, anchor: original }))
      }
      // The answer changed, so something outside the log wrote the data, and the time matters.
      some(_) => {
        originals[question] = position
        verdicts.push(:leave_alone)
      }
    }
  }

  verdicts
}

// Only a read with a version can be given a fix, and a reread saw the version that its original
// did.
pub spec fn is_reread_verdict(calls: [Call], versions: [Size?], at: Int, verdict: Verdict) -> Bool {
  match verdict {
    :leave_alone => true
    :batchable_write => false
    :movable_read => 0 <= at < versions.size and versions[at] is not none
    :advise(advice) => advice.fix is :reuse
      and advice.anchor < at < min(calls.size, versions.size)
      and versions[at] is not none
      and versions[at] == versions[advice.anchor]
      and calls[at].shape == calls[advice.anchor].shape
      and calls[at].tables == calls[advice.anchor].tables
      and calls[at].rows == calls[advice.anchor].rows
      and calls[at].arguments == calls[advice.anchor].arguments
      and calls[at].returned_keys == calls[advice.anchor].returned_keys
  }
}
