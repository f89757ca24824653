// Finds the reads that fetched what the program already had.

import ./call { Call }
import ./findings { Advice, Verdict }

type Question { shape: Text, tables: List<Text>, arguments: List<Text>, version: Size }

// Gives every call its first verdict.
pub fn find_rereads(calls: [Call], versions: [Size?]) -> List<Verdict> {
  var originals = Map<Question, Size>(), verdicts = List<Verdict>()
  for position, call in calls {
    version = versions[position] else {
      verdicts.push(:leave_alone)
      continue
    }

    question = Question {
      shape: call.shape,
      tables: call.tables,
      arguments: call.arguments,
      version,
    }

    match originals.get(question) {
      none => {
        originals[question] = position
        verdicts.push(:undecided)
      }
      some(original) if calls[original].returned_keys == call.returned_keys => {
        verdicts.push(:advise(Advice { fix: :reuse, anchor: original }))
      }
      // The answer changed, so something outside the log wrote the data, and the time matters.
      some(_) => {
        originals[question] = position
        verdicts.push(:leave_alone)
      }
    }
  }

  verdicts
}
