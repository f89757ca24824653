// Puts a log in order, and finds the calls that come after each one.

import ./call { Call }
import ./peaks { Peaks }
import ./rules { is_before, is_in_start_order, keeps_tied_calls, share_data }

// Calls that started at the same time keep their order.
pub fn in_start_order(log: [Call]) -> List<Call> {
  claim is_in_start_order(result) and is_permutation(result, log)
  claim keeps_tied_calls(result, log)

  log.sorted_by(call => call.start)
}

// For each call of a sorted log, returns the position of the first call that started after it
// finished, or the log's size if none did. Comparing these, and not times, keeps calls in order
// when the clock is too coarse to tell them apart.
pub fn find_ends(calls: [Call]) -> List<Size> {
  proved require is_in_start_order(calls)
  claim are_ends(calls, result)

  List.filled_by(calls.size, position => {
    finish = calls[position].finish
    max(position + 1, calls.partition_point(call => call.start < finish))
  })
}

pub spec fn are_ends(calls: [Call], ends: [Size]) -> Bool {
  ends.size == calls.size and every position in 0..calls.size {
    position < ends[position] and every later in 0..calls.size {
      (ends[position] <= later) == is_before(calls, position, later)
    }
  }
}

// For each call, returns the position of the next call to its data that counts, or the log's size.
pub fn find_next_among(calls: [Call], counts: pure fn(Call) -> Bool) -> List<Size> {
  claim result.size == calls.size
  claim every at in 0..calls.size {
    every later in at + 1..calls.size {
      if counts(calls[later]) and share_data(calls[later], calls[at]) { result[at] <= later }
    }
  }

  // The nearest call is the one that's farthest from the end of the log.
  var distances = Peaks.new(), next_calls = List<Size>.filled(calls.size, 0)
  for position, call in reverse calls {
    invariant every later in position..calls.size {
      if counts(calls[later]) { distances.covers(calls[later], calls.size - later) }
    }

    next_calls[position] = calls.size - distances.highest(call)
    if counts(call) { distances.note(call, calls.size - position) }
  }

  next_calls
}
