// Works out which calls have to wait for which. A call needs an earlier one that returned any of
// its arguments. It also needs an earlier one that touched the same data, if either is a write.
//
// There can be a need between every pair of calls, so they're never listed.

import ./call { Call }
import ./peaks { Peaks }

// Keeps a number for each call so far, to find the highest among those that a new call needs.
type Needs { by_key: Map<Text, Size>, reads: Peaks, writes: Peaks }

fn Needs.new() -> Needs {
  Needs { by_key: Map(), reads: Peaks.new(), writes: Peaks.new() }
}

fn Needs.note(edit self, call: Call, number: Size) {
  match call.access {
    :read => @reads.note(call.tables, number)
    :write => @writes.note(call.tables, number)
  }

  for key in call.returned_keys {
    edit peak = @by_key.get_or_insert(key, 0)
    peak = max(peak, number)
  }
}

// Returns 0 if the call needs nothing.
fn Needs.highest(self, call: Call) -> Size {
  var highest = @writes.highest(call.tables)
  if call.access is :write { highest = max(highest, @reads.highest(call.tables)) }
  for key in call.arguments {
    if @by_key.get(key) is some(peak) { highest = max(highest, peak) }
  }

  highest
}

// Puts each call in the round after the last of those that it needs. So calls in one round can't
// need each other, even by way of other calls.
pub fn find_rounds(calls: [Call]) -> List<Size> {
  var earlier = Needs.new(), rounds = List<Size>()
  for call in calls {
    round = earlier.highest(call) + 1
    rounds.push(round)
    earlier.note(call, round)
  }

  rounds
}

// For each call, returns the position by which everything that it needs had ended. It could have
// been started along with any call from there on.
pub fn find_ready_positions(calls: [Call], ends: [Size]) -> List<Size> {
  var earlier = Needs.new(), ready = List<Size>()
  for position, call in calls {
    ready.push(earlier.highest(call))
    earlier.note(call, ends[position])
  }

  ready
}
