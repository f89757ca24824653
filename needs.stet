// Works out which calls have to wait for which. A call needs an earlier one that returned any of
// its arguments. It also needs an earlier one that touched the same data, if either is a write.
//
// There can be a need between every pair of calls, so they're never listed.

import ./call { Call }
import ./peaks { Peaks, raise }
import ./rules { depends_on, needs_directly }
import ./timeline { are_ends }

// Keeps a number for each call so far, to find the highest among those that a new call needs.
type Needs { by_key: Map<Text, Size>, reads: Peaks, writes: Peaks }

fn Needs.new() -> Needs {
  Needs { by_key: Map(), reads: Peaks.new(), writes: Peaks.new() }
}

fn Needs.note(edit self, call: Call, number: Size) {
  claim @covers(call, number)
  claim every other: Call {
    every n: Size {
      if (old self).covers(other, n) { @covers(other, n) }
    }
  }

  match call.access {
    :read => @reads.note(call, number)
    :write => @writes.note(call, number)
  }

  for at, key in call.returned_keys {
    invariant every known, peak in (old self).by_key {
      @by_key.get(known) is some(now) and peak <= now
    }

    invariant every done in call.returned_keys[..at] {
      @by_key.get(done) is some(now) and number <= now
    }

    raise(edit @by_key, key, number)
  }
}

// Returns 0 if the call needs nothing.
fn Needs.highest(self, call: Call) -> Size {
  claim every other: Call {
    every n: Size {
      if @covers(other, n) and needs_directly(call, other) { n <= result }
    }
  }

  var highest = @writes.highest(call)
  if call.access is :write { highest = max(highest, @reads.highest(call)) }
  spec by_data = highest
  for at, key in call.arguments {
    invariant by_data <= highest
    invariant every done in call.arguments[..at] {
      if @by_key.get(done) is some(peak) { peak <= highest }
    }

    if @by_key.get(key) is some(peak) { highest = max(highest, peak) }
  }

  highest
}

// A call's depth is the length of its longest chain of needs, counting itself. So calls at one
// depth can't need each other, even by way of other calls.
pub fn find_depths(calls: [Call]) -> List<Size> {
  claim result.size == calls.size and are_depths(calls, result)
  claim every later in 0..calls.size {
    every earlier in 0..later {
      if depends_on(calls, later, earlier) { result[earlier] < result[later] }
    }
  }

  var so_far = Needs.new(), depths = List<Size>()
  for position, call in calls {
    invariant depths.size == position and are_depths(calls, depths)
    invariant every at in 0..position { so_far.covers(calls[at], depths[at]) }

    depth = so_far.highest(call) + 1
    depths.push(depth)
    so_far.note(call, depth)
  }

  prove every later in 0..calls.size {
    every earlier in 0..later {
      if depends_on(calls, later, earlier) { depths[earlier] < depths[later] }
    }
  } by {
    depths_rise(calls, depths, later, earlier)
  }

  depths
}

// For each call, returns the position by which everything that it needs had ended. It could have
// been started along with any call from there on.
pub fn find_ready_positions(calls: [Call], ends: [Size]) -> List<Size> {
  proved require are_ends(calls, ends)
  claim result.size == calls.size and are_ready_positions(calls, ends, result)

  var so_far = Needs.new(), ready = List<Size>()
  for position, call in calls {
    invariant ready.size == position and are_ready_positions(calls, ends, ready)
    invariant every at in 0..position { so_far.covers(calls[at], ends[at]) }

    ready.push(so_far.highest(call))
    so_far.note(call, ends[position])
  }

  ready
}

// Whether at least this number has been noted for all that a call touched and returned.
spec fn Needs.covers(self, call: Call, number: Int) -> Bool {
  (if call.access is :read { @reads.covers(call, number) } else { @writes.covers(call, number) })
    and every key in call.returned_keys { @by_key.get(key) is some(peak) and number <= peak }
}

pub spec fn are_depths(calls: [Call], depths: [Size]) -> Bool {
  depths.size <= calls.size and every later in 0..depths.size {
    every earlier in 0..later {
      if needs_directly(calls[later], calls[earlier]) { depths[earlier] < depths[later] }
    }
  }
}

pub spec fn are_ready_positions(calls: [Call], ends: [Size], ready: [Size]) -> Bool {
  ready.size <= calls.size <= ends.size and every later in 0..ready.size {
    every earlier in 0..later {
      if needs_directly(calls[later], calls[earlier]) { ends[earlier] <= ready[later] }
    }
  }
}

// Depths rise along each direct need, so they rise along any chain of needs.
proof fn depths_rise(calls: [Call], depths: [Size], later: Int, earlier: Int) {
  require depths.size == calls.size, are_depths(calls, depths)
  decreases max(later, 0)
  claim if depends_on(calls, later, earlier) { depths[earlier] < depths[later] }

  if 0 <= earlier < later < calls.size {
    prove every via in earlier..later {
      if depends_on(calls, via, earlier) { depths[earlier] < depths[via] }
    } by {
      depths_rise(calls, depths, via, earlier)
    }
  }
}
