// Counts the waits that starting a group of calls together would save.

import ./call { Call }
import ./rules { all_waited, is_ascending, is_before, is_most_in_turn, ran_in_turn }
import ./timeline { are_ends }

// Finds the most calls of a group that ran one after another, and returns one call for each wait
// between them. Calls that already ran side by side have no wait to save.
pub fn find_waits(calls: [Call], ends: [Size], members: [Size]) -> List<Size> {
  proved require are_ends(calls, ends)
  proved require is_ascending(members) and every member in members { member < calls.size }
  claim is_ascending(result) and every position in result { members.has(position) }
  claim all_waited(calls, members, result)
  claim is_most_in_turn(calls, members, result.size + 1)

  var waits = List<Size>(), earliest_end = ends[members[0]]

  // The longest run of calls so far, and of those the one that ends first.
  spec var run: [Size] = [members[0]]
  for index in 1..members.size {
    invariant run.size == waits.size + 1 and run.size <= index and ran_in_turn(calls, members, run)
    invariant run[waits.size] <= members[index - 1] and ends[run[waits.size]] == earliest_end
    invariant every wait in waits { wait <= members[index - 1] and members.has(wait) }

    // No longer run exists, since a wait is counted between any two members that ran in turn.
    invariant every i in 0..index {
      earliest_end <= ends[members[i]] or (waits.size > 0 and members[i] < waits[waits.size - 1])
    }

    invariant every j in 0..index {
      every i in 0..j {
        if ends[members[i]] <= members[j] { has_wait_between(waits, members[i], members[j]) }
      }
    }

    position = members[index]
    if position >= earliest_end {
      waits.push(position)
      earliest_end = ends[position]
      spec run = run + [position]
    } else {
      spec run = if ends[position] < earliest_end {
        run.with_item_at(waits.size, position)
      } else {
        run
      }

      earliest_end = min(earliest_end, ends[position])
    }
  }

  prove every other: [Size] {
    if ran_in_turn(calls, members, other) { other.size <= waits.size + 1 }
  } by {
    if other.size > 0 {
      each_turn_has_a_wait(calls, members, waits, other, other.size - 1)
    }
  }

  waits
}

spec fn has_wait_between(waits: [Size], a: Int, b: Int) -> Bool {
  any wait in waits { a < wait <= b }
}

// If there's a wait between any two members that ran in turn, no run of them can skip one.
proof fn each_turn_has_a_wait(
  calls: [Call],
  members: [Size],
  waits: [Size],
  run: [Size],
  turns: Int,
) {
  require is_ascending(waits), ran_in_turn(calls, members, run), 0 <= turns < run.size
  require every a in members {
    every b in members {
      if is_before(calls, a, b) { has_wait_between(waits, a, b) }
    }
  }

  decreases turns
  claim turns <= waits.size and (turns == 0 or waits[turns - 1] <= run[turns])

  if turns > 0 { each_turn_has_a_wait(calls, members, waits, run, turns - 1) }
}
