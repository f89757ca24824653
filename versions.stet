// Works out which reads saw the same data.

import ./call { Call }
import ./peaks { Peaks }

// Returns the version of the data that each read saw, which is the position by which all earlier
// writes to its tables had ended. A write has no version, and nor has a read that ran at the same
// time as a write to its tables, since the log can't say whether it saw that write.
pub fn find_versions(calls: [Call], ends: [Size]) -> List<Size?> {
  next_writes = find_next_writes(calls)
  var write_ends = Peaks.new(), versions = List<Size?>()
  for position, call in calls {
    version = write_ends.highest(call.tables)
    is_undisturbed = version <= position and ends[position] <= next_writes[position]
    versions.push(if call.access is :read and is_undisturbed { version } else { none })
    if call.access is :write { write_ends.note(call.tables, ends[position]) }
  }

  versions
}

// For each call, returns the position of the next write to its tables, or the log's size.
fn find_next_writes(calls: [Call]) -> List<Size> {
  // The nearest write is the one that's farthest from the end of the log.
  var distances = Peaks.new(), next_writes = List<Size>.filled(calls.size, 0)
  for position, call in reverse calls {
    next_writes[position] = calls.size - distances.highest(call.tables)
    if call.access is :write { distances.note(call.tables, calls.size - position) }
  }

  next_writes
}
