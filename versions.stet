// Works out which reads saw the same data.

import ./call { Call }
import ./peaks { Peaks }
import ./rules { writes_data_of }
import ./timeline { are_ends, find_next_among }

// Returns the version of the data that each read saw, which is the position by which all earlier
// writes to its data had ended. A write has no version, and nor has a read that ran at the same
// time as a write to its data, since the log can't say whether it saw that write.
pub fn find_versions(calls: [Call], ends: [Size]) -> List<Size?> {
  proved require are_ends(calls, ends)
  claim are_versions(calls, ends, result, calls.size)

  next_writes = find_next_among(calls, call => call.access is :write)
  var write_ends = Peaks.new(), versions = List<Size?>()
  for position, call in calls {
    invariant every write in 0..position {
      if calls[write].access is :write { write_ends.covers(calls[write], ends[write]) }
    }

    version = write_ends.highest(call)
    is_undisturbed = version <= position and ends[position] <= next_writes[position]
    versions.push(if call.access is :read and is_undisturbed { version } else { none })
    if call.access is :write { write_ends.note(call, ends[position]) }
  }

  versions
}

// Whether these are the versions of the first `count` calls.
pub spec fn are_versions(calls: [Call], ends: [Size], versions: [Size?], count: Int) -> Bool {
  versions.size == count
    and count <= calls.size
    and ends.size == calls.size
    and every read in 0..count {
      if versions[read] is some(version) {
        calls[read].access is :read and version <= read and every write in 0..calls.size {
          if writes_data_of(calls[write], calls[read]) {
            if write < read { ends[write] <= version } else { ends[read] <= write }
          }
        }
      }
    }
}
