// The record of one call to a backend, and a log of them in the order that they started.

import ./rules { is_before, is_in_start_order, is_well_formed, keeps_tied_calls }

pub data Call {
  // Where the program made the call, such as "feed.stet:14". Waste is reported by site.
  site: Text,
  // The query or the route, without its arguments.
  shape: Text,
  // A call that changes anything, takes or releases a lock, or ends a transaction is a write.
  access: Access,
  // Marks a write that may succeed or fail together with others. It means nothing on a read.
  is_batchable: Bool = false,
  // The tables, collections or other stores that it touches. If it names none, it may touch any.
  // A call that takes or releases a lock has to name none, so that nothing is moved across it.
  tables: List<Text> = [],
  // The rows that it touches. If it names none of a table that it lists, it may touch them all.
  rows: List<Row> = [],
  // Every value that fills in the shape, such as "user:7".
  arguments: List<Text> = [],
  // The values in the result that a later call could pass, spelled as that call would spell them.
  returned_keys: List<Text> = [],
  // Both times are measured from one origin, such as the start of the test.
  start: Duration,
  finish: Duration,
}

pub type Access = read | write

// Both parts are compared exactly.
pub data Row { table: Text, key: Text }

internal fn Call.names_rows_of(self, name: Str) -> Bool { @rows.any(row => row.table == name) }

// Drops the returned keys that were also arguments. Use it for a call whose rows repeat what it was
// given, such as a tenant's id, or later calls that pass that id will seem to need this one. Don't
// use it for a call that picks among its arguments, or for the insert of a foreign key's parent.
pub fn Call.without_echoes(self) -> Call {
  arguments = Set.of(@arguments)
  Call { ..self, returned_keys: @returned_keys.filter(key => not arguments.has(key)) }
}

// The position is the call's place in the list that was given.
pub data FinishedBeforeStart { position: Size, site: Text }

FinishedBeforeStart is Shown {
  fn text(self) -> Text { "call {@position}, from {@site}, finished before it started" }
}

// A call named a row of a table that it doesn't list. The position is as above.
pub data UnlistedTable { position: Size, site: Text, table: Text }

UnlistedTable is Shown {
  fn text(self) -> Text {
    "call {@position}, from {@site}, names a row of {@table} but doesn't list that table"
  }
}

// Sorts a log by start time. Calls that started at the same time keep their order.
pub fn in_start_order(calls: [Call]) -> List<Call> fails FinishedBeforeStart | UnlistedTable {
  claim succeeds == every call in calls { is_well_formed(call) }
  claim if succeeds { is_in_start_order(result) and is_permutation(result, calls) }
  claim if succeeds { keeps_tied_calls(result, calls) }

  for position, call in calls {
    if call.finish < call.start { fail FinishedBeforeStart { position, site: call.site } }
    if call.rows.first_where(row => not call.tables.has(row.table)) is some(row) {
      fail UnlistedTable { position, site: call.site, table: row.table }
    }
  }

  calls.sorted_by(call => call.start)
}

// For each call of a sorted log, returns the position of the first call that started after it
// finished, or the log's size if none did. Comparing these, and not times, keeps calls in order
// when the clock is too coarse to tell them apart.
pub fn find_ends(calls: [Call]) -> List<Size> {
  proved require is_in_start_order(calls)
  claim are_ends(calls, result)

  List.filled_by(calls.size, position => {
    finish = calls[position].finish
    max(position + 1, calls.partition_point(call => call.start < finish))
  })
}

pub spec fn are_ends(calls: [Call], ends: [Size]) -> Bool {
  ends.size == calls.size and every position in 0..calls.size {
    position < ends[position] and every later in 0..calls.size {
      (ends[position] <= later) == is_before(calls, position, later)
    }
  }
}
