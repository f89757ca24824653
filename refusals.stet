// Refuses a log that can't be right.

import ./call { Call }
import ./rules { is_well_formed }

// The position is the call's place in the list that was given.
pub data FinishedBeforeStart { position: Size, site: Text }

FinishedBeforeStart is Shown {
  fn text(self) -> Text { "call {@position}, from {@site}, finished before it started" }
}

// A call named a row of a table that it doesn't list. The position is as above.
pub data UnlistedTable { position: Size, site: Text, table: Text }

UnlistedTable is Shown {
  fn text(self) -> Text {
    "call {@position}, from {@site}, names a row of {@table} but doesn't list that table"
  }
}

// Fails for the first call that finished before it started, or names a row of a table that it
// doesn't list.
pub fn refuse_bad_calls(log: [Call]) fails FinishedBeforeStart | UnlistedTable {
  claim succeeds == every call in log { is_well_formed(call) }

  for position, call in log {
    if call.finish < call.start { fail FinishedBeforeStart { position, site: call.site } }
    if call.rows.first_where(row => not call.tables.has(row.table)) is some(row) {
      fail UnlistedTable { position, site: call.site, table: row.table }
    }
  }
}
