// Keeps the highest number that has been noted for each table and row, so that a pass over a log
// can ask about all of the earlier calls that touched some data without visiting them.

import ./call { Call, Row }
import ./rules { may_touch_all_of, share_data }

pub type Peaks {
  on_any_table: Size = 0,
  // This is for the calls that list no tables.
  on_all_tables: Size = 0,
  // These are by table, for the calls that name none of its rows and for those that name some.
  on_all_rows: Map<Text, Size> = Map(),
  on_some_rows: Map<Text, Size> = Map(),
  by_row: Map<Row, Size> = Map(),
}

pub fn Peaks.new() -> Peaks { Peaks {} }

pub fn Peaks.note(edit self, call: Call, number: Size) {
  claim @covers(call, number)
  claim every other: Call {
    every n: Size {
      if (old self).covers(other, n) { @covers(other, n) }
    }
  }

  @on_any_table = max(@on_any_table, number)
  if call.tables.is_empty() { @on_all_tables = max(@on_all_tables, number) }
  for name in call.tables {
    if not call.names_rows_of(name) { raise(edit @on_all_rows, name, number) }
  }

  for row in call.rows {
    raise(edit @on_some_rows, row.table, number)
    raise(edit @by_row, row, number)
  }
}

// Makes a key's number at least this high.
pub fn raise<K: Key + Copy + Owned>(edit peaks: Map<K, Size>, key: K, number: Size) {
  edit peak = peaks.get_or_insert(key, 0)
  peak = max(peak, number)
}

// Returns 0 if nothing was noted for any of the call's data.
pub fn Peaks.highest(self, call: Call) -> Size {
  claim every other: Call {
    every n: Size {
      if @covers(other, n) and share_data(other, call) { n <= result }
    }
  }

  if call.tables.is_empty() { return @on_any_table }

  var highest = @on_all_tables
  for at, name in call.tables {
    invariant @on_all_tables <= highest and every done in call.tables[..at] {
      (if @on_all_rows.get(done) is some(peak) { peak <= highest })
        and (if may_touch_all_of(call, done) and @on_some_rows.get(done) is some(peak) {
          peak <= highest
        })
    }

    if @on_all_rows.get(name) is some(peak) { highest = max(highest, peak) }
    if not call.names_rows_of(name) and @on_some_rows.get(name) is some(peak) {
      highest = max(highest, peak)
    }
  }

  spec by_tables = highest
  for at, row in call.rows {
    invariant by_tables <= highest and every done in call.rows[..at] {
      if @by_row.get(done) is some(peak) { peak <= highest }
    }

    if @by_row.get(row) is some(peak) { highest = max(highest, peak) }
  }

  highest
}

// Whether at least this number has been noted for all of a call's data.
pub spec fn Peaks.covers(self, call: Call, number: Int) -> Bool {
  number <= @on_any_table
    and (call.tables.size > 0 or number <= @on_all_tables)
    and (every name in call.tables {
      if may_touch_all_of(call, name) { @on_all_rows.get(name) is some(peak) and number <= peak }
    })
    and every row in call.rows {
      (@on_some_rows.get(row.table) is some(peak) and number <= peak)
        and (@by_row.get(row) is some(own) and number <= own)
    }
}
