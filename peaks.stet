// Keeps the highest number that has been noted for each table, so that a pass over a log can ask
// about all of the earlier calls that touched some data without visiting them.
//
// As in a Call, an empty list of tables stands for all of them.

import ./rules { share_data }

pub type Peaks { by_table: Map<Text, Size>, on_all_tables: Size, on_any_table: Size }

pub fn Peaks.new() -> Peaks { Peaks { by_table: Map(), on_all_tables: 0, on_any_table: 0 } }

pub fn Peaks.note(edit self, tables: [Text], number: Size) {
  claim @covers(tables, number)
  claim every other: [Text] {
    every n: Size {
      if (old self).covers(other, n) { @covers(other, n) }
    }
  }

  @on_any_table = max(@on_any_table, number)
  if tables.is_empty() { @on_all_tables = max(@on_all_tables, number) }
  for at, name in tables {
    invariant every key, peak in (old self).by_table {
      @by_table.get(key) is some(now) and peak <= now
    }

    invariant every done in tables[..at] { @by_table.get(done) is some(now) and number <= now }

    edit peak = @by_table.get_or_insert(name, 0)
    peak = max(peak, number)
  }
}

// Returns 0 if nothing was noted for any of the tables.
pub fn Peaks.highest(self, tables: [Text]) -> Size {
  claim every other: [Text] {
    every n: Size {
      if @covers(other, n) and share_data(other, tables) { n <= result }
    }
  }

  if tables.is_empty() { return @on_any_table }

  var highest = @on_all_tables
  for at, name in tables {
    invariant every done in tables[..at] {
      if @by_table.get(done) is some(peak) { peak <= highest }
    }

    if @by_table.get(name) is some(peak) { highest = max(highest, peak) }
  }

  highest
}

// Whether at least this number has been noted for these tables.
pub spec fn Peaks.covers(self, tables: [Text], number: Int) -> Bool {
  number <= @on_any_table
    and (tables.size > 0 or number <= @on_all_tables)
    and every name in tables { @by_table.get(name) is some(peak) and number <= peak }
}
