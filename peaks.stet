// Keeps the highest number that has been noted for each table, so that a pass over a log can ask
// about all of the earlier calls that touched some data without visiting them.
//
// As in a Call, an empty list of tables stands for all of them.

pub type Peaks { by_table: Map<Text, Size>, on_all_tables: Size, on_any_table: Size }

pub fn Peaks.new() -> Peaks { Peaks { by_table: Map(), on_all_tables: 0, on_any_table: 0 } }

pub fn Peaks.note(edit self, tables: [Text], number: Size) {
  @on_any_table = max(@on_any_table, number)
  if tables.is_empty() { @on_all_tables = max(@on_all_tables, number) }
  for name in tables {
    edit peak = @by_table.get_or_insert(name, 0)
    peak = max(peak, number)
  }
}

// Returns 0 if nothing was noted for any of the tables.
pub fn Peaks.highest(self, tables: [Text]) -> Size {
  if tables.is_empty() { return @on_any_table }

  var highest = @on_all_tables
  for name in tables {
    if @by_table.get(name) is some(peak) { highest = max(highest, peak) }
  }

  highest
}
