// The record of one call to a backend.

pub data Call {
  // Where the program made the call, such as "feed.stet:14". Waste is reported by site.
  site: Text,
  // The query or the route, without its arguments.
  shape: Text,
  // A call that changes anything, takes or releases a lock, or ends a transaction is a write.
  access: Access,
  // Marks a write that may succeed or fail together with others. It means nothing on a read.
  is_batchable: Bool = false,
  // The tables, collections or other stores that it touches. If it names none, it may touch any.
  // A call that takes or releases a lock has to name none, so that nothing is moved across it.
  tables: List<Text> = [],
  // The rows that it touches. If it names none of a table that it lists, it may touch them all.
  rows: List<Row> = [],
  // Every value that fills in the shape, such as "user:7".
  arguments: List<Text> = [],
  // The values in the result that a later call could pass, spelled as that call would spell them.
  returned_keys: List<Text> = [],
  // Both times are measured from one origin, such as the start of the test.
  start: Duration,
  finish: Duration,
}

pub type Access = read | write

// Both parts are compared exactly.
pub data Row { table: Text, key: Text }

internal fn Call.names_rows_of(self, name: Str) -> Bool { @rows.any(row => row.table == name) }

// Drops the returned keys that were also arguments. Use it for a call whose rows repeat what it was
// given, such as a tenant's id, or later calls that pass that id will seem to need this one. Don't
// use it for a call that picks among its arguments, or for the insert of a foreign key's parent.
pub fn Call.without_echoes(self) -> Call {
  arguments = Set.of(@arguments)
  Call { ..self, returned_keys: @returned_keys.filter(key => not arguments.has(key)) }
}
