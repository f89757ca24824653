// Helpers for writing short logs by hand.

import roundtrips { Call, Row }

// A read of one table, which is also its site and its shape. Keys are separated by spaces.
pub fn get(table_name: Str, arguments: Str = "", returned: Str = "") -> Call {
  Call {
    site: table_name,
    shape: "get {table_name}",
    access: :read,
    tables: [table_name],
    arguments: words(arguments),
    returned_keys: words(returned),
    start: 0ms,
    finish: 0ms,
  }
}

pub fn put(table_name: Str, arguments: Str = "", returned: Str = "") -> Call {
  Call { ..get(table_name, arguments, returned), shape: "put {table_name}", access: :write }
}

// An unmarked write that lists no tables, which is how a commit, a lock or an unlock is recorded.
pub fn put_anything(name: Str) -> Call { Call { ..put(name), shape: name, tables: [] } }

pub fn at(site: Str, call: Call) -> Call { Call { ..call, site } }

pub fn shaped(shape: Str, call: Call) -> Call { Call { ..call, shape } }

pub fn marked(call: Call) -> Call { Call { ..call, is_batchable: true } }

// Has a call name some rows, which are written as in "users/7 posts/1".
pub fn naming(rows: Str, call: Call) -> Call {
  Call { ..call, rows: rows.words().map(word => parse_row(word)) }
}

fn parse_row(text: Str) -> Row {
  (table_name, key) = text.cut('/')
  Row { table: table_name, key: key else panic("a row has a key") }
}

fn words(text: Str) -> List<Text> { text.words().map(word => "{word}") }

pub fn during(start_ms: Int, finish_ms: Int, call: Call) -> Call {
  Call { ..call, start: start_ms * 1ms, finish: finish_ms * 1ms }
}

// Has each call take 10 ms, and start as the one before it finishes.
pub fn in_turn(calls: [Call]) -> List<Call> {
  List.filled_by(calls.size, i => during(i * 10, i * 10 + 10, calls[i]))
}
