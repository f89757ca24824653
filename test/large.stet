// Runs large logs through the package. If any step compared every pair of calls, this would take
// hours. Pass a number to try another size.

import roundtrips { Budget, Call, OverBudget, Row, analyze }

data WrongWaste { found: Int, expected: Int }
data BadSize {}

fn call(position: Int, site: Str, take arguments: List<Text>, take returned: List<Text>) -> Call {
  Call {
    site,
    shape: "SELECT * FROM items WHERE id = ?",
    access: :read,
    tables: ["items"],
    arguments,
    returned_keys: returned,
    start: position * 1ms,
    finish: (position + 1) * 1ms,
  }
}

fn row(id: Int) -> Row { Row { table: "items", key: "{id}" } }

fn read_row(position: Int, id: Int) -> Call {
  Call { ..call(position, "read", ["{id}"], []), rows: [row(id)] }
}

fn write_row(position: Int, id: Int) -> Call {
  Call { ..read_row(position, id), site: "write", access: :write, is_batchable: true }
}

fn measure(title: Str, log: [Call], expected: Int, leave_out: [Text] = []) {
  start = Clock.monotonic()
  report = analyze(log, leave_out)
  report.check(Budget { max_calls: 1, max_calls_per_site: 1, max_waste: 0 }) catch OverBudget(_) {}
  Console.print("{title}: {log.size} calls in {Clock.monotonic() - start}")
  if report.waste() != expected { fail WrongWaste { found: report.waste(), expected } }
}

fn measure_rows(size: Int) {
  measure("an import", List.filled_by(size, i => write_row(i, i)), size - 1)
  measure("writes to one row", List.filled_by(size, i => write_row(i, 0)), 0)

  pairs = size / 2
  measure(
    "a read and a write of each row",
    List.filled_by(2 * pairs, i => {
      if i % 2 == 0 { read_row(i, i / 2) } else { write_row(i, i / 2) }
    }),
    2 * (pairs - 1),
  )

  measure(
    "reads of one row amid writes to others",
    List.filled_by(2 * pairs, i => {
      if i % 2 == 0 { read_row(i, -1) } else { write_row(i, i / 2) }
    }),
    2 * (pairs - 1),
  )

  measure(
    "a search after each write",
    List.filled_by(size, i => {
      if i % 2 == 0 { write_row(i, i) } else { call(i, "search", [], []) }
    }),
    0,
  )

  rows = List.filled_by(size, id => row(id))
  measure("reads of every row by key", List.filled_by(3, i => Call { ..read_row(i, 0), rows }), 2)
}

// A thousand sites are left out, and every other call is theirs. Ours are all from one site.
fn measure_left_out(size: Int) {
  theirs = List.filled_by(1000, i => "library {i}")
  pairs = size / 2
  log = List.filled_by(2 * pairs, i => {
    call(i, if i % 2 == 0 { "row" } else { "library {i / 2 % 1000}" }, ["{i}"], [])
  })

  measure("a thousand sites left out", log, pairs - 1, theirs)
  measure("every call left out", log, 0, theirs + ["row"])
}

// Each call of these batches passes keys that the first call returned.
fn measure_shared_arguments(size: Int) {
  session = [call(0, "session", [], ["tenant"] + List.filled_by(size, i => "{i}"))]
  fetches = List.filled_by(size, i => call(i + 1, "row", ["tenant", "{i}"], []))
  measure("a fan-out for one tenant", session + fetches, size - 1)

  wide = List.filled_by(3, i => call(i + 1, "row", session[0].returned_keys + ["page {i}"], []))
  measure("calls that share all but one argument", session + wide, 2)

  walks = List.filled_by(size, i => call(i + 1, "row", ["tenant", "node {i}"], ["node {i + 2}"]))
  measure("two chains, batched a level at a time", session + walks, size / 2)
}

fn main() {
  size = match Env.args().first() {
    some(argument) => argument.to_int() else fail BadSize {}
    none => 200_000
  }

  rows = [call(0, "list", [], List.filled_by(size, i => "{i}"))]
  fetches = List.filled_by(size, i => call(i + 1, "row", ["{i}"], ["{i}"]))
  measure("a fan-out, logged backward", (rows + fetches).reversed(), size - 1)
  measure("rereads", List.filled_by(size, i => call(i, "row", ["0"], ["0"])), size - 1)
  measure("a chain", List.filled_by(size, i => call(i, "row", ["{i}"], ["{i + 1}"])), 0)
  measure("a site each", List.filled_by(size, i => call(i, "site {i}", ["{i}"], [])), size - 1)

  pairs = List.filled_by(size, i => call(i / 2, "site {i}", ["{i}"], []))
  measure("a site each, two at a time", pairs, (size - 1) / 2)

  mixed = List.filled_by(size, i => {
    Call { ..call(i, "row", ["0"], []), access: if i % 2 == 0 { :read } else { :write } }
  })

  measure("a write after each read", mixed, 0)
  measure_rows(size)
  measure_left_out(size)
  measure_shared_arguments(size)
}
