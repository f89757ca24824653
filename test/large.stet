// Runs large logs through the package. If any step compared every pair of calls, this would take
// hours. Pass a number to try another size.

import roundtrips { Budget, Call, OverBudget, analyze }

data WrongWaste { found: Int, expected: Int }
data BadSize {}

fn call(position: Int, site: Str, take arguments: List<Text>, take returned: List<Text>) -> Call {
  Call {
    site,
    shape: "SELECT * FROM items WHERE id = ?",
    access: :read,
    tables: ["items"],
    arguments,
    returned_keys: returned,
    start: position * 1ms,
    finish: (position + 1) * 1ms,
  }
}

fn measure(title: Str, log: [Call], expected: Int) {
  start = Clock.monotonic()
  report = analyze(log)
  report.check(Budget { max_calls: 1, max_calls_per_site: 1, max_waste: 0 }) catch OverBudget(_) {}
  Console.print("{title}: {log.size} calls in {Clock.monotonic() - start}")
  if report.waste() != expected { fail WrongWaste { found: report.waste(), expected } }
}

fn main() {
  size = match Env.args().first() {
    some(argument) => argument.to_int() else fail BadSize {}
    none => 200_000
  }

  rows = [call(0, "list", [], List.filled_by(size, i => "{i}"))]
  fetches = List.filled_by(size, i => call(i + 1, "row", ["{i}"], ["{i}"]))
  measure("a fan-out, logged backward", (rows + fetches).reversed(), size - 1)
  measure("rereads", List.filled_by(size, i => call(i, "row", ["0"], ["0"])), size - 1)
  measure("a chain", List.filled_by(size, i => call(i, "row", ["{i}"], ["{i + 1}"])), 0)
  measure("a site each", List.filled_by(size, i => call(i, "site {i}", ["{i}"], [])), size - 1)

  pairs = List.filled_by(size, i => call(i / 2, "site {i}", ["{i}"], []))
  measure("a site each, two at a time", pairs, (size - 1) / 2)

  mixed = List.filled_by(size, i => {
    Call { ..call(i, "row", ["0"], []), access: if i % 2 == 0 { :read } else { :write } }
  })

  measure("a write after each read", mixed, 0)
}
