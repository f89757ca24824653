// How the report's lines are written.

import roundtrips { Call, Saving, analyze }
import ./helpers/logs { at, get, in_turn, shaped }
import ./helpers/plain { fixes_behind }
import ./helpers/random_logs { on_random_reports }

fn last_line(log: [Call]) -> Text {
  text = "{analyze(in_turn(log))}"
  text.lines().last() else panic("a report has a line of totals")
}

// Reads the heads of two chains, and then walks one chain and the other.
fn two_walks(length: Int) -> List<Call> {
  var log: List<Call> = [at("t:1", get("heads", "", "a1 b1"))]
  for chain in ["a", "b"] {
    for n in 1..=length {
      log.push(at("t:2", shaped("get node", get("nodes", "{chain}{n}", "{chain}{n + 1}"))))
    }
  }

  log
}

test "a line of several batches ends with their number" {
  expect last_line(two_walks(1)) == "  batch saves 1: `get node` is called for each item from t:1"
  expect last_line(two_walks(3))
    == "  batch saves 3: `get node` is called for each item from t:1, t:2 (3 separate batches)"
  expect last_line(two_walks(1200)).ends_with(" t:1, t:2 (1,200 separate batches)")
}

test "a line of several overlaps ends with their number" {
  log = [
    at("p:1", get("a", "", "x")),
    at("p:3", get("c", "u", "v")),
    at("p:2", get("b", "x")),
    at("p:3", get("c", "v")),
  ]

  expect last_line(log)
    == "  overlap saves 2: `get c` could start together with p:1, p:2 (2 separate overlaps)"
}

test "an overlap is counted once on each line that it saves a round trip on" {
  same_shape = ["b", "c"].map(name => at("p:2", shaped("get", get(name))))
  expect "{analyze(in_turn([get("a")] + same_shape + [get("d")]))}" == """
    4 calls, 3 round trips to save
    p:2: 2 calls
      overlap saves 2: `get` could start together with a
    d: 1 call
      overlap saves 1: `get d` could start together with a
    """
}

test "a line for reuse has no number, however many reads it repeats" {
  log = [1, 2, 1, 2].map(id => get("users", "user:{id}"))
  expect "{analyze(in_turn(log))}".lines()
    .has("  reuse saves 2: `get users` repeats a read made at users")
}

// What a line should have in parentheses at its end, if it comes from this many fixes.
fn remark(saving: Saving, count: Int) -> Text? {
  match (saving.fix, saving.access) {
    (:reuse, _) => none
    (:batch, :write) if count == 1 => "writes)"
    _ if count == 1 => none
    (:batch, :write) => "writes, {count} separate batches)"
    (:batch, :read) => "{count} separate batches)"
    (:overlap, _) => "{count} separate overlaps)"
  }
}

test "each line ends with the number of batches or overlaps behind it, if there are several" (
  seed: u64,
) {
  on_random_reports(seed, report => {
    expected = report.sites().flat_map(site => site.savings.map(saving => {
      remark(saving, fixes_behind(report, site.name, saving).size)
    }))

    lines = "{report}".lines().filter(line => line.starts_with("  ")).map(line => "{line}")
    expect lines.map(line => line.cut('(').1.map(rest => "{rest}")) == expected
  })
}
