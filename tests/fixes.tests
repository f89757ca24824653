// Makes all of a report's fixes at once, and runs the fixed program against a pretend backend. It
// has to get to the end, and every call has to see the data that it saw before.

import random
import roundtrips { Call, Report, Row, analyze }
import ./helpers/logs { during, get, in_turn, put }
import ./helpers/plain { needs_directly, positions, with_fix, writes_data_of }
import ./helpers/random_logs { on_random_reports }
import ./helpers/reports { analyze_like }

// One thing that the fixed program does. It sends its calls together, unless it reuses a result.
data Step { calls: List<Size>, reused: Size? = none }

fn fixed_program(report: Report) -> List<Step> {
  var steps = List<Step>()
  for finding in report.findings {
    match finding.fix {
      :reuse => for at in finding.calls { steps.push(Step { calls: [at], reused: finding.anchor }) }
      :batch | :overlap => steps.push(Step { calls: finding.calls })
    }
  }

  fixed = report.findings.flat_map(finding => finding.calls)
  for at in 0..report.calls.size {
    if not fixed.has(at) { steps.push(Step { calls: [at] }) }
  }

  steps
}

// The backend's answer stands for the data: it's the writes to the call's data so far.
fn answer(calls: [Call], sent: [Size], at: Size) -> List<Size> {
  sent.filter(write => writes_data_of(calls[write], calls[at])).sorted()
}

// Takes the steps in any order that gives each what it needs, and returns them in that order.
fn run_fixed(report: Report, edit rng: random.Rng) -> List<Step> {
  calls = report.calls
  needs = List.filled_by(calls.size, at => positions(at).filter(i => needs_directly(calls, at, i)))
  var steps = fixed_program(report), sent = List<Size>(), taken = List<Step>()
  var answers = Map<Size, List<Size>>()
  while not steps.is_empty() {
    ready = positions(steps.size).filter(index => {
      step = steps[index]
      step.calls.all(at => needs[at].all(needed => answers.has(needed)))
        and (step.reused is none or step.reused is some(original) and sent.has(original))
    })

    expect not ready.is_empty()
    step = steps.remove(ready[rng.below(ready.size)])
    for at in step.calls {
      answers[at] = match step.reused {
        some(original) => answers[original]
        none => answer(calls, sent, at)
      }
    }

    if step.reused is none { sent.extend(step.calls) }
    taken.push(step)
  }

  for at in 0..calls.size {
    expect answers[at] == answer(calls, List.filled_by(at, i => i), at)
  }

  taken
}

// Says in which step of the fixed program each call's answer is fetched. For a reread, that's the
// step of its original.
pub fn steps_once_fixed(report: Report, edit rng: random.Rng) -> List<Int> {
  var fetched_in = List.filled(report.calls.size, 0)
  for index, step in run_fixed(report, edit rng) {
    for at in step.calls {
      fetched_in[at] = if step.reused is some(original) { fetched_in[original] } else { index }
    }
  }

  fetched_in
}

fn round_trips(steps: [Step]) -> Int { steps.count(step => step.reused is none) }

test "with every fix made, the program finishes and each call sees what it did" (seed: u64) {
  var rng = random.new(seed)
  on_random_reports(seed, report => { _ = run_fixed(report, edit rng) })
}

// Each row that a log names, another row of each table, and a row of a table that no call lists.
fn rows_to_watch(calls: [Call]) -> Set<Row> {
  tables = calls.flat_map(call => call.tables) + ["unlisted"]
  Set.of(calls.flat_map(call => call.rows) + tables.map(name => Row { table: name, key: "other" }))
}

fn may_touch(call: Call, row: Row) -> Bool {
  call.tables == []
    or call.rows.has(row)
    or (call.tables.has(row.table) and not call.rows.any(named => named.table == row.table))
}

// The writes that one row got, in order, and how many of them each of its reads saw.
data History { writes: List<Size> = [], seen: Map<Size, Size> = Map() }

// The backend takes a step's calls backward, since it needn't keep their order.
fn history_of(row: Row, calls: [Call], steps: [Step]) -> History {
  var history = History {}
  for step in steps {
    for at in step.calls.reversed().filter(at => may_touch(calls[at], row)) {
      if step.reused is some(original) {
        history.seen[at] = history.seen[original]
      } else if calls[at].access is :write {
        history.writes.push(at)
      } else {
        history.seen[at] = history.writes.size
      }
    }
  }

  history
}

test "with every fix made, each row gets the same writes in order, and its reads see the same" (
  seed: u64,
) {
  var rng = random.new(seed)
  on_random_reports(seed, report => {
    calls = report.calls
    as_logged = List.filled_by(calls.size, at => Step { calls: [at] })
    fixed = run_fixed(report, edit rng)
    for row in rows_to_watch(calls) {
      expect history_of(row, calls, fixed) == history_of(row, calls, as_logged)
    }
  })
}

test "calls that were made in turn take exactly the reported waste fewer round trips" (seed: u64) {
  var rng = random.new(seed)
  on_random_reports(seed, original => {
    report = analyze_like(original, in_turn(original.calls))
    expect round_trips(run_fixed(report, edit rng)) == report.calls.size - report.waste()
  })
}

// Has one caller start a few calls at a time, and wait for all of them before it goes on.
fn in_waves(calls: [Call], edit rng: random.Rng) -> List<Call> {
  var log = List<Call>(), start = 0
  for call in calls {
    if rng.below(2) == 0 { start += 10 }
    log.push(during(start, start + 1 + rng.below(10), call))
  }

  log
}

test "a caller that makes its calls in waves waits less by exactly what the overlaps save" (
  seed: u64,
) {
  var rng = random.new(seed)
  on_random_reports(seed, original => {
    report = analyze_like(original, in_waves(original.calls, edit rng))
    reused = with_fix(report, :reuse).flat_map(finding => finding.calls)
    made = positions(report.calls.size).filter(at => not reused.has(at))
    var starts = report.calls.map(call => call.start)
    waits_before = Set.of(made.map(at => starts[at])).size
    overlaps = with_fix(report, :overlap)
    for finding in overlaps {
      for at in finding.calls { starts[at] = starts[finding.anchor] }
    }

    waits_after = Set.of(made.map(at => starts[at])).size
    expect waits_before - waits_after == overlaps.sum(finding => finding.saved.size)
  })
}

test "a result can be reused from a batch, or from an overlap" (seed: u64) {
  report = analyze(in_turn([
    get("posts", "", "user:1 user:2"),
    get("ads"),
    get("users", "user:1", "team:1"),
    get("users", "user:1", "team:1"),
    put("visits", "team:1"),
    get("users", "user:2"),
    get("ads"),
  ]))

  expect report.findings.map(finding => (finding.fix, finding.anchor))
    == [(:overlap, 0), (:batch, 2), (:reuse, 2), (:reuse, 1)]

  var rng = random.new(seed)
  expect round_trips(run_fixed(report, edit rng)) == 3
}
