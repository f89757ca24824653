// A pretend backend, and a way to run a program against it with all of a report's fixes made.

import random
import roundtrips { Call, Report, Row }
import ./plain { needs_directly, positions, writes_data_of }

// One thing that the fixed program does. It sends its calls together, unless it reuses a result.
pub data Step { calls: List<Size>, reused: Size? = none }

fn fixed_program(report: Report) -> List<Step> {
  var steps = List<Step>()
  for finding in report.findings {
    match finding.fix {
      :reuse => for at in finding.calls { steps.push(Step { calls: [at], reused: finding.anchor }) }
      :batch | :overlap => steps.push(Step { calls: finding.calls })
    }
  }

  fixed = report.findings.flat_map(finding => finding.calls)
  for at in 0..report.calls.size {
    if not fixed.has(at) { steps.push(Step { calls: [at] }) }
  }

  steps
}

// The backend's answer stands for the data: it's the writes to the call's data so far.
fn answer(calls: [Call], sent: [Size], at: Size) -> List<Size> {
  sent.filter(write => writes_data_of(calls[write], calls[at])).sorted()
}

// Takes the steps in any order that gives each what it needs, and returns them in that order.
pub fn run_fixed(report: Report, edit rng: random.Rng) -> List<Step> {
  calls = report.calls
  needs = List.filled_by(calls.size, at => positions(at).filter(i => needs_directly(calls, at, i)))
  var steps = fixed_program(report), sent = List<Size>(), taken = List<Step>()
  var answers = Map<Size, List<Size>>()
  while not steps.is_empty() {
    ready = positions(steps.size).filter(index => {
      step = steps[index]
      step.calls.all(at => needs[at].all(needed => answers.has(needed)))
        and (step.reused is none or step.reused is some(original) and sent.has(original))
    })

    expect not ready.is_empty()
    step = steps.remove(ready[rng.below(ready.size)])
    for at in step.calls {
      answers[at] = match step.reused {
        some(original) => answers[original]
        none => answer(calls, sent, at)
      }
    }

    if step.reused is none { sent.extend(step.calls) }
    taken.push(step)
  }

  for at in 0..calls.size {
    expect answers[at] == answer(calls, List.filled_by(at, i => i), at)
  }

  taken
}

// Says in which step of the fixed program each call's answer is fetched. For a reread, that's the
// step of its original.
pub fn steps_once_fixed(report: Report, edit rng: random.Rng) -> List<Int> {
  var fetched_in = List.filled(report.calls.size, 0)
  for index, step in run_fixed(report, edit rng) {
    for at in step.calls {
      fetched_in[at] = if step.reused is some(original) { fetched_in[original] } else { index }
    }
  }

  fetched_in
}

// Each row that a log names, another row of each table, and a row of a table that no call lists.
pub fn rows_to_watch(calls: [Call]) -> Set<Row> {
  tables = calls.flat_map(call => call.tables) + ["unlisted"]
  Set.of(calls.flat_map(call => call.rows) + tables.map(name => Row { table: name, key: "other" }))
}

fn may_touch(call: Call, row: Row) -> Bool {
  call.tables == []
    or call.rows.has(row)
    or (call.tables.has(row.table) and not call.rows.any(named => named.table == row.table))
}

// The writes that one row got, in order, and how many of them each of its reads saw.
pub data History { writes: List<Size> = [], seen: Map<Size, Size> = Map() }

// The backend takes a step's calls backward, since it needn't keep their order.
pub fn history_of(row: Row, calls: [Call], steps: [Step]) -> History {
  var history = History {}
  for step in steps {
    for at in step.calls.reversed().filter(at => may_touch(calls[at], row)) {
      if step.reused is some(original) {
        history.seen[at] = history.seen[original]
      } else if calls[at].access is :write {
        history.writes.push(at)
      } else {
        history.seen[at] = history.writes.size
      }
    }
  }

  history
}
