// Makes all of a report's fixes at once, and runs the fixed program against a pretend backend. It
// has to get to the end, and every call has to see the data that it saw before.

import random
import roundtrips { Call, Report, analyze }
import ./logs { during, get, in_turn, put }
import ./plain { needs_directly, positions, with_fix, writes_data_of }
import ./random_logs { on_random_reports }

// One thing that the fixed program does. It sends its calls together, unless it reuses a result.
data Step { calls: List<Size>, reused: Size? = none }

fn fixed_program(report: Report) -> List<Step> {
  var steps = List<Step>()
  for finding in report.findings {
    match finding.fix {
      :reuse => for at in finding.calls { steps.push(Step { calls: [at], reused: finding.anchor }) }
      :batch | :overlap => steps.push(Step { calls: finding.calls })
    }
  }

  fixed = report.findings.flat_map(finding => finding.calls)
  for at in 0..report.calls.size {
    if not fixed.has(at) { steps.push(Step { calls: [at] }) }
  }

  steps
}

// The backend's answer stands for the data: it's the writes to the call's data so far.
fn answer(calls: [Call], sent: [Size], at: Size) -> List<Size> {
  sent.filter(write => writes_data_of(calls[write], calls[at])).sorted()
}

// Takes the steps in any order that gives each what it needs, and returns the round trips made.
fn run_fixed(report: Report, edit rng: random.Rng) -> Int {
  calls = report.calls
  needs = List.filled_by(calls.size, at => positions(at).filter(i => needs_directly(calls, at, i)))
  var steps = fixed_program(report), sent = List<Size>(), round_trips = 0
  var answers = Map<Size, List<Size>>()
  while not steps.is_empty() {
    ready = positions(steps.size).filter(index => {
      step = steps[index]
      step.calls.all(at => needs[at].all(needed => answers.has(needed)))
        and (step.reused is none or step.reused is some(original) and sent.has(original))
    })

    expect not ready.is_empty()
    step = steps.remove(ready[rng.below(ready.size)])
    for at in step.calls {
      answers[at] = match step.reused {
        some(original) => answers[original]
        none => answer(calls, sent, at)
      }
    }

    if step.reused is none {
      sent.extend(step.calls)
      round_trips += 1
    }
  }

  for at in 0..calls.size {
    expect answers[at] == answer(calls, List.filled_by(at, i => i), at)
  }

  round_trips
}

test "with every fix made, the program finishes and each call sees what it did" (seed: u64) {
  var rng = random.new(seed)
  on_random_reports(seed, report => { _ = run_fixed(report, edit rng) })
}

test "calls that were made in turn take exactly the reported waste fewer round trips" (seed: u64) {
  var rng = random.new(seed)
  on_random_reports(seed, original => {
    report = analyze(in_turn(original.calls)) catch e { panic("{e}") }
    expect run_fixed(report, edit rng) == report.calls.size - report.waste()
  })
}

// Has one caller start a few calls at a time, and wait for all of them before it goes on.
fn in_waves(calls: [Call], edit rng: random.Rng) -> List<Call> {
  var log = List<Call>(), start = 0
  for call in calls {
    if rng.below(2) == 0 { start += 10 }
    log.push(during(start, start + 1 + rng.below(10), call))
  }

  log
}

test "a caller that makes its calls in waves waits less by exactly what the overlaps save" (
  seed: u64,
) {
  var rng = random.new(seed)
  on_random_reports(seed, original => {
    report = analyze(in_waves(original.calls, edit rng)) catch e { panic("{e}") }
    reused = with_fix(report, :reuse).flat_map(finding => finding.calls)
    made = positions(report.calls.size).filter(at => not reused.has(at))
    var starts = report.calls.map(call => call.start)
    waits_before = Set.of(made.map(at => starts[at])).size
    overlaps = with_fix(report, :overlap)
    for finding in overlaps {
      for at in finding.calls { starts[at] = starts[finding.anchor] }
    }

    waits_after = Set.of(made.map(at => starts[at])).size
    expect waits_before - waits_after == overlaps.sum(finding => finding.saved.size)
  })
}

test "a result can be reused from a batch, or from an overlap" (seed: u64) {
  report = analyze(in_turn([
    get("posts", "", "user:1 user:2"),
    get("ads"),
    get("users", "user:1", "team:1"),
    get("users", "user:1", "team:1"),
    put("visits", "team:1"),
    get("users", "user:2"),
    get("ads"),
  ]))

  expect report.findings.map(finding => (finding.fix, finding.anchor))
    == [(:overlap, 0), (:batch, 2), (:reuse, 2), (:reuse, 1)]

  var rng = random.new(seed)
  expect run_fixed(report, edit rng) == 3
}
