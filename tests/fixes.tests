// What happens when all of a report's fixes are made at once. The fixed program has to get to the
// end, and every call has to see the data that it saw before.

import random
import roundtrips { Call, analyze }
import ./helpers/backend { Step, history_of, rows_to_watch, run_fixed }
import ./helpers/logs { during, get, in_turn, put }
import ./helpers/plain { positions, with_fix }
import ./helpers/random_logs { on_random_reports }
import ./helpers/reports { analyze_like }

fn round_trips(steps: [Step]) -> Int { steps.count(step => step.reused is none) }

test "with every fix made, the program finishes and each call sees what it did" (seed: u64) {
  var rng = random.new(seed)
  on_random_reports(seed, report => { _ = run_fixed(report, edit rng) })
}

test "with every fix made, each row gets the same writes in order, and its reads see the same" (
  seed: u64,
) {
  var rng = random.new(seed)
  on_random_reports(seed, report => {
    calls = report.calls
    as_logged = List.filled_by(calls.size, at => Step { calls: [at] })
    fixed = run_fixed(report, edit rng)
    for row in rows_to_watch(calls) {
      expect history_of(row, calls, fixed) == history_of(row, calls, as_logged)
    }
  })
}

test "calls that were made in turn take exactly the reported waste fewer round trips" (seed: u64) {
  var rng = random.new(seed)
  on_random_reports(seed, original => {
    report = analyze_like(original, in_turn(original.calls))
    expect round_trips(run_fixed(report, edit rng)) == report.calls.size - report.waste()
  })
}

// Has one caller start a few calls at a time, and wait for all of them before it goes on.
fn in_waves(calls: [Call], edit rng: random.Rng) -> List<Call> {
  var log = List<Call>(), start = 0
  for call in calls {
    if rng.below(2) == 0 { start += 10 }
    log.push(during(start, start + 1 + rng.below(10), call))
  }

  log
}

test "a caller that makes its calls in waves waits less by exactly what the overlaps save" (
  seed: u64,
) {
  var rng = random.new(seed)
  on_random_reports(seed, original => {
    report = analyze_like(original, in_waves(original.calls, edit rng))
    reused = with_fix(report, :reuse).flat_map(finding => finding.calls)
    made = positions(report.calls.size).filter(at => not reused.has(at))
    var starts = report.calls.map(call => call.start)
    waits_before = Set.of(made.map(at => starts[at])).size
    overlaps = with_fix(report, :overlap)
    for finding in overlaps {
      for at in finding.calls { starts[at] = starts[finding.anchor] }
    }

    waits_after = Set.of(made.map(at => starts[at])).size
    expect waits_before - waits_after == overlaps.sum(finding => finding.saved.size)
  })
}

test "a result can be reused from a batch, or from an overlap" (seed: u64) {
  report = analyze(in_turn([
    get("posts", "", "user:1 user:2"),
    get("ads"),
    get("users", "user:1", "team:1"),
    get("users", "user:1", "team:1"),
    put("visits", "team:1"),
    get("users", "user:2"),
    get("ads"),
  ]))

  expect report.findings.map(finding => (finding.fix, finding.anchor))
    == [(:overlap, 0), (:batch, 2), (:reuse, 2), (:reuse, 1)]

  var rng = random.new(seed)
  expect round_trips(run_fixed(report, edit rng)) == 3
}
