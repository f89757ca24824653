// What a lock or an unlock holds back.

import random
import roundtrips { Call, analyze }
import ./helpers/backend { steps_once_fixed }
import ./helpers/logs { at, get, in_turn, marked, naming, put, put_anything, shaped }
import ./helpers/random_logs { on_random_reports }
import ./helpers/reports { analyze_like, groups, last_line }

fn locked(calls: [Call]) -> List<Call> { [put_anything("lock")] + calls + [put_anything("unlock")] }

fn read_account(site: Str) -> Call { at(site, naming("accounts/7", get("accounts"))) }

fn update_account(id: Int) -> Call { at("update", naming("accounts/{id}", put("accounts"))) }

test "a locked read doesn't reuse one from before the lock" {
  log = [read_account("peek")] + locked([read_account("read"), update_account(7)])
  expect analyze(in_turn(log)).findings == []
}

test "a locked read isn't started before its lock" {
  log = [get("config")] + locked([read_account("read"), update_account(7)])
  expect analyze(in_turn(log)).findings == []
}

test "updates that are locked separately aren't batched" {
  log = List.filled_by(50, id => locked([marked(update_account(id))])).flat_map(calls => calls)
  expect analyze(in_turn(log)).findings == []
}

test "a read is only reused under one taking of a lock" {
  read = read_account("read")
  expect analyze(in_turn(locked([read]) + locked([read]))).findings == []

  log = in_turn(locked([read, read]))
  expect groups(:reuse, log) == [[2]] and analyze(log).waste() == 1
}

test "a lock that's left out still stops a reuse" {
  read = read_account("read")
  expect "{analyze(in_turn([read] + locked([read])), ["lock", "unlock"])}"
    == "2 calls, 0 round trips to save (2 calls left out)"
}

test "reads are batched on each side of an unlock" {
  reads = [1, 2, 3, 4, 5].map(id => at("p:2", shaped("get user", get("users", "user:{id}"))))
  expect last_line(locked(reads[..2]) + reads[2..])
    == "  batch saves 3: `get user` is called for one item at a time (2 separate batches)"
}

test "a lock that lists tables protects only the data that it touches" {
  (peek, read) = (read_account("peek"), read_account("read"))
  expect groups(:reuse, in_turn([peek, put("locks"), read])) == [[2]]

  row_lock = Call { ..naming("accounts/7", put("locks")), tables: ["locks", "accounts"] }
  expect analyze(in_turn([peek, row_lock, read])).findings == []
}

// Has some of a log's calls take or release a lock instead. They keep their sites and their times,
// so a lock may be a library's, or run beside other calls.
fn with_locks(calls: [Call], edit rng: random.Rng) -> List<Call> {
  calls.map(call => {
    if rng.below(8) > 0 { return call }
    Call { ..put_anything("lock"), site: call.site, start: call.start, finish: call.finish }
  })
}

test "with every fix made, each call is answered on the side of each lock that it was on" (
  seed: u64,
) {
  var rng = random.new(seed)
  on_random_reports(seed, original => {
    report = analyze_like(original, with_locks(original.calls, edit rng))
    steps = steps_once_fixed(report, edit rng)
    for lock, call in report.calls {
      if call.shape != "lock" { continue }

      expect steps[..lock].all(step => step < steps[lock])
      expect steps[lock + 1..].all(step => step > steps[lock])
    }
  })
}
