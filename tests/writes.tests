// Which writes are batched.

import roundtrips { Budget, Call, Finding, OverBudget, analyze }
import ./helpers/logs { at, during, get, in_turn, marked, naming, put, put_anything, shaped }
import ./helpers/reports { groups }

// Lists fifty posts, and then reads and updates each.
fn job(has_marks: Bool, has_rows: Bool) -> List<Call> {
  keys = List.filled_by(50, i => "post:{i + 1}")
  var log: List<Call> = [at("job:3", shaped("list", get("posts", "", keys.join(" "))))]
  for key in keys {
    row = if has_rows { "posts/{key}" } else { "" }
    update = at("job:5", shaped("update post", put("posts", key)))
    log.push(naming(row, at("job:4", get("posts", key))))
    log.push(naming(row, if has_marks { marked(update) } else { update }))
  }

  in_turn(log)
}

fn waste_by_site(log: [Call]) -> List<(Text, Size)> {
  analyze(log).sites().map(site => (site.name, site.waste()))
}

fn note(id: Int, arguments: Str = "", returned: Str = "") -> Call {
  marked(naming("notes/{id}", put("notes", arguments, returned)))
}

test "a job that reads and updates each of fifty posts could make three calls" {
  log = job(has_marks: true, has_rows: true)
  expect groups(:batch, log)
    == [List.filled_by(50, i => 2 * i + 1), List.filled_by(50, i => 2 * i + 2)]
  expect waste_by_site(log) == [("job:4", 49), ("job:5", 49), ("job:3", 0)]

  report = analyze(log)
  expect report.waste() == 98
  report.check(Budget { max_calls: 101, max_waste: 98 })
  expect report.check(Budget { max_calls: 101, max_waste: 97 }) fails OverBudget { .. }
}

test "the job's writes are only batched if they're marked, and nothing is without rows" {
  expect waste_by_site(job(has_marks: false, has_rows: true))
    == [("job:4", 49), ("job:3", 0), ("job:5", 0)]
  expect analyze(job(has_marks: true, has_rows: false)).findings == []
}

test "inserts are batched, but not across a commit" {
  inserts = List.filled_by(50, id => note(id))
  expect analyze(in_turn(inserts)).waste() == 49

  log = in_turn(inserts[..20] + [put_anything("commit")] + inserts[20..])
  expect groups(:batch, log).map(calls => calls.size) == [20, 30] and analyze(log).waste() == 48
  expect analyze(in_turn(inserts.flat_map(insert => [insert, put_anything("commit")]))).findings
    == []
}

test "writes to one row never share a batch" {
  log = in_turn([1, 2, 1, 2, 3].map(id => note(id)))
  expect groups(:batch, log) == [[0, 1, 4], [2, 3]] and analyze(log).waste() == 3
}

test "a write isn't batched with the one that supplies it" {
  log = in_turn([note(1, "", "note:1"), note(2, "note:1"), note(3)])
  expect groups(:batch, log) == [[0, 2]] and analyze(log).waste() == 1
}

test "a write and a read of its row that run at the same time get no fix" {
  (start, finish) = each((6, 8), (4, 6), (9, 20))
  read = during(start, finish, at("viewer", naming("notes/2", get("notes"))))
  report = analyze([during(0, 5, note(1)), during(5, 10, note(2)), during(10, 15, note(3)), read])
  expect report.findings.map(finding => finding.calls.map(at => report.calls[at].rows[0].key))
    == [["1", "3"]]
  expect report.waste() == 1
}

test "writes that run at the same time are only batched if their rows differ" {
  expect groups(:batch, [during(0, 9, note(1)), during(0, 9, note(2))]) == [[0, 1]]
  expect groups(:batch, [during(0, 9, note(1)), during(0, 9, note(2)), during(8, 9, note(2))]) == []
}

test "writes aren't batched across a read of their whole table" {
  expect analyze(in_turn([note(1), get("notes"), note(2)])).findings == []
}

test "a batch of writes has one site, one shape, one list of tables and only marked writes" {
  other = each(
    at("import", note(2)),
    shaped("delete note", note(2)),
    Call { ..note(2), tables: ["notes", "audit"] },
    Call { ..note(2), is_batchable: false },
    Call { ..note(2), access: :read },
  )

  expect analyze(in_turn([note(1), other])).findings == []
}

test "a marked write is never reused or overlapped" {
  expect analyze(in_turn([note(1), note(1)])).findings == []
  expect analyze(in_turn([get("ads"), note(1)])).findings == []
  expect analyze(in_turn([note(1), get("ads")])).findings == []
}

test "the mark means nothing on a read" {
  log = in_turn([get("users", "user:1"), marked(get("users", "user:1")), marked(get("users"))])
  expect groups(:reuse, log) == [[1]] and groups(:batch, log) == [[0, 2]]
}

test "a batch of writes has its own line in the report" {
  expect "{analyze(job(has_marks: true, has_rows: true))}" == """
    101 calls, 98 round trips to save
    job:4: 50 calls
      batch saves 49: `get posts` is called for each item from job:3
    job:5: 50 calls
      batch saves 49: `update post` is called for each item from job:3 (writes)
    """
}

test "batches of reads and of writes are told apart, even with one site and one shape" {
  reads = [3, 4].map(id => Call { ..note(id), access: :read })
  report = analyze(in_turn([note(1), note(2)] + reads + [note(5)]))
  expect report.findings == [
    Finding { fix: :batch, access: :write, anchor: 0, calls: [0, 1, 4], saved: [1, 4] },
    Finding { fix: :batch, access: :read, anchor: 2, calls: [2, 3], saved: [3] },
  ]

  expect report.sites()[0].savings.map(saving => (saving.access, saving.round_trips))
    == [(:write, 2), (:read, 1)]
  expect "{report}" == """
    5 calls, 3 round trips to save
    notes: 5 calls
      batch saves 2: `put notes` is called for one item at a time (writes)
      batch saves 1: `put notes` is called for one item at a time
    """
}
