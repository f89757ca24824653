// Which reads are told to reuse an earlier result.

import roundtrips { Call, Finding, analyze }
import ./helpers/logs { at, during, get, in_turn, put, put_anything, shaped }
import ./helpers/reports { groups }

fn user() -> Call { get("users", "user:7", "team:2") }

test "an empty log has no waste" {
  expect analyze([]).findings == [] and analyze([]).waste() == 0
}

test "identical reads can reuse the first, wherever they're made" {
  report = analyze(in_turn([user(), at("sidebar", user()), user()]))
  expect report.findings == [Finding { fix: :reuse, anchor: 0, calls: [1, 2], saved: [1, 2] }]
  expect report.waste() == 2
}

test "a read that differs in any way isn't a reread" {
  other = each(
    shaped("count users", user()),
    Call { ..user(), tables: ["staff"] },
    Call { ..user(), arguments: ["user:8"] },
    Call { ..user(), returned_keys: ["team:3"] },
  )

  expect groups(:reuse, in_turn([user(), other])) == []
}

test "a read isn't redundant after a write to its data" {
  write = each(
    put("users", "user:8"),
    Call { ..put("teams"), tables: ["teams", "users"] },
    put_anything("commit"),
  )

  expect groups(:reuse, in_turn([user(), write, user(), user()])) == [[3]]
}

test "a write to other data doesn't matter, unless the read names no tables" {
  expect groups(:reuse, in_turn([user(), put("audit"), user()])) == [[2]]
  unnamed = Call { ..user(), tables: [] }
  expect groups(:reuse, in_turn([unnamed, put("audit"), unnamed])) == []
}

test "a write that overlaps either read may have come between" {
  (start, finish) = each((0, 11), (0, 99), (19, 21), (35, 36), (39, 99))
  log = [during(10, 20, user()), during(30, 40, user()), during(start, finish, put("users"))]
  expect groups(:reuse, log) == []
}

test "a write that only touches the reads' ends didn't come between" {
  expect groups(:reuse, in_turn([put("users"), user(), user(), put("users")])) == [[2]]
}

test "the log's order decides when every call has the same time" {
  expect groups(:reuse, [user(), put("users"), user()]) == []
  expect groups(:reuse, [put("users"), user(), user(), put("users")]) == [[2]]
}

test "identical reads that run at the same time could share one call" {
  expect groups(:reuse, [during(0, 10, user()), during(1, 9, user())]) == [[1]]
}

test "an answer that changed and changed back isn't reused" {
  moved = get("users", "user:7", "team:3")
  expect groups(:reuse, in_turn([user(), moved, user(), user()])) == [[3]]
}

test "keys that come back in another order hide a reuse" {
  (sorted, swapped) = (get("tags", "", "a b"), get("tags", "", "b a"))
  expect analyze(in_turn([sorted, swapped, sorted])).findings == []

  log = in_turn([sorted, sorted, sorted])
  expect groups(:reuse, log) == [[1, 2]] and analyze(log).waste() == 2
}

test "a repeated write is never waste" {
  expect analyze(in_turn([put("visits", "page:1"), put("visits", "page:1")])).waste() == 0
}
