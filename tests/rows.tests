// How naming rows changes which calls touch the same data.

import roundtrips { Call, analyze }
import ./helpers/logs { during, get, in_turn, marked, naming, put, put_anything }
import ./helpers/reports { groups }

test "a call may name rows of some of its tables, and the report keeps them" {
  call = naming("posts/7 posts/7", Call { ..get("users"), tables: ["users", "posts"] })
  expect analyze([call]).calls == [call]
}

fn user(id: Int) -> Call { naming("users/{id}", get("users")) }
fn put_user(id: Int) -> Call { naming("users/{id}", put("users")) }

// Fifty times, makes the same read and then writes the next row. The 25th write is given.
fn reads_amid_writes(read: Call, middle_write: Call) -> List<Call> {
  in_turn(List.filled_by(100, at => {
    if at % 2 == 0 { read } else if at == 49 { middle_write } else { put_user(at / 2 + 1) }
  }))
}

test "a read is reused across writes to other rows" {
  log = reads_amid_writes(user(999), put_user(25))
  expect groups(:reuse, log) == [List.filled_by(49, i => 2 * i + 2)] and analyze(log).waste() == 49
}

test "a read isn't reused across a write that names its row, or names none" {
  log = reads_amid_writes(user(999), naming(each("users/25 users/999", ""), put("users")))
  expect groups(:reuse, log).map(calls => calls.size) == [24, 24] and analyze(log).waste() == 48
}

test "a read that names no rows isn't reused across a write to any" {
  expect analyze(reads_amid_writes(get("users"), put_user(25))).findings == []
}

test "a write may touch all of a table that it lists and names no rows of" {
  write = Call { ..put("users"), tables: ["users", "posts"] }
  expect groups(:reuse, in_turn([user(7), naming("users/8 posts/7", write), user(7)])) == [[2]]
  expect analyze(in_turn([user(7), naming("posts/8", write), user(7)])).findings == []
}

test "a call that lists no tables may touch any row" {
  anything = Call { ..get("anything"), tables: [] }
  expect analyze(in_turn([user(7), put_anything("anything"), user(7)])).findings == []
  expect analyze(in_turn([anything, put_user(7), anything])).findings == []
}

test "rows are compared exactly" {
  write = naming(each("users/07", "users/7.0", "users/"), put("users"))
  expect groups(:reuse, in_turn([user(7), write, user(7)])) == [[2]]

  // A table and a key aren't run together.
  read = naming("a/bc", get("a"))
  other = naming("a/x ab/c", Call { ..put("a"), tables: ["a", "ab"] })
  expect groups(:reuse, in_turn([read, other, read])) == [[2]]
}

test "a reread names the same rows in the same order, and a batch needn't" {
  other = naming(each("users/2 users/1", "users/1", "users/1 users/2 users/2", ""), get("users"))
  log = in_turn([naming("users/1 users/2", get("users")), other])
  expect groups(:reuse, log) == [] and groups(:batch, log) == [[0, 1]]
}

test "a read can start ahead of a write to another row" {
  log = in_turn([get("settings"), put_user(8), user(7)])
  expect groups(:overlap, log) == [[0, 2]] and analyze(log).waste() == 1
  expect analyze(in_turn([get("settings"), put_user(7), user(7)])).findings == []
}

test "a write that runs alongside a read only matters if they share a row" {
  reads = [during(0, 10, user(7)), during(10, 20, user(7))]
  expect groups(:reuse, reads + [during(5, 15, put_user(8))]) == [[2]]
  expect analyze(reads + [during(5, 15, put_user(7))]).findings == []
}

test "reads that each follow a write to their own row are batched" {
  expect groups(:batch, in_turn([put_user(1), user(1), put_user(2), user(2)])) == [[1, 3]]
  expect analyze(in_turn([user(1), put_user(2), user(2)])).findings == []
}

test "a batch may reorder unmarked writes, unless they name a row in common" {
  lookup = get("session", "", "user:1")
  first = naming("users/1", get("users", "user:1"))
  expect groups(:batch, in_turn([lookup, first, put_user(1), put_user(2), user(2)])) == [[1, 4]]

  ordered = [1, 2].map(id => naming("users/{id} users/order", put("users")))
  expect groups(:batch, in_turn([lookup, first] + ordered + [user(2)])) == []
}

test "two writes also keep their order if both list a made-up table" {
  lookup = get("session", "", "user:1")
  first = naming("users/1", get("users", "user:1"))
  ordered = [1, 2].map(id => Call { ..put_user(id), tables: ["users", "order:checkout"] })
  expect groups(:batch, in_turn([lookup, first] + ordered + [user(2)])) == []
  expect groups(:batch, in_turn(ordered.map(write => marked(write)))) == []
}
