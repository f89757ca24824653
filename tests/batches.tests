// Which reads are batched.

import roundtrips { Call, Finding, analyze }
import ./helpers/logs { at, during, get, in_turn, put, shaped }
import ./helpers/reports { groups }

fn user(id: Int, returned: Str = "") -> Call { get("users", "user:{id}", returned) }

test "one query for each of fifty rows could be a single query" {
  posts = get("posts", "", List.filled_by(50, id => "user:{id}").join(" "))
  report = analyze(in_turn([posts] + List.filled_by(50, id => user(id, "user:{id}"))))
  expect report.findings == [
    Finding {
      fix: :batch,
      anchor: 1,
      calls: List.filled_by(50, i => i + 1),
      saved: List.filled_by(49, i => i + 2),
    },
  ]
}

test "a reread is counted once, and isn't in the batch too" {
  log = in_turn([user(1), user(2), user(1), user(3), user(2)])
  expect groups(:batch, log) == [[0, 1, 3]] and groups(:reuse, log) == [[2], [4]]
  expect analyze(log).waste() == 4
}

test "a fan-out that runs concurrently is still a fan-out" {
  expect groups(:batch, [during(0, 10, user(1)), during(0, 10, user(2))]) == [[0, 1]]
}

test "a batch has one site, one shape and one list of tables" {
  of_staff = Call { ..user(2), tables: ["staff"] }
  other = each(at("sidebar", user(2)), shaped("count users", user(2)), of_staff)

  expect groups(:batch, in_turn([user(1), other])) == []
}

test "calls that follow a chain aren't batched" {
  expect analyze(in_turn([user(1, "user:2"), user(2, "user:3"), user(3)])).findings == []
}

test "a need by way of another call prevents a batch" {
  middle = each(get("teams", "team:5", "user:2"), put("teams", "team:5", "user:2"))
  expect groups(:batch, in_turn([user(1, "team:5"), middle, user(2)])) == []
}

test "a need by way of stored data prevents a batch" {
  log = [user(1, "team:5"), put("teams", "team:5"), get("teams", "", "user:2"), user(2)]
  expect groups(:batch, in_turn(log)) == []
}

test "a key that two results had may have come from either" {
  log = [get("posts", "", "user:1 user:2"), user(1, "user:2"), user(2)]
  expect groups(:batch, in_turn(log)) == []
}

test "an echoed argument looks like a need until it's dropped" {
  log = in_turn([get("users", "shop:1 user:1", "shop:1"), get("users", "shop:1 user:2", "shop:1")])
  expect groups(:batch, log) == []
  expect groups(:batch, log.map(call => call.without_echoes())) == [[0, 1]]
}

test "a tree is batched a level at a time" {
  log = [user(1, "user:2 user:3"), user(2, "user:4"), user(4), user(3, "user:5"), user(5)]

  expect groups(:batch, in_turn(log)) == [[1, 3], [2, 4]]
}

test "reads at different depths aren't batched, even if they're independent" {
  log = [put("posts", "post:1", "user:1"), user(1), put("posts", "post:2", "user:2"), user(2)]
  expect analyze(in_turn(log)).findings == []
}

test "the log's order says which of two calls with one start could have supplied the other" {
  (stream, row) = (during(0, 10, user(1, "user:2")), during(0, 5, user(2)))
  expect groups(:batch, [stream, row]) == []
  expect groups(:batch, [row, stream]) == [[0, 1]]
}

test "nested fan-outs get a batch each" {
  log = [user(1, "team:1"), get("teams", "team:1"), user(2, "team:2"), get("teams", "team:2")]
  expect groups(:batch, in_turn(log)) == [[0, 2], [1, 3]]
}

test "two batches that would each need the other aren't suggested" {
  log = [user(1, "team:1"), get("teams", "team:1"), get("teams", "team:2", "user:2"), user(2)]
  expect groups(:batch, in_turn(log)) == []
}

test "a batch doesn't reach across a write to its data" {
  log = [user(1), user(2), put("users"), user(3), put("audit"), user(4)]
  expect groups(:batch, in_turn(log)) == [[0, 1], [3, 5]]
  expect groups(:batch, [
    during(0, 15, put("users")),
    during(5, 9, user(1)),
    during(20, 30, user(2)),
  ]) == []
}

test "polling for a change isn't a fan-out" {
  expect analyze(in_turn([user(1, "state:new"), user(1, "state:ready")])).findings == []
}

test "unmarked writes aren't batched" {
  expect analyze(in_turn([put("users", "user:1"), put("users", "user:2")])).findings == []
}
