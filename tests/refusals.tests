// Which logs are refused, and what the failure says.

import roundtrips { Call, FinishedBeforeStart, UnlistedTable, analyze }
import ./helpers/logs { at, during, get, naming }

test "a call that finished before it started is refused" {
  log = [during(9, 9, get("a")), during(5, 4, get("b"))]
  expect analyze(log) fails FinishedBeforeStart { position: 1, site: "b" }
  expect "{FinishedBeforeStart { position: 1, site: "b" }}"
    == "call 1, from b, finished before it started"
}

test "a call that names a row of a table that it doesn't list is refused" {
  stray = naming("posts/7", each(get("users"), Call { ..get("users"), tables: [] }))
  expect analyze([during(5, 10, get("ads")), during(0, 5, stray)]) fails UnlistedTable {
    position: 1,
    site: "users",
    table: "posts",
  }

  expect "{UnlistedTable { position: 1, site: "users", table: "posts" }}"
    == "call 1, from users, names a row of posts but doesn't list that table"
}

test "the failure names the first table that isn't listed, and spelling counts" {
  expect analyze([naming("users/1 Users/1 posts/1", get("users"))]) fails UnlistedTable {
    position: 0,
    site: "users",
    table: "Users",
  }
}

test "the first bad call is reported, and for its times if those are backward too" {
  stray = naming("posts/7", get("users"))
  backward = during(5, 4, get("ads"))
  expect analyze([backward, stray]) fails FinishedBeforeStart { position: 0, site: "ads" }
  expect analyze([stray, backward]) fails UnlistedTable { position: 0, .. }
  expect analyze([during(5, 4, stray)]) fails FinishedBeforeStart { position: 0, site: "users" }
}

test "a log is refused for a call that's left out" {
  first = during(0, 5, get("posts"))
  theirs = at("session:1", get("sessions"))
  expect analyze([first, during(10, 5, theirs)], ["session:1"]) fails FinishedBeforeStart {
    position: 1,
    site: "session:1",
  }

  expect analyze([first, naming("users/7", theirs)], ["session:1"]) fails UnlistedTable {
    position: 1,
    site: "session:1",
    table: "users",
  }
}
