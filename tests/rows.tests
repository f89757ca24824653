import roundtrips { Call, FinishedBeforeStart, UnlistedTable, analyze }
import ./logs { during, get, naming }

test "a call that names a row of a table that it doesn't list is refused" {
  stray = naming("posts/7", each(get("users"), Call { ..get("users"), tables: [] }))
  expect analyze([during(5, 10, get("ads")), during(0, 5, stray)]) fails UnlistedTable {
    position: 1,
    site: "users",
    table: "posts",
  }

  expect "{UnlistedTable { position: 1, site: "users", table: "posts" }}"
    == "call 1, from users, names a row of posts but doesn't list that table"
}

test "the failure names the first table that isn't listed, and spelling counts" {
  expect analyze([naming("users/1 Users/1 posts/1", get("users"))]) fails UnlistedTable {
    position: 0,
    site: "users",
    table: "Users",
  }
}

test "the first bad call is reported, and for its times if those are backward too" {
  stray = naming("posts/7", get("users"))
  backward = during(5, 4, get("ads"))
  expect analyze([backward, stray]) fails FinishedBeforeStart { position: 0, site: "ads" }
  expect analyze([stray, backward]) fails UnlistedTable { position: 0, .. }
  expect analyze([during(5, 4, stray)]) fails FinishedBeforeStart { position: 0, site: "users" }
}

test "a call may name rows of some of its tables, and the report keeps them" {
  call = naming("posts/7 posts/7", Call { ..get("users"), tables: ["users", "posts"] })
  expect analyze([call]).calls == [call]
}
