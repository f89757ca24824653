// The order of a report's calls, and the links between them.

import roundtrips { Link, analyze }
import ./helpers/logs { during, get, in_turn, put }

test "calls are put in the order that they started, and ties keep their order" {
  log = [during(5, 9, get("b")), during(5, 6, get("c")), during(-3, 20, get("a"))]
  expect analyze(log).calls.map(call => call.site) == ["a", "b", "c"]
}

test "each argument is linked to the first result that had it" {
  log = in_turn([
    get("posts", "", "post:1 user:7"),
    put("carts", "user:7", "cart:3 user:7"),
    get("items", "cart:3 page:1 user:7"),
  ])

  expect analyze(log).links == [
    [],
    [Link { key: "user:7", supplier: 0 }],
    [Link { key: "cart:3", supplier: 1 }, Link { key: "user:7", supplier: 0 }],
  ]
}

test "a call isn't supplied by its own result, or by a later one" {
  log = in_turn([get("users", "user:7", "user:7"), get("posts", "", "user:7")])
  expect analyze(log).links.all(links => links.is_empty())
}

test "a result that's still arriving can supply an argument" {
  log = [during(2, 4, get("users", "user:7")), during(0, 30, get("posts", "", "user:7"))]
  expect analyze(log).links[1] == [Link { key: "user:7", supplier: 0 }]
}

test "echoes can be dropped from a result" {
  call = get("users", "shop:1 user:7", "user:7 team:2 shop:1")
  expect call.without_echoes() == get("users", "shop:1 user:7", "team:2")
}
