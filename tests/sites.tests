import roundtrips { Call, Saving, Site, analyze }
import ./logs { get, in_turn }

fn page() -> List<Call> {
  in_turn([
    get("posts", "", "user:1 user:2"),
    get("ads"),
    get("users", "user:1"),
    get("users", "user:2"),
    get("users", "user:1"),
    get("users", "user:2"),
    Call { ..get("ads"), site: "footer" },
  ])
}

test "waste is added up by site, with the most first" {
  sites = analyze(page()).sites()
  expect sites.map(site => (site.name, site.call_count, site.waste()))
    == [("users", 4, 3), ("ads", 1, 1), ("footer", 1, 1), ("posts", 1, 0)]

  expect sites[0].savings == [
    Saving { fix: :reuse, shape: "get users", round_trips: 2, related_sites: Set.of(["users"]) },
    Saving { fix: :batch, shape: "get users", round_trips: 1, related_sites: Set.of(["posts"]) },
  ]
}

test "the text names each fix, what it saves and where to look" {
  expect "{analyze(page())}" == """
    7 calls, 5 round trips to save
    users: 4 calls
      reuse saves 2: `get users` repeats a read made at users
      batch saves 1: `get users` is called for each item from posts
    ads: 1 call
      overlap saves 1: `get ads` could start together with posts
    footer: 1 call
      reuse saves 1: `get ads` repeats a read made at ads
    """
}

test "a fan-out's items needn't come from the log" {
  expect "{analyze(in_turn([get("users", "user:1"), get("users", "user:2")]))}" == """
    2 calls, 1 round trip to save
    users: 2 calls
      batch saves 1: `get users` is called for one item at a time
    """
}

test "a log with no waste is one line" {
  expect "{analyze([get("posts")])}" == "1 call, 0 round trips to save"
}
