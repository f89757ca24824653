// Which logs are over a budget, and what the failure says.

import roundtrips { Breach, Budget, Report, analyze }
import ./helpers/logs { at, get, in_turn, put, shaped }
import ./helpers/plain { our_calls }
import ./helpers/random_logs { on_random_reports }
import ./helpers/reports { breaches, failure_text }

// It has 4 calls, of which 2 are at one site and 1 is waste.
fn report() -> Report {
  analyze(in_turn([
    get("posts", "", "user:1 user:2"),
    get("users", "user:1"),
    get("users", "user:2"),
    put("audit"),
  ]))
}

test "a log may use all of its budget" {
  expect breaches(report(), Budget { max_calls: 4, max_calls_per_site: 2, max_waste: 1 }) == []
  expect breaches(report(), Budget { max_calls: 4 }) == []
  analyze([]).check(Budget { max_calls: 0, max_calls_per_site: 0, max_waste: 0 })
}

test "each limit is checked by itself" {
  expect breaches(report(), Budget { max_calls: 3 })
    == [Breach { measure: :calls, count: 4, limit: 3 }]
  expect breaches(report(), Budget { max_calls: 4, max_waste: 0 })
    == [Breach { measure: :waste, count: 1, limit: 0 }]
  expect breaches(report(), Budget { max_calls: 4, max_calls_per_site: 1 })
    == [Breach { measure: :calls_at("users"), count: 2, limit: 1 }]
}

test "a site with no waste is held to its limit too" {
  expect breaches(report(), Budget { max_calls: 4, max_calls_per_site: 0 })
      .map(breach => breach.measure)
    == [:calls_at("users"), :calls_at("posts"), :calls_at("audit")]
}

test "the failure names every breach, and what to fix" {
  budget = Budget { max_calls: 3, max_calls_per_site: 1, max_waste: 0 }
  expect failure_text(report(), budget) == """
    over budget: 4 calls, and the limit is 3
    over budget: 1 wasted round trip, and the limit is 0
    over budget: 2 calls at users, and the limit is 1
    4 calls, 1 round trip to save
    users: 2 calls
      batch saves 1: `get users` is called for each item from posts
    """
}

test "the failure's counts of calls and of waste have commas, but a limit or a saving doesn't" {
  log = List.filled_by(1200, id => at("p:1", shaped("get user", get("users", "user:{id}"))))
  budget = Budget { max_calls: 1000, max_calls_per_site: 1000, max_waste: 1000 }
  expect failure_text(analyze(in_turn(log)), budget) == """
    over budget: 1,200 calls, and the limit is 1000
    over budget: 1,199 wasted round trips, and the limit is 1000
    over budget: 1,200 calls at p:1, and the limit is 1000
    1,200 calls, 1,199 round trips to save
    p:1: 1,200 calls
      batch saves 1199: `get user` is called for one item at a time
    """
}

test "a log is held to the count at each of its sites" (seed: u64) {
  on_random_reports(seed, report => {
    calls = our_calls(report)
    limit = calls.size / 3
    found = breaches(report, Budget { max_calls: calls.size, max_calls_per_site: limit })
    expected = Set.of(calls.map(call => call.site))
      .map(site => Breach {
        measure: :calls_at(site),
        count: calls.count(call => call.site == site),
        limit,
      })
      .filter(breach => breach.count > limit)

    expect found.size == expected.size and expected.all(breach => found.has(breach))
  })
}
