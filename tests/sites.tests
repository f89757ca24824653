// A report's sites: their counts, their order and how the whole report is laid out.

import roundtrips { Call, Fix, Saving, analyze }
import ./helpers/logs { at, get, in_turn }
import ./helpers/plain { our_calls, with_fix }
import ./helpers/random_logs { on_random_reports }

fn page() -> List<Call> {
  in_turn([
    get("posts", "", "user:1 user:2"),
    get("ads"),
    get("users", "user:1"),
    get("users", "user:2"),
    get("users", "user:1"),
    get("users", "user:2"),
    at("footer", get("ads")),
  ])
}

test "waste is added up by site, with the most first" {
  sites = analyze(page()).sites()
  expect sites.map(site => (site.name, site.call_count, site.waste()))
    == [("users", 4, 3), ("ads", 1, 1), ("footer", 1, 1), ("posts", 1, 0)]

  expect sites[0].savings == [
    Saving { fix: :reuse, shape: "get users", round_trips: 2, related_sites: Set.of(["users"]) },
    Saving { fix: :batch, shape: "get users", round_trips: 1, related_sites: Set.of(["posts"]) },
  ]
}

test "the text names each fix, what it saves and where to look" {
  expect "{analyze(page())}" == """
    7 calls, 5 round trips to save
    users: 4 calls
      reuse saves 2: `get users` repeats a read made at users
      batch saves 1: `get users` is called for each item from posts
    ads: 1 call
      overlap saves 1: `get ads` could start together with posts
    footer: 1 call
      reuse saves 1: `get ads` repeats a read made at ads
    """
}

test "a log with no waste is one line" {
  expect "{analyze([get("posts")])}" == "1 call, 0 round trips to save"
}

test "sites are in order of waste, and then of their first calls" (seed: u64) {
  on_random_reports(seed, report => {
    saved_at = report.findings.flat_map(finding => finding.saved).map(at => report.calls[at].site)
    names = Set.of(our_calls(report).map(call => call.site)).keys()
    expected = names.map(name => (name, saved_at.count(site => site == name)))
    expect report.sites().map(site => (site.name, Int(site.waste())))
      == expected.sorted_by(((_, waste)) => -waste)
  })
}

test "each call and each saved round trip is counted at its own site" (seed: u64) {
  on_random_reports(seed, report => {
    sites = report.sites()
    expect sites.sum(site => site.call_count) == our_calls(report).size
    for site in sites {
      expect site.call_count == report.calls.count(call => call.site == site.name)
      for fix in Fix.all {
        saved = with_fix(report, fix).flat_map(finding => finding.saved)
        expect site.savings.filter(saving => saving.fix == fix).sum(saving => saving.round_trips)
          == saved.count(at => report.calls[at].site == site.name)
      }
    }
  })
}
