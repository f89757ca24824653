import roundtrips { Call, Finding, Report, Saving, analyze }
import ./helpers/logs { at, during, get, in_turn }
import ./helpers/plain { fixes_behind, our_calls }
import ./helpers/random_logs { on_random_reports }

fn page() -> List<Call> {
  in_turn([
    get("posts", "", "user:1 user:2"),
    get("ads"),
    get("users", "user:1"),
    get("users", "user:2"),
    get("users", "user:1"),
    get("users", "user:2"),
    at("footer", get("ads")),
  ])
}

test "waste is added up by site, with the most first" {
  sites = analyze(page()).sites()
  expect sites.map(site => (site.name, site.call_count, site.waste()))
    == [("users", 4, 3), ("ads", 1, 1), ("footer", 1, 1), ("posts", 1, 0)]

  expect sites[0].savings == [
    Saving { fix: :reuse, shape: "get users", round_trips: 2, related_sites: Set.of(["users"]) },
    Saving { fix: :batch, shape: "get users", round_trips: 1, related_sites: Set.of(["posts"]) },
  ]
}

test "the text names each fix, what it saves and where to look" {
  expect "{analyze(page())}" == """
    7 calls, 5 round trips to save
    users: 4 calls
      reuse saves 2: `get users` repeats a read made at users
      batch saves 1: `get users` is called for each item from posts
    ads: 1 call
      overlap saves 1: `get ads` could start together with posts
    footer: 1 call
      reuse saves 1: `get ads` repeats a read made at ads
    """
}

test "a fan-out's items needn't come from the log" {
  expect "{analyze(in_turn([get("users", "user:1"), get("users", "user:2")]))}" == """
    2 calls, 1 round trip to save
    users: 2 calls
      batch saves 1: `get users` is called for one item at a time
    """
}

test "a log with no waste is one line" {
  expect "{analyze([get("posts")])}" == "1 call, 0 round trips to save"
}

test "a saving points to every site that it involves" {
  log = in_turn([
    get("posts", "", "user:1"),
    get("likes", "", "user:2"),
    get("users", "user:1"),
    get("users", "user:2"),
    at("header", get("ads", "slot:1")),
    at("sidebar", get("ads", "slot:2")),
    at("footer", get("ads", "slot:1")),
    at("footer", get("ads", "slot:2")),
  ])

  lines = "{analyze(log)}".lines().map(line => "{line.trim()}")
  expect lines.has("batch saves 1: `get users` is called for each item from posts, likes")
  expect lines.has("reuse saves 2: `get ads` repeats a read made at header, sidebar")
}

test "an overlap names each site that has to move to save the wait" {
  log = [
    during(0, 10, get("user")),
    during(0, 12, get("cart")),
    during(12, 20, get("ads")),
    during(12, 20, get("news")),
  ]

  expect "{analyze(log)}" == """
    4 calls, 1 round trip to save
    ads: 1 call
      overlap saves 1: `get ads` could start together with user, news
    """
}

// The sites that a saved call of a reuse or an overlap points to.
fn sites_to_look_at(calls: [Call], finding: Finding, saved: Size) -> List<Text> {
  beside =
    finding.calls.filter(at => at != saved and finding.saved.last_where(i => i <= at) == saved)
  [calls[finding.anchor].site] + beside.map(at => calls[at].site)
}

// Goes through the log, and notes who first returned each item of a line's batches.
fn item_sources(report: Report, name: Str, saving: Saving) -> List<Text> {
  calls = report.calls
  var sources = List<Text>()
  for at, call in calls {
    finding = report.findings.first_where(finding => finding.calls.has(at)) else continue
    if call.site != name or not is_saving_for(saving, finding, call) { continue }

    for key in call.arguments {
      if finding.calls.all(other => calls[other].arguments.has(key)) { continue }
      supplier = calls[..at].first_where(other => other.returned_keys.has(key)) else continue
      sources.push(supplier.site)
    }
  }

  sources
}

fn is_saving_for(saving: Saving, finding: Finding, call: Call) -> Bool {
  saving.fix == finding.fix and saving.shape == call.shape and saving.access == call.access
}

// Goes through the saved calls one at a time, and leaves the savings in the order they're met.
fn savings_at(report: Report, name: Str) -> List<Saving> {
  var savings = List<Saving>()
  for finding in report.findings {
    for at in finding.saved {
      call = report.calls[at]
      if call.site != name { continue }

      index = savings.find_where(saving => is_saving_for(saving, finding, call)) else savings.size
      if index == savings.size {
        savings.push(Saving {
          fix: finding.fix,
          access: call.access,
          shape: call.shape,
          round_trips: 0,
          related_sites: Set(),
        })
      }

      savings[index].round_trips += 1
      related = match finding.fix {
        :batch => item_sources(report, name, savings[index])
        :reuse | :overlap => sites_to_look_at(report.calls, finding, at)
      }

      savings[index].related_sites.extend(related)
    }
  }

  for edit saving in savings {
    if saving.fix is not :reuse { saving.fix_count = fixes_behind(report, name, saving).size }
  }

  savings
}

test "each site has exactly its own savings, largest first, and they point to the right sites" (
  seed: u64,
) {
  on_random_reports(
    seed,
    report => for site in report.sites() {
      expected = savings_at(report, site.name).sorted_by(saving => -saving.round_trips)
      expect site.savings == expected
      expect site.savings.map(saving => saving.related_sites.keys())
        == expected.map(saving => saving.related_sites.keys())
    },
  )
}

test "every site that a fix involves is named by one of the savings that it's counted in" (
  seed: u64,
) {
  on_random_reports(seed, report => {
    calls = report.calls
    sites = report.sites()
    for finding in report.findings {
      var named = Set<Text>()
      for call in finding.saved.map(at => calls[at]) {
        site = sites.first_where(site => site.name == call.site) else panic("it made a call")
        named.add(site.name)
        for saving in site.savings {
          if is_saving_for(saving, finding, call) { named.add_all(saving.related_sites) }
        }
      }

      expect named.has(calls[finding.anchor].site)
      expect finding.calls.all(at => named.has(calls[at].site))
    }
  })
}

test "sites are in order of waste, and then of their first calls" (seed: u64) {
  on_random_reports(seed, report => {
    saved_at = report.findings.flat_map(finding => finding.saved).map(at => report.calls[at].site)
    names = Set.of(our_calls(report).map(call => call.site)).keys()
    expected = names.map(name => (name, saved_at.count(site => site == name)))
    expect report.sites().map(site => (site.name, Int(site.waste())))
      == expected.sorted_by(((_, waste)) => -waste)
  })
}
