// What a saving holds, and how its line of the report is written.

import roundtrips { Budget, Call, Finding, Link, Report, Saving, analyze }
import ./helpers/logs { at, during, get, in_turn, shaped }
import ./helpers/plain { fixes_behind }
import ./helpers/random_logs { on_random_reports }
import ./helpers/reports { analyze_like, examine, failure_text, last_line }

// ## How many fixes a line stands for

// Reads the heads of two chains, and then walks one chain and the other.
fn two_walks(length: Int) -> List<Call> {
  var log: List<Call> = [at("t:1", get("heads", "", "a1 b1"))]
  for chain in ["a", "b"] {
    for n in 1..=length {
      log.push(at("t:2", shaped("get node", get("nodes", "{chain}{n}", "{chain}{n + 1}"))))
    }
  }

  log
}

test "a line of several batches ends with their number" {
  expect last_line(two_walks(1)) == "  batch saves 1: `get node` is called for each item from t:1"
  expect last_line(two_walks(3))
    == "  batch saves 3: `get node` is called for each item from t:1, t:2 (3 separate batches)"
  expect last_line(two_walks(1200)).ends_with(" t:1, t:2 (1,200 separate batches)")
}

test "a line of several overlaps ends with their number" {
  log = [
    at("p:1", get("a", "", "x")),
    at("p:3", get("c", "u", "v")),
    at("p:2", get("b", "x")),
    at("p:3", get("c", "v")),
  ]

  expect last_line(log)
    == "  overlap saves 2: `get c` could start together with p:1, p:2 (2 separate overlaps)"
}

test "an overlap is counted once on each line that it saves a round trip on" {
  same_shape = ["b", "c"].map(name => at("p:2", shaped("get", get(name))))
  expect "{analyze(in_turn([get("a")] + same_shape + [get("d")]))}" == """
    4 calls, 3 round trips to save
    p:2: 2 calls
      overlap saves 2: `get` could start together with a
    d: 1 call
      overlap saves 1: `get d` could start together with a
    """
}

test "a line for reuse has no number, however many reads it repeats" {
  log = [1, 2, 1, 2].map(id => get("users", "user:{id}"))
  expect "{analyze(in_turn(log))}".lines()
    .has("  reuse saves 2: `get users` repeats a read made at users")
}

// What a line should have in parentheses at its end, if it comes from this many fixes.
fn remark(saving: Saving, count: Int) -> Text? {
  match (saving.fix, saving.access) {
    (:reuse, _) => none
    (:batch, :write) if count == 1 => "writes)"
    _ if count == 1 => none
    (:batch, :write) => "writes, {count} separate batches)"
    (:batch, :read) => "{count} separate batches)"
    (:overlap, _) => "{count} separate overlaps)"
  }
}

test "each line ends with the number of batches or overlaps behind it, if there are several" (
  seed: u64,
) {
  on_random_reports(seed, report => {
    expected = report.sites().flat_map(site => site.savings.map(saving => {
      remark(saving, fixes_behind(report, site.name, saving).size)
    }))

    lines = "{report}".lines().filter(line => line.starts_with("  ")).map(line => "{line}")
    expect lines.map(line => line.cut('(').1.map(rest => "{rest}")) == expected
  })
}

// ## The sites that a line points to

test "a fan-out's items needn't come from the log" {
  expect "{analyze(in_turn([get("users", "user:1"), get("users", "user:2")]))}" == """
    2 calls, 1 round trip to save
    users: 2 calls
      batch saves 1: `get users` is called for one item at a time
    """
}

test "a saving points to every site that it involves" {
  log = in_turn([
    get("posts", "", "user:1"),
    get("likes", "", "user:2"),
    get("users", "user:1"),
    get("users", "user:2"),
    at("header", get("ads", "slot:1")),
    at("sidebar", get("ads", "slot:2")),
    at("footer", get("ads", "slot:1")),
    at("footer", get("ads", "slot:2")),
  ])

  lines = "{analyze(log)}".lines().map(line => "{line.trim()}")
  expect lines.has("batch saves 1: `get users` is called for each item from posts, likes")
  expect lines.has("reuse saves 2: `get ads` repeats a read made at header, sidebar")
}

test "an overlap names each site that has to move to save the wait" {
  log = [
    during(0, 10, get("user")),
    during(0, 12, get("cart")),
    during(12, 20, get("ads")),
    during(12, 20, get("news")),
  ]

  expect "{analyze(log)}" == """
    4 calls, 1 round trip to save
    ads: 1 call
      overlap saves 1: `get ads` could start together with user, news
    """
}

fn session(returned: Str) -> Call { at("session:1", get("sessions", "", returned)) }

fn get_user(arguments: Str, returned: Str = "") -> Call {
  at("page:2", shaped("get user", get("users", arguments, returned)))
}

fn three_users() -> List<Call> { [1, 2, 3].map(id => get_user("tenant:1 user:{id}")) }

// The sites that the log's one batch line names, which have to be those that a program gets.
fn sources(log: [Call]) -> List<Text> {
  report = examine(in_turn(log))
  savings = report.sites().flat_map(site => site.savings).filter(saving => saving.fix is :batch)
  expect savings.size == 1

  names = savings[0].related_sites.keys()
  items = if names == [] { "one item at a time" } else { "each item from {names.join(", ")}" }
  expect "{report}".contains("` is called for {items}")
  names
}

test "an argument that every call passes isn't an item, though it's still linked" {
  report = analyze(in_turn([session("tenant:1")] + three_users()))
  expect "{report}" == """
    4 calls, 2 round trips to save
    page:2: 3 calls
      batch saves 2: `get user` is called for one item at a time
    """

  expect report.sites()[0].savings[0].related_sites.is_empty()
  expect report.links[1..].all(links => links == [Link { key: "tenant:1", supplier: 0 }])
}

test "a batch names the sites that supplied its items, in order of first use" {
  posts = at("page:1", get("posts", "tenant:1", "user:1 user:2 user:3"))
  expect sources([session("tenant:1"), posts] + three_users()) == ["page:1"]
  expect sources([session("tenant:1 user:3"), posts] + three_users()) == ["page:1", "session:1"]
}

test "an argument is shared wherever each call has it, and not because one call repeats it" {
  tenant = session("tenant:1 tenant:2")
  expect sources([tenant, get_user("tenant:1 a"), get_user("b tenant:1 tenant:1")]) == []

  flags = get("flags", "", "flag:1")
  expect sources([tenant, flags, get_user("flag:1 tenant:1 tenant:1"), get_user("flag:1 b")])
    == ["session:1"]
}

test "each of a line's batches has its own shared arguments" {
  first = [get_user("tenant:1 a", "tenant:2"), get_user("tenant:1 b")]
  second = [get_user("tenant:2 c"), get_user("tenant:2 d")]
  expect sources([session("tenant:1")] + first + second) == []

  // The first batch shares the key that's one of the second's items.
  later = [get_user("tenant:2 tenant:1"), get_user("tenant:2 d")]
  expect sources([session("tenant:1")] + first + later) == ["session:1"]
}

test "first use goes by the log, even if a line's batches interleave" {
  heads: List<Call> = [get("left", "", "a1"), get("right", "", "b1")]
  walks = [get_user("a1", "a2"), get_user("a2"), get_user("b1", "b2"), get_user("b2")]
  expect sources(heads + walks) == ["left", "page:2", "right"]
}

// This asks what a user would, and knows nothing of how items are told from other arguments.
test "a session's key that every call passes is never named as a source" (seed: u64) {
  on_random_reports(seed, original => {
    calls = original.calls.map(call => Call { ..call, arguments: call.arguments + ["tenant:1"] })
    report = analyze_like(original, [during(-2, -1, session("tenant:1"))] + calls)
    for saving in report.sites().flat_map(site => site.savings) {
      if saving.fix is :batch { expect not saving.related_sites.has("session:1") }
    }
  })
}

// ## Every field of a saving, against a plain model

// The sites that a saved call of a reuse or an overlap points to.
fn sites_to_look_at(calls: [Call], finding: Finding, saved: Size) -> List<Text> {
  beside =
    finding.calls.filter(at => at != saved and finding.saved.last_where(i => i <= at) == saved)
  [calls[finding.anchor].site] + beside.map(at => calls[at].site)
}

// Goes through the log, and notes who first returned each item of a line's batches.
fn item_sources(report: Report, name: Str, saving: Saving) -> List<Text> {
  calls = report.calls
  var sources = List<Text>()
  for at, call in calls {
    finding = report.findings.first_where(finding => finding.calls.has(at)) else continue
    if call.site != name or not is_saving_for(saving, finding, call) { continue }

    for key in call.arguments {
      if finding.calls.all(other => calls[other].arguments.has(key)) { continue }
      supplier = calls[..at].first_where(other => other.returned_keys.has(key)) else continue
      sources.push(supplier.site)
    }
  }

  sources
}

fn is_saving_for(saving: Saving, finding: Finding, call: Call) -> Bool {
  saving.fix == finding.fix and saving.shape == call.shape and saving.access == call.access
}

// Goes through the saved calls one at a time, and leaves the savings in the order they're met.
fn savings_at(report: Report, name: Str) -> List<Saving> {
  var savings = List<Saving>()
  for finding in report.findings {
    for at in finding.saved {
      call = report.calls[at]
      if call.site != name { continue }

      index = savings.find_where(saving => is_saving_for(saving, finding, call)) else savings.size
      if index == savings.size {
        savings.push(Saving {
          fix: finding.fix,
          access: call.access,
          shape: call.shape,
          round_trips: 0,
          related_sites: Set(),
        })
      }

      savings[index].round_trips += 1
      related = match finding.fix {
        :batch => item_sources(report, name, savings[index])
        :reuse | :overlap => sites_to_look_at(report.calls, finding, at)
      }

      savings[index].related_sites.extend(related)
    }
  }

  for edit saving in savings {
    if saving.fix is not :reuse { saving.fix_count = fixes_behind(report, name, saving).size }
  }

  savings
}

test "each site has exactly its own savings, largest first, and they point to the right sites" (
  seed: u64,
) {
  on_random_reports(
    seed,
    report => for site in report.sites() {
      expected = savings_at(report, site.name).sorted_by(saving => -saving.round_trips)
      expect site.savings == expected
      expect site.savings.map(saving => saving.related_sites.keys())
        == expected.map(saving => saving.related_sites.keys())
    },
  )
}

test "every site that a fix involves is named by one of the savings that it's counted in" (
  seed: u64,
) {
  on_random_reports(seed, report => {
    calls = report.calls
    sites = report.sites()
    for finding in report.findings {
      var named = Set<Text>()
      for call in finding.saved.map(at => calls[at]) {
        site = sites.first_where(site => site.name == call.site) else panic("it made a call")
        named.add(site.name)
        for saving in site.savings {
          if is_saving_for(saving, finding, call) { named.add_all(saving.related_sites) }
        }
      }

      expect named.has(calls[finding.anchor].site)
      expect finding.calls.all(at => named.has(calls[at].site))
    }
  })
}

// ## A shape or a site that has line breaks

fn fetch(shape: Str, key: Str) -> Call { at("page:2", shaped(shape, get("users", key))) }

fn two_fetches(shape: Str) -> List<Call> { in_turn([fetch(shape, "a"), fetch(shape, "b")]) }

test "a query of several lines is shown on one, and a program gets it as it was given" {
  line_break = each("\n", "\r\n", "\r")
  query = "SELECT *\n  FROM users\nWHERE id = ?\n".replace("\n", line_break)
  report = analyze(two_fetches(query))
  expect "{report}" == """
    2 calls, 1 round trip to save
    page:2: 2 calls
      batch saves 1: `SELECT * FROM users WHERE id = ?` is called for one item at a time
    """

  expect report.calls[0].shape == query and report.sites()[0].savings[0].shape == query
}

test "spaces and tabs are kept unless they're next to a line break" {
  (shape, shown) = each(
    ("get  user", "get  user"),
    (" get\tuser ", " get\tuser "),
    (" get  a \t\n\n\t user\t", " get  a user\t"),
    (" \n get user\t\r\n ", "get user"),
    (" \n ", ""),
  )

  expect "{analyze(two_fetches(shape))}".contains("`{shown}`")
}

test "shapes that are shown alike are still different" {
  log = in_turn([fetch("get\nuser", "a"), fetch("get user", "a"), fetch("get\r\nuser", "b")])
  report = analyze(log)
  expect report.findings.map(finding => finding.fix) == [:overlap]
  expect report.sites()[0].savings.map(saving => saving.shape) == ["get user", "get\r\nuser"]
}

// A form feed and a no-break space are neither blanks nor line breaks here.
table Piece   | text: Str {
  space       | " "
  tab         | "\t"
  line_feed   | "\n"
  line_return | "\r"
  word        | "é"
  form_feed   | "\u{c}"
  hard_space  | "\u{a0}"
}

fn spell(pieces: [Piece]) -> Text { pieces.map(piece => piece.text).join("") }

// Splits the pieces into runs, and goes through those one at a time.
fn as_shown(pieces: [Piece]) -> Text {
  runs = pieces.chunks_by(piece => piece is :space | :tab | :line_feed | :line_return).list()
  var shown = ""
  for index, run in runs {
    if not run.any(piece => piece is :line_feed | :line_return) {
      shown.add(spell(run))
    } else if 0 < index < runs.size - 1 {
      shown.add(" ")
    }
  }

  shown
}

// What a test prints for a log that has each kind of line, with this name in each place for one.
fn failure_naming(name: Str) -> Text {
  list = at(name, get("posts", "", "a b"))
  fetches = ["a", "b", "a"].map(key => at(name, fetch(name, key)))
  log = in_turn([list, shaped(name, get("ads"))] + fetches)
  failure_text(examine(log), Budget { max_calls: 5, max_calls_per_site: 3 })
}

test "no shape or site adds a line to the text, wherever it's shown" (pieces: List<Piece>) {
  shown = as_shown(pieces)
  expect failure_naming(spell(pieces)) == """
    over budget: 4 calls at {shown}, and the limit is 3
    5 calls, 3 round trips to save
    {shown}: 4 calls
      batch saves 1: `{shown}` is called for each item from {shown}
      reuse saves 1: `{shown}` repeats a read made at {shown}
    ads: 1 call
      overlap saves 1: `{shown}` could start together with {shown}
    """
}
