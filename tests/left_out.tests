// What leaving a site out changes, and what it doesn't.

import roundtrips { Breach, Budget, Call, Finding, Report, analyze }
import ./helpers/logs { at, during, get, in_turn, marked, naming, put, put_anything, shaped }
import ./helpers/random_logs { on_random_logs }
import ./helpers/reports { breaches, examine }

fn session() -> Call { at("session:1", get("sessions")) }

// Lists three users and gets each, and then the framework loads the session three times.
fn page() -> List<Call> {
  posts = at("page:1", shaped("list posts", get("posts", "", "user:1 user:2 user:3")))
  users = [1, 2, 3].map(id => at("page:2", shaped("get user", get("users", "user:{id}"))))
  in_turn([posts] + users + [session(), session(), session()])
}

fn audit_rows() -> List<Call> {
  in_turn(List.filled_by(50, id => at("audit:1", marked(naming("audit/{id}", put("audit"))))))
}

// Makes the same read at each of these sites in turn.
fn reads_of_one_user(sites: [Text]) -> List<Call> {
  read = shaped("get user", naming("users/7", get("users")))
  in_turn(sites.map(site => at(site, read)))
}

fn findings(log: [Call], leave_out: [Text]) -> List<Finding> { analyze(log, leave_out).findings }

test "a call that's left out gets no fix" {
  batch = Finding { fix: :batch, anchor: 1, calls: [1, 2, 3], saved: [2, 3] }
  expect analyze(page()).waste() == 5
  expect findings(page(), ["session:1"]) == [batch]
  expect findings(page(), ["session:1", "page:1"]) == [batch]
  expect findings(page(), ["session:1", "page:2"]) == []
}

test "marked writes that are left out aren't batched" {
  expect analyze(audit_rows()).waste() == 49 and findings(audit_rows(), ["audit:1"]) == []
}

test "the calls and their links are unchanged" {
  report = analyze(page(), leave_out: ["session:1", "page:1"])
  expect report.calls == page() and report.links == analyze(page()).links
}

test "sites are compared exactly, and the list's order and repeats make no difference" {
  expect analyze(page(), ["session", "Session:1", "other:9"]) == analyze(page())
  expect analyze(page(), ["", "session:1 ", "session:10"]) == analyze(page())
  expect analyze(page(), ["session:1", "session:1"]) == analyze(page(), ["session:1"])
  expect analyze(page(), ["session:1", "other:9", "page:1"])
    == analyze(page(), ["page:1", "session:1"])
}

test "our reads can reuse a result that's left out, but its reads aren't told to reuse ours" {
  expect findings(reads_of_one_user(["session:1", "page:1", "page:1"]), ["session:1"])
    == [Finding { fix: :reuse, anchor: 0, calls: [1, 2], saved: [1, 2] }]
  expect findings(reads_of_one_user(["page:1", "session:1", "session:1"]), ["session:1"]) == []
  expect findings(reads_of_one_user(["page:1", "session:1", "page:2"]), ["session:1"])
    == [Finding { fix: :reuse, anchor: 0, calls: [2], saved: [2] }]
}

test "no read is told to start together with a call that's left out" {
  log = in_turn([session(), at("page:1", get("posts")), at("page:2", get("ads"))])
  expect findings(log, [])
    == [Finding { fix: :overlap, anchor: 0, calls: [0, 1, 2], saved: [1, 2] }]
  expect findings(log, ["session:1"])
    == [Finding { fix: :overlap, anchor: 1, calls: [1, 2], saved: [2] }]
  expect findings(log, ["session:1", "page:1"]) == []
}

test "a wait that's shared with a call that's left out isn't waste, even if that's a reread" {
  first = during(0, 10, at("page:1", get("sessions")))
  theirs = during(10, 20, each(session(), at("session:1", get("flags"))))
  log = [first, theirs, during(10, 20, get("ads"))]
  expect findings(log, []).any(finding => finding.fix is :overlap)
  expect findings(log, ["session:1"]) == []
}

test "a read can start with one of ours that ran beside a call that's left out" {
  log = [during(0, 10, session()), during(0, 10, get("posts")), during(10, 20, get("ads"))]
  expect findings(log, ["session:1"])
    == [Finding { fix: :overlap, anchor: 1, calls: [1, 2], saved: [2] }]
}

test "a write that's left out still comes between our calls" {
  write = at("audit:1", each(put("users"), put_anything("commit")))
  later = each(get("users", "user:1"), get("users", "user:2"), at("sidebar", get("users")))
  expect findings(in_turn([get("users", "user:1"), write, later]), ["audit:1"]) == []
}

// Lists three users, and has a library make this write after each is fetched.
fn audited_page(write: Call) -> Report {
  posts = at("p:1", get("posts", "", "user:1 user:2 user:3"))
  users = [1, 2, 3].flat_map(id => [at("p:2", get("users", "user:{id}")), at("audit:1", write)])
  analyze(in_turn([posts] + users), ["audit:1"])
}

test "writes that are left out hide our batch if they list no tables, and nothing says so" {
  expect audited_page(put("audit")).findings
    == [Finding { fix: :batch, anchor: 1, calls: [1, 3, 5], saved: [3, 5] }]
  expect "{audited_page(put_anything("audit"))}"
    == "4 calls, 0 round trips to save (3 calls left out)"
}

test "our calls still need each other by way of one that's left out" {
  lookup = at("session:1", get("sessions", "token:1", "user:2"))
  later = each(get("users", "user:2"), get("carts", "user:2"))
  expect findings(in_turn([get("users", "user:1", "token:1"), lookup, later]), ["session:1"]) == []
}

test "leaving a batch out frees the reads that were amid it" {
  log = in_turn([
    get("flags", "flag:1", "user:7"),
    get("user", "user:7"),
    get("ads"),
    get("flags", "flag:2"),
  ])

  expect findings(log, []).map(finding => finding.fix) == [:batch]
  expect findings(log, ["flags"])
    == [Finding { fix: :overlap, anchor: 1, calls: [1, 2], saved: [2] }]
}

test "the report counts the calls that are left out apart, and doesn't list their site" {
  expect "{analyze(page())}".lines()[0] == "7 calls, 5 round trips to save"

  report = analyze(page(), ["session:1"])
  expect report.call_count() == 4 and report.left_out_count() == 3
  expect report.sites().map(site => site.name) == ["page:2", "page:1"]
  expect "{report}" == """
    4 calls, 2 round trips to save (3 calls left out)
    page:2: 3 calls
      batch saves 2: `get user` is called for each item from page:1
    """
}

test "a batch's items may come from a site that's left out" {
  report = analyze(page(), ["session:1", "other:9", "page:1"])
  expect report.left_out_sites.keys() == ["page:1", "session:1"]
  expect "{report}" == """
    3 calls, 2 round trips to save (4 calls left out)
    page:2: 3 calls
      batch saves 2: `get user` is called for each item from page:1
    """
}

test "a reuse may name a site that's left out" {
  expect "{analyze(reads_of_one_user(["session:1", "page:1", "page:1"]), ["session:1"])}" == """
    2 calls, 2 round trips to save (1 call left out)
    page:1: 2 calls
      reuse saves 2: `get user` repeats a read made at session:1
    """

  expect "{analyze(reads_of_one_user(["page:1", "session:1", "session:1"]), ["session:1"])}"
    == "1 call, 0 round trips to save (2 calls left out)"
}

test "an overlap only names our sites" {
  log = in_turn([session(), at("page:1", get("posts")), at("page:2", get("ads"))])
  expect "{analyze(log, ["session:1"])}" == """
    2 calls, 1 round trip to save (1 call left out)
    page:2: 1 call
      overlap saves 1: `get ads` could start together with page:1
    """
}

test "calls that are left out count toward no limit" {
  report = analyze(page(), ["session:1"])
  expect breaches(report, Budget { max_calls: 4, max_calls_per_site: 3, max_waste: 2 }) == []
  expect breaches(report, Budget { max_calls: 3 }).map(breach => "{breach}")
    == ["over budget: 4 calls, and the limit is 3"]
  expect breaches(report, Budget { max_calls: 4, max_calls_per_site: 2 })
    == [Breach { measure: :calls_at("page:2"), count: 3, limit: 2 }]
}

test "a log whose calls are all left out passes a budget of nothing" {
  report = analyze(audit_rows(), ["audit:1"])
  expect "{report}" == "0 calls, 0 round trips to save (50 calls left out)"
  expect report.sites() == [] and report.findings == []
  report.check(Budget { max_calls: 0, max_calls_per_site: 0, max_waste: 0 })
}

test "just the calls at the listed sites are left out, and none of them is in a fix" (seed: u64) {
  on_random_logs(seed, (log, leave_out) => {
    report = examine(log, leave_out)
    theirs = report.calls.map(call => call.site).filter(site => leave_out.has(site))
    expect report.left_out_sites.keys() == Set.of(theirs).keys()
    expect report.left_out_count() == theirs.size and report.call_count() == log.size - theirs.size
    for finding in report.findings {
      expect finding.calls.all(position => not leave_out.has(report.calls[position].site))
    }

    whole = examine(log, [])
    expect report.calls == whole.calls and report.links == whole.links
    expect (report == whole) == theirs.is_empty()
    expect examine(log, ["other:9"] + leave_out.reversed() + leave_out) == report
  })
}

// This asks what a user would, and knows nothing of how calls are left out.
test "an upgrade that adds reads of its own between our calls changes nothing for us" (seed: u64) {
  on_random_logs(seed, (log, leave_out) => {
    before = examine(in_turn(log), leave_out)
    upgraded =
      log.flat_map(call => if call.arguments.size == 1 { [call] } else { [session(), call] })
    after = examine(in_turn(upgraded), leave_out + ["session:1"])
    expect after.sites() == before.sites()

    budget = Budget {
      max_calls: before.call_count(),
      max_calls_per_site: before.sites().map(site => site.call_count).max() else 0,
      max_waste: before.waste(),
    }

    expect breaches(after, budget) == []
  })
}
