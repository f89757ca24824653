// Which reads are told to start together.

import roundtrips { Call, Finding, analyze }
import ./helpers/logs { at, during, get, in_turn, put }
import ./helpers/reports { groups }

// The site of each wait that an overlap would save.
fn waiting_sites(log: [Call]) -> List<Text> {
  report = analyze(log)
  report.findings
    .filter(finding => finding.fix is :overlap)
    .flat_map(finding => finding.saved.map(at => report.calls[at].site))
}

test "independent reads that were made in turn could be started together" {
  report = analyze(in_turn([get("user"), get("cart"), get("ads")]))
  expect report.findings == [Finding { fix: :overlap, anchor: 0, calls: [0, 1, 2], saved: [1, 2] }]
}

test "reads that already run side by side aren't waste" {
  expect analyze([during(0, 10, get("user")), during(9, 20, get("cart"))]).findings == []
}

test "two waves of reads waste one round trip, and the fix is for all of them" {
  log = [
    during(0, 10, get("user")),
    during(0, 12, get("cart")),
    during(12, 20, get("ads")),
    during(12, 20, get("news")),
  ]

  expect analyze(log).findings
    == [Finding { fix: :overlap, anchor: 0, calls: [0, 2, 3], saved: [2] }]
}

test "a slow read doesn't hide the waiting beside it" {
  log = [during(0, 99, get("user")), during(0, 10, get("cart")), during(10, 20, get("ads"))]
  expect analyze(log).waste() == 1
}

test "a read isn't started with the one that supplies it" {
  log = [get("session", "", "user:7"), get("user", "user:7"), get("cart", "user:7"), get("ads")]
  expect groups(:overlap, in_turn(log)) == [[0, 3], [1, 2]]
}

test "a read isn't started with one that it needs by way of a write" {
  log = [get("user", "", "user:7"), put("carts", "user:7", "cart:1"), get("items", "cart:1")]
  expect analyze(in_turn(log)).findings == []
}

test "a read isn't moved ahead of a write to its data" {
  expect analyze(in_turn([get("user"), put("cart"), get("cart")])).findings == []
  expect groups(:overlap, in_turn([put("cart"), get("cart"), get("user")])) == [[1, 2]]
}

test "waiting for a slow supplier isn't needless" {
  log = [
    during(0, 50, get("session", "", "user:7")),
    during(10, 20, get("ads")),
    during(50, 60, get("user", "user:7")),
  ]

  expect analyze(log).findings == []
}

test "a read that's in a batch or is a reread isn't counted again" {
  log = [get("users", "user:1"), get("users", "user:2"), get("ads"), get("ads"), get("news")]
  expect groups(:overlap, in_turn(log)) == [[2, 4]]
  expect analyze(in_turn(log)).waste() == 3
}

test "reads aren't started together if a batch has to come between them" {
  log = [
    get("search", "", "user:1"),
    get("users", "user:1", "team:1"),
    get("teams", "team:1"),
    get("owner", "", "user:2"),
    get("users", "user:2"),
  ]

  batch = Finding { fix: :batch, anchor: 1, calls: [1, 4], saved: [4] }
  expect analyze(in_turn(log)).findings
    == [Finding { fix: :overlap, anchor: 0, calls: [0, 3], saved: [3] }, batch]

  // Here the owner has no read before the batch to start with.
  expect analyze(in_turn([put("search", "", "user:1")] + log[1..])).findings == [batch]
}

test "reads at one depth can be started together amid a batch" {
  log = [get("users", "user:1"), get("ads"), get("news"), get("users", "user:2")]
  expect groups(:overlap, in_turn(log)) == [[1, 2]]
}

test "a wait is found while another task follows a chain" {
  log = [
    during(0, 5, get("session", "", "user:7")),
    during(0, 100, get("ads")),
    during(5, 101, get("user", "user:7")),
    during(100, 200, get("news")),
  ]

  expect waiting_sites(log) == ["news"]
}

test "a wait is found amid a batch, if the read could start before the batch" {
  log = [
    get("session", "", "cart:1"),
    get("users", "user:1"),
    get("cart", "cart:1"),
    get("ads"),
    get("users", "user:2"),
  ]

  expect waiting_sites(in_turn(log)) == ["ads"]
}

test "moving a read saves nothing if it was started with a call that had to wait" {
  session = during(0, 10, get("session", "", "user:7"))
  ads = during(10, 20, get("ads"))
  other = during(10, 20, each(get("user", "user:7"), put("visits", "user:7")))
  expect analyze([session, ads, other]).findings == []
  expect analyze([session, other, ads]).findings == []
}

test "reads that were started together save one wait, though each could move elsewhere" {
  log = [
    during(0, 10, get("session", "", "user:7")),
    during(10, 20, get("user", "user:7")),
    during(20, 30, get("ads")),
    during(20, 30, get("cart", "user:7")),
  ]

  expect analyze(log).findings
    == [Finding { fix: :overlap, anchor: 1, calls: [1, 2, 3], saved: [2] }]
}

test "a reread doesn't hold back the reads that it was started with" {
  session = get("session", "", "user:7")
  log = [during(0, 10, session), during(10, 20, session), during(10, 20, get("ads"))]
  expect groups(:overlap, log) == [[0, 2]]
}

test "two tasks in exact step look like one caller, which has no wait to save" {
  chain = [during(0, 10, get("session", "", "user:7")), during(10, 20, get("user", "user:7"))]
  expect waiting_sites(chain + [during(0, 10, get("ads")), during(10, 20, get("news"))]) == []
  expect waiting_sites(chain + [during(0, 11, get("ads")), during(11, 20, get("news"))]) == ["news"]
}

// The page would still wait for c, so README.md gives this as a limit.
test "an unrelated call that ends between two starts makes them look like separate waits" {
  reads = [
    during(0, 5, at("p:1", get("a", "", "x"))),
    during(6, 20, at("p:2", get("b"))),
    during(8, 20, at("p:3", get("c", "x"))),
  ]

  write = at("log:1", put("d"))
  expect "{analyze(reads + [during(1, 7, write)])}" == """
    4 calls, 1 round trip to save
    p:2: 1 call
      overlap saves 1: `get b` could start together with p:1
    """

  expect analyze(reads + [during(1, 9, write)]).findings == []
}
