// Checks reports on random logs against slow, plain versions of the rules. These work from the
// calls' times and compare every pair, and share no code with the package.

import random
import roundtrips { Call, Finding, Fix, Link, Report, analyze }

// ---- Random logs. They have few names and coarse times, so that clashes and ties are common.

fn some_of(edit rng: random.Rng, names: [Text], most: Int) -> List<Text> {
  List.filled_by(rng.below(most + 1), _ => names[rng.below(names.size)])
}

fn random_log(edit rng: random.Rng) -> List<Call> {
  keys = List.filled_by(2 + rng.below(10), n => "key:{n}")
  tables: List<List<Text>> = [["a"], ["b"], ["a", "b"], ["c"], []]
  is_concurrent = rng.below(2) == 0
  var log = List<Call>(), now = 0ms
  for _ in 0..rng.below(16) {
    shape = rng.below(tables.size)
    call = if log.size > 0 and rng.below(5) == 0 {
      log[rng.below(log.size)]
    } else {
      Call {
        site: "site {rng.below(2)}",
        shape: "shape {shape}",
        access: if rng.below(7) == 0 { :write } else { :read },
        tables: tables[shape],
        arguments: some_of(edit rng, keys, 2),
        returned_keys: some_of(edit rng, keys, 2),
        start: 0ms,
        finish: 0ms,
      }
    }

    start = if is_concurrent { rng.below(12) * 1ms } else { now }
    now = start + rng.below(4) * 1ms
    log.push(Call { ..call, start, finish: now })
  }

  log
}

fn on_random_reports(seed: u64, check: fn(Report)) {
  var rng = random.new(seed)
  for _ in 0..20 {
    check(analyze(random_log(edit rng)) catch e { panic("{e}") })
  }
}

// ---- The model.

fn is_before(calls: [Call], a: Int, b: Int) -> Bool { a < b and calls[a].finish <= calls[b].start }

fn writes_data_of(write: Call, other: Call) -> Bool {
  write.access is :write
    and (write.tables == [] or other.tables == [] or write.tables.any(t => other.tables.has(t)))
}

fn needs_directly(calls: [Call], later: Int, earlier: Int) -> Bool {
  (a, b) = (calls[earlier], calls[later])
  earlier < later
    and (b.arguments.any(key => a.returned_keys.has(key))
      or writes_data_of(a, b)
      or writes_data_of(b, a))
}

fn positions(size: Int) -> List<Int> { List.filled_by(size, i => i) }

// Says which calls need which, by any route, once the calls that share a label are made as one.
fn all_needs(calls: [Call], labels: [Int]) -> Set<(Int, Int)> {
  var needs = Set<(Int, Int)>()
  for a in 0..calls.size {
    for b in 0..a {
      if needs_directly(calls, a, b) { needs.add((labels[a], labels[b])) }
    }
  }

  for via in 0..calls.size {
    for a in 0..calls.size {
      if not needs.has((a, via)) { continue }
      for b in 0..calls.size {
        if needs.has((via, b)) { needs.add((a, b)) }
      }
    }
  }

  needs
}

// Whether two calls are reads, and every write to their data was before both or after both.
fn saw_same_data(calls: [Call], a: Int, b: Int) -> Bool {
  calls[a].access is :read and calls[b].access is :read and positions(calls.size).all(w => {
    not writes_data_of(calls[w], calls[a])
      or (is_before(calls, w, a) and is_before(calls, w, b))
      or (is_before(calls, a, w) and is_before(calls, b, w))
  })
}

// The latest earlier read that asked the same thing of the same data.
fn last_asked(calls: [Call], at: Int) -> Int? {
  positions(at).find_last_where(i => {
    (a, b) = (calls[i], calls[at])
    a.shape == b.shape
      and a.tables == b.tables
      and a.arguments == b.arguments
      and saw_same_data(calls, i, at)
  })
}

fn longest_chains(calls: [Call]) -> List<Int> {
  var chains = List<Int>()
  for at in 0..calls.size {
    needed = positions(at).filter(i => needs_directly(calls, at, i))
    chains.push(needed.map(i => chains[i] + 1).max() else 0)
  }

  chains
}

fn most_in_turn(calls: [Call], members: [Size]) -> Int {
  var lengths = List<Int>()
  for index, member in members {
    earlier = positions(index).filter(i => is_before(calls, members[i], member))
    lengths.push(1 + (earlier.map(i => lengths[i]).max() else 0))
  }

  lengths.max() else 0
}

fn with_fix(report: Report, fix: Fix) -> List<Finding> { report.findings.filter(f => f.fix == fix) }

// ---- The rules.

test "the random logs have every kind of finding" {
  var counts = Map<Fix, Int>()
  for seed in 0..10 {
    on_random_reports(
      u64(seed),
      report => for finding in report.findings { counts.increment(finding.fix) },
    )
  }

  expect Fix.all.all(fix => (counts.get(fix) else 0) >= 10)
}

test "each argument is linked to the first earlier call that returned it" (seed: u64) {
  on_random_reports(
    seed,
    report => for at, call in report.calls {
      var links = List<Link>()
      for key in call.arguments {
        supplier =
          report.calls[..at].find_where(other => other.returned_keys.has(key)) else continue
        links.push(Link { key, supplier })
      }

      expect report.links[at] == links
    },
  )
}

test "a read is redundant exactly when it repeats one with no write between" (seed: u64) {
  on_random_reports(
    seed,
    report => for at, call in report.calls {
      calls = report.calls
      finding = with_fix(report, :reuse).find_where(f => f.saved.has(at))
      expect (finding is not none)
        == (last_asked(calls, at) is some(i) and calls[i].returned_keys == call.returned_keys)
    },
  )
}

test "a reused result is the one that the reread got, and is still fetched" (seed: u64) {
  on_random_reports(
    seed,
    report => for finding in with_fix(report, :reuse) {
      original = report.calls[finding.anchor]
      expect with_fix(report, :reuse).all(other => not other.calls.has(finding.anchor))
      for at in finding.calls {
        expect finding.anchor < at and saw_same_data(report.calls, finding.anchor, at)
        expect Call {
          ..report.calls[at],
          site: original.site,
          start: original.start,
          finish: original.finish,
        } == original
      }
    },
  )
}

test "new reads of one kind share a batch exactly when they're equally deep" (seed: u64) {
  on_random_reports(seed, report => {
    calls = report.calls
    chains = longest_chains(calls)
    batches = with_fix(report, :batch)
    fresh =
      positions(calls.size).filter(i => saw_same_data(calls, i, i) and last_asked(calls, i) is none)
    for a in 0..calls.size {
      for b in 0..a {
        is_one_kind = calls[a].site == calls[b].site and calls[a].shape == calls[b].shape
        is_batched = batches.any(f => f.calls.has(a) and f.calls.has(b))
        expect is_batched
          == (fresh.has(a) and fresh.has(b) and is_one_kind and chains[a] == chains[b])
        if is_batched { expect saw_same_data(calls, a, b) }
      }
    }
  })
}

test "no call needs another in its own batch or overlap" (seed: u64) {
  on_random_reports(seed, report => {
    needs = all_needs(report.calls, positions(report.calls.size))
    for finding in with_fix(report, :batch) + with_fix(report, :overlap) {
      expect finding.calls.all(a => finding.calls.all(b => not needs.has((a, b))))
    }
  })
}

test "each read of an overlap had all that it needed when the first one started" (seed: u64) {
  on_random_reports(
    seed,
    report => for finding in with_fix(report, :overlap) {
      calls = report.calls
      for at in finding.calls[1..] {
        expect calls[at].access is :read
        expect positions(at)
          .all(i => not needs_directly(calls, at, i) or is_before(calls, i, finding.anchor))
      }
    },
  )
}

test "each fix saves what it says, and no call is counted twice" (seed: u64) {
  on_random_reports(seed, report => {
    counted = report.findings.flat_map(finding => finding.calls)
    expect Set.of(counted).size == counted.size
    expect report.waste() == Set.of(report.findings.flat_map(finding => finding.saved)).size
    for finding in report.findings {
      expect finding.saved.size > 0 and finding.saved.all(at => finding.calls.has(at))
      expect finding.saved.size == match finding.fix {
        :reuse => finding.calls.size
        :batch => finding.calls.size - 1
        :overlap => most_in_turn(report.calls, finding.calls) - 1
      }
    }
  })
}

test "with every fix made at once, no call waits for itself" (seed: u64) {
  on_random_reports(seed, report => {
    var labels = positions(report.calls.size)
    for finding in with_fix(report, :batch) + with_fix(report, :overlap) {
      for at in finding.calls { labels[at] = finding.anchor }
    }

    needs = all_needs(report.calls, labels)
    expect labels.all(label => not needs.has((label, label)))
  })
}

test "each call and each saved round trip is counted at its own site" (seed: u64) {
  on_random_reports(seed, report => {
    sites = report.sites()
    expect sites.sum(site => site.call_count) == report.calls.size
    for site in sites {
      expect site.call_count == report.calls.count(call => call.site == site.name)
      for fix in Fix.all {
        saved = with_fix(report, fix).flat_map(finding => finding.saved)
        expect site.savings.filter(saving => saving.fix == fix).sum(saving => saving.round_trips)
          == saved.count(at => report.calls[at].site == site.name)
      }
    }
  })
}
