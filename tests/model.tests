// Checks reports on random logs against the plain versions of the rules.

import roundtrips { Access, Call, Fix, Link, Report }
import ./helpers/logs { in_turn }
import ./helpers/plain {
  all_needs, batchable_writes, is_before, is_ours, last_asked, depths_of, most_in_turn, new_reads,
  positions, saw_same_data, started_with, was_ready, with_fix,
}
import ./helpers/random_logs { on_random_reports }
import ./helpers/reports { analyze_like }

test "the random logs have every kind of finding" {
  var counts = Map<(Fix, Access), Int>()
  for seed in 0..10 {
    on_random_reports(
      u64(seed),
      report => for finding in report.findings {
        counts.increment((finding.fix, report.calls[finding.anchor].access))
      },
    )
  }

  expect Fix.all.all(fix => (counts.get((fix, :read)) else 0) >= 10)
  expect (counts.get((:batch, :write)) else 0) >= 10
}

test "the random logs have every kind of finding beside calls that are left out" {
  var counts = Map<(Fix, Access, Bool), Int>()
  for seed in 0..30 {
    on_random_reports(u64(seed), report => {
      if report.left_out_count() == 0 { return }
      for finding in report.findings {
        counts.increment((finding.fix, finding.access, is_ours(report, finding.anchor)))
      }
    })
  }

  expect Fix.all.all(fix => (counts.get((fix, :read, true)) else 0) >= 10)
  expect (counts.get((:batch, :write, true)) else 0) >= 10
  expect (counts.get((:reuse, :read, false)) else 0) >= 10
}

test "each argument is linked to the first earlier call that returned it" (seed: u64) {
  on_random_reports(
    seed,
    report => for at, call in report.calls {
      var links = List<Link>()
      for key in call.arguments {
        supplier =
          report.calls[..at].find_where(other => other.returned_keys.has(key)) else continue
        links.push(Link { key, supplier })
      }

      expect report.links[at] == links
    },
  )
}

test "a read is redundant exactly when it's ours and repeats one with no write between" (
  seed: u64,
) {
  on_random_reports(
    seed,
    report => for at, call in report.calls {
      calls = report.calls
      finding = with_fix(report, :reuse).find_where(f => f.saved.has(at))
      expect (finding is not none)
        == (is_ours(report, at)
          and last_asked(calls, at) is some(i)
          and calls[i].returned_keys == call.returned_keys)
    },
  )
}

test "a reused result is the one that the reread got, and is still fetched" (seed: u64) {
  on_random_reports(
    seed,
    report => for finding in with_fix(report, :reuse) {
      original = report.calls[finding.anchor]
      expect with_fix(report, :reuse).all(other => not other.calls.has(finding.anchor))
      for at in finding.calls {
        expect finding.anchor < at and saw_same_data(report.calls, finding.anchor, at)
        expect Call {
          ..report.calls[at],
          site: original.site,
          is_batchable: original.is_batchable,
          start: original.start,
          finish: original.finish,
        } == original
      }
    },
  )
}

test "new reads or marked writes of one kind share a batch exactly when they're equally deep" (
  seed: u64,
) {
  on_random_reports(seed, report => {
    calls = report.calls
    depths = depths_of(calls)
    batches = with_fix(report, :batch)
    fresh = (new_reads(calls) + batchable_writes(calls)).filter(at => is_ours(report, at))
    for a in 0..calls.size {
      for b in 0..a {
        is_one_kind = calls[a].site == calls[b].site
          and calls[a].shape == calls[b].shape
          and calls[a].access == calls[b].access
          and calls[a].tables == calls[b].tables
        is_batched = batches.any(f => f.calls.has(a) and f.calls.has(b))
        expect is_batched
          == (fresh.has(a) and fresh.has(b) and is_one_kind and depths[a] == depths[b])
        if is_batched and calls[a].access is :read { expect saw_same_data(calls, a, b) }
      }
    }
  })
}

test "no call needs another in its own batch or overlap" (seed: u64) {
  on_random_reports(seed, report => {
    needs = all_needs(report.calls, positions(report.calls.size))
    for finding in with_fix(report, :batch) + with_fix(report, :overlap) {
      expect finding.calls.all(a => finding.calls.all(b => not needs[a][b]))
    }
  })
}

test "each read of an overlap had all that it needed when the first one started" (seed: u64) {
  on_random_reports(
    seed,
    report => for finding in with_fix(report, :overlap) {
      calls = report.calls
      for at in finding.calls[1..] {
        expect calls[at].access is :read
        expect was_ready(calls, at, finding.anchor)
      }
    },
  )
}

fn unbatched_reads(report: Report) -> List<Int> {
  batched = with_fix(report, :batch).flat_map(batch => batch.calls)
  new_reads(report.calls).filter(at => is_ours(report, at) and not batched.has(at))
}

fn is_amid_batch(report: Report, at: Int) -> Bool {
  with_fix(report, :batch)
    .any(batch => batch.calls.any(i => i < at) and batch.calls.any(i => i > at))
}

// The calls that were started with this one, and would still be made.
fn wave_of(report: Report, at: Int) -> List<Int> {
  reused = with_fix(report, :reuse).flat_map(finding => finding.calls)
  started_with(report.calls, at).filter(other => not reused.has(other))
}

// How many calls had started by the time that this one was over.
fn started_by_end(calls: [Call], at: Int) -> Int {
  positions(calls.size).count(other => not is_before(calls, at, other))
}

test "a wave starts with the first to end of the reads that it needn't have waited for" (
  seed: u64,
) {
  on_random_reports(seed, report => {
    calls = report.calls
    depths = depths_of(calls)
    reads = unbatched_reads(report)
    var overlaps = Map<Int, List<Size>>()
    for position in reads {
      wave = wave_of(report, position)
      anchor = overlaps.keys()
        .filter(other => wave.all(at => {
          reads.has(at)
            and is_before(calls, other, at)
            and was_ready(calls, at, other)
            and (depths[at] == depths[other] or not is_amid_batch(report, other))
        }))
        .min_by(other => (is_amid_batch(report, other), started_by_end(calls, other)))

      overlaps.get_or_insert(anchor else position, []).push(position)
    }

    expect with_fix(report, :overlap).map(finding => finding.calls)
      == overlaps.values().filter(members => members.size > 1)
  })
}

// This asks what a user would, and knows nothing of how overlaps are chosen.
fn expect_no_needless_wait(report: Report) {
  calls = report.calls
  depths = depths_of(calls)
  moved = with_fix(report, :overlap).flat_map(finding => finding.calls[1..].map(at => at))
  left = unbatched_reads(report).filter(at => not moved.has(at))
  for later in left {
    wave = wave_of(report, later)
    if not wave.all(at => left.has(at)) { continue }

    for earlier in left.filter(at => is_before(calls, at, later)) {
      expect not wave.all(at => {
        was_ready(calls, at, earlier)
          and (depths[at] == depths[earlier] or not is_amid_batch(report, earlier))
      })
    }
  }
}

test "no reads are left waiting for one that they could all start with" (seed: u64) {
  on_random_reports(seed, report => {
    expect_no_needless_wait(report)
    expect_no_needless_wait(analyze_like(report, in_turn(report.calls)))
  })
}

test "each fix saves what it says, and no call is counted twice" (seed: u64) {
  on_random_reports(seed, report => {
    counted = report.findings.flat_map(finding => finding.calls)
    expect Set.of(counted).size == counted.size
    expect report.waste() == Set.of(report.findings.flat_map(finding => finding.saved)).size
    for finding in report.findings {
      expect finding.saved.size > 0 and finding.saved.all(at => finding.calls.has(at))
      expect finding.saved.size == match finding.fix {
        :reuse => finding.calls.size
        :batch => finding.calls.size - 1
        :overlap => most_in_turn(report.calls, finding.calls) - 1
      }
    }
  })
}

test "findings are in the order of their first calls" (seed: u64) {
  on_random_reports(seed, report => {
    expect report.findings.map(finding => finding.calls[0]).is_sorted()
  })
}

test "with every fix made at once, no call waits for itself" (seed: u64) {
  on_random_reports(seed, report => {
    var labels = positions(report.calls.size)
    for finding in with_fix(report, :batch) + with_fix(report, :overlap) {
      for at in finding.calls { labels[at] = finding.anchor }
    }

    needs = all_needs(report.calls, labels)
    expect labels.all(label => not needs[label][label])
  })
}
