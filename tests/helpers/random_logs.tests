// Makes random logs for the tests that check a rule on many reports.

import random
import roundtrips { Call, Report, Row }
import ./reports { examine }

fn some_of(edit rng: random.Rng, names: [Text], most: Int) -> List<Text> {
  List.filled_by(rng.below(most + 1), _ => names[rng.below(names.size)])
}

// It has few names and coarse times, so that clashes and ties are common.
fn short_log(edit rng: random.Rng) -> List<Call> {
  keys = List.filled_by(2 + rng.below(10), n => "key:{n}")
  tables: List<List<Text>> = [["a"], ["b"], ["a", "b"], ["c"], []]
  is_concurrent = rng.below(2) == 0
  var log = List<Call>(), now = 0ms
  for _ in 0..rng.below(16) {
    shape = rng.below(tables.size)
    call = if log.size > 0 and rng.below(5) == 0 {
      log[rng.below(log.size)]
    } else {
      Call {
        site: "site {rng.below(2)}",
        shape: "shape {shape}",
        access: if rng.below(7) == 0 { :write } else { :read },
        tables: tables[shape],
        arguments: some_of(edit rng, keys, 2),
        returned_keys: some_of(edit rng, keys, 2),
        start: 0ms,
        finish: 0ms,
      }
    }

    start = if is_concurrent { rng.below(12) * 1ms } else { now }
    now = start + rng.below(4) * 1ms
    log.push(Call { ..call, start, finish: now })
  }

  log
}

// It's more like a real page: most keys are new, and most arguments come from earlier results. So
// it has long chains of needs, and many fixes that interleave. How busy it is varies by log.
fn long_log(edit rng: random.Rng) -> List<Call> {
  tables: List<List<Text>> = [["a"], ["b"], ["c"], ["d"], ["a", "b"], ["b", "a"], []]
  site_count = 1 + rng.below(12)
  write_odds = 3 + rng.below(40)
  is_concurrent = rng.below(2) == 0
  var log = List<Call>(), keys: List<Text> = ["given"], start = 0ms, finish = 0ms
  for position in 0..16 + rng.below(65) {
    start = if is_concurrent { start + rng.below(3) * 1ms } else { finish }
    finish = start + rng.below(if rng.below(10) == 0 { 20 } else { 4 }) * 1ms
    site = "site {rng.below(site_count)}"
    if log.size > 0 and rng.below(6) == 0 {
      var repeat = Call { ..log[rng.below(log.size)], site, start, finish }
      if rng.below(5) == 0 { repeat.returned_keys.reverse() }
      log.push(repeat)
      continue
    }

    new_keys = List.filled_by(rng.below(3), n => "key:{position}.{n}")
    log.push(Call {
      site,
      shape: "shape {rng.below(2)}",
      access: if rng.below(write_odds) == 0 { :write } else { :read },
      tables: tables[rng.below(tables.size)],
      arguments: some_of(edit rng, keys, 2),
      returned_keys: new_keys + some_of(edit rng, keys, rng.below(2)),
      start,
      finish,
    })

    keys.extend(new_keys)
  }

  log
}

// It's more like a job: a few statements are run over and over, on a few rows. A call may name rows
// of all of its tables, of some or of none, and the tables use the same keys. Most calls are
// marked.
fn row_log(edit rng: random.Rng, most_calls: Int) -> List<Call> {
  tables: List<List<Text>> = [["a"], ["b"], ["a", "b"]]
  row_keys = List.filled_by(2 + rng.below(most_calls), n => "{n}")
  keys = List.filled_by(4 + rng.below(most_calls), n => "key:{n}")
  table_count = 1 + rng.below(tables.size)
  site_count = 1 + rng.below(2)
  writes_in_four = 1 + rng.below(3)
  is_concurrent = rng.below(2) == 0
  var log = List<Call>(), start = 0ms, finish = 0ms
  for _ in 0..rng.below(most_calls + 1) {
    start = if is_concurrent { start + rng.below(3) * 1ms } else { finish }
    finish = start + rng.below(if rng.below(10) == 0 { 12 } else { 4 }) * 1ms
    if log.size > 0 and rng.below(5) == 0 {
      var repeat = Call { ..log[rng.below(log.size)], start, finish }
      if rng.below(4) == 0 { repeat.rows.reverse() }
      if rng.below(4) == 0 { repeat.is_batchable = not repeat.is_batchable }
      log.push(repeat)
      continue
    }

    listed: List<Text> = if rng.below(20) == 0 { [] } else { tables[rng.below(table_count)] }
    var rows = List<Row>()
    for name in listed {
      for _ in 0..[0, 1, 1, 1, 1, 1, 1, 2][rng.below(8)] {
        rows.push(Row { table: name, key: row_keys[rng.below(row_keys.size)] })
      }
    }

    log.push(Call {
      site: "site {rng.below(site_count)}",
      shape: "shape",
      access: if rng.below(4) < writes_in_four { :write } else { :read },
      is_batchable: rng.below(4) > 0,
      tables: listed,
      rows,
      arguments: some_of(edit rng, keys, 1),
      returned_keys: some_of(edit rng, keys, rng.below(2)),
      start,
      finish,
    })
  }

  log
}

// Gives each log with no sites to leave out, and again with some of its calls made by a library.
// That's left out along with a few other sites, which may repeat or have made no call.
pub fn on_random_logs(seed: u64, check: fn([Call], [Text])) {
  var rng = random.new(seed), logs = List<List<Call>>()
  for n in 0..22 {
    logs.push(if n < 20 { short_log(edit rng) } else { long_log(edit rng) })
  }

  for n in 0..11 {
    logs.push(row_log(edit rng, if n < 10 { 16 } else { 60 }))
  }

  for log in logs {
    check(log, [])
    sites = Set.of(log.map(call => call.site)).keys() + ["site"]
    shared_log =
      log.map(call => if rng.below(5) == 0 { Call { ..call, site: "library" } } else { call })
    check(shared_log, some_of(edit rng, sites, sites.size - 1) + ["library"])
  }
}

pub fn on_random_reports(seed: u64, check: fn(Report)) {
  on_random_logs(seed, (log, leave_out) => check(examine(log, leave_out)))
}
