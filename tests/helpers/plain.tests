// Slow, plain versions of the rules. They work from the calls' times and compare every pair, and
// share no code with the package.

import roundtrips { Call, Finding, Fix, Report, Saving }

pub fn is_before(calls: [Call], a: Int, b: Int) -> Bool {
  a < b and calls[a].finish <= calls[b].start
}

fn keys_in(call: Call, name: Str) -> List<Text> {
  call.rows.filter(row => row.table == name).map(row => row.key)
}

fn may_share_a_row(ours: [Text], theirs: [Text]) -> Bool {
  ours == [] or theirs == [] or ours.any(key => theirs.has(key))
}

fn share_data(a: Call, b: Call) -> Bool {
  a.tables == []
    or b.tables == []
    or a.tables.any(t => b.tables.has(t) and may_share_a_row(keys_in(a, t), keys_in(b, t)))
}

pub fn writes_data_of(write: Call, other: Call) -> Bool {
  write.access is :write and share_data(write, other)
}

pub fn needs_directly(calls: [Call], later: Int, earlier: Int) -> Bool {
  (a, b) = (calls[earlier], calls[later])
  earlier < later
    and (b.arguments.any(key => a.returned_keys.has(key))
      or writes_data_of(a, b)
      or writes_data_of(b, a))
}

pub fn positions(size: Int) -> List<Int> { List.filled_by(size, i => i) }

// Says which calls need which, by any route, once the calls that share a label are made as one.
pub fn all_needs(calls: [Call], labels: [Int]) -> List<List<Bool>> {
  var needs = List.filled(calls.size, List.filled(calls.size, false))
  for a in 0..calls.size {
    for b in 0..a {
      if needs_directly(calls, a, b) { needs[labels[a]][labels[b]] = true }
    }
  }

  for via in 0..calls.size {
    for a in 0..calls.size {
      if not needs[a][via] { continue }
      for b in 0..calls.size {
        if needs[via][b] { needs[a][b] = true }
      }
    }
  }

  needs
}

// Whether two calls are reads, and every write to data of both was before both or after both.
pub fn saw_same_data(calls: [Call], a: Int, b: Int) -> Bool {
  calls[a].access is :read and calls[b].access is :read and positions(calls.size).all(w => {
    not (writes_data_of(calls[w], calls[a]) and writes_data_of(calls[w], calls[b]))
      or (is_before(calls, w, a) and is_before(calls, w, b))
      or (is_before(calls, a, w) and is_before(calls, b, w))
  })
}

// The latest earlier read that asked the same thing of the same data.
pub fn last_asked(calls: [Call], at: Int) -> Int? {
  positions(at).find_last_where(i => {
    (a, b) = (calls[i], calls[at])
    a.shape == b.shape
      and a.tables == b.tables
      and a.rows == b.rows
      and a.arguments == b.arguments
      and saw_same_data(calls, i, at)
  })
}

// The reads that could be moved: they overlap no write to their data, and repeat no earlier read.
pub fn new_reads(calls: [Call]) -> List<Int> {
  positions(calls.size).filter(i => saw_same_data(calls, i, i) and last_asked(calls, i) is none)
}

fn ran_at_once(calls: [Call], a: Int, b: Int) -> Bool {
  a != b and not is_before(calls, a, b) and not is_before(calls, b, a)
}

// The writes that could be moved: they're marked, and overlap no other call to their data.
pub fn batchable_writes(calls: [Call]) -> List<Int> {
  all = positions(calls.size)
  all
    .filter(w => calls[w].access is :write and calls[w].is_batchable)
    .filter(w => not all.any(i => ran_at_once(calls, w, i) and share_data(calls[w], calls[i])))
}

// Whether all that one call needs was over when another started.
pub fn was_ready(calls: [Call], at: Int, other: Int) -> Bool {
  positions(at).all(i => not needs_directly(calls, at, i) or is_before(calls, i, other))
}

// A call and those that were started with it, which is to say after the same calls were over.
pub fn started_with(calls: [Call], at: Int) -> List<Int> {
  all = positions(calls.size)
  all.filter(other => all.all(i => is_before(calls, i, at) == is_before(calls, i, other)))
}

// The length of each call's longest chain of needs.
pub fn depths_of(calls: [Call]) -> List<Int> {
  var depths = List<Int>()
  for at in 0..calls.size {
    needed = positions(at).filter(i => needs_directly(calls, at, i))
    depths.push(needed.map(i => depths[i] + 1).max() else 0)
  }

  depths
}

pub fn most_in_turn(calls: [Call], members: [Size]) -> Int {
  var lengths = List<Int>()
  for index, member in members {
    earlier = positions(index).filter(i => is_before(calls, members[i], member))
    lengths.push(1 + (earlier.map(i => lengths[i]).max() else 0))
  }

  lengths.max() else 0
}

pub fn is_ours(report: Report, at: Int) -> Bool {
  not report.left_out_sites.has(report.calls[at].site)
}

pub fn our_calls(report: Report) -> List<Call> {
  report.calls.filter(call => not report.left_out_sites.has(call.site))
}

pub fn with_fix(report: Report, fix: Fix) -> List<Finding> {
  report.findings.filter(f => f.fix == fix)
}

// The findings that a line's round trips come from.
pub fn fixes_behind(report: Report, site: Str, saving: Saving) -> List<Finding> {
  with_fix(report, saving.fix).filter(finding => finding.saved.any(at => {
    call = report.calls[at]
    call.site == site and call.shape == saving.shape and call.access == saving.access
  }))
}
