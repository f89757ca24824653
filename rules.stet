// The terms that the package's claims are written in. They're never compiled, and they call none of
// the code that they judge.

import ./budget { Budget }
import ./call { Access, Call, Row }
import ./findings { Finding, Fix }
import ./links { Link }
import ./savings { Saving }
import ./sites { Site }

pub spec fn is_ascending(positions: [Size]) -> Bool {
  every i in 0..positions.size {
    every j in 0..i { positions[j] < positions[i] }
  }
}

// A finding lists each of its calls once, and saves at most one round trip for each.
pub spec fn counts_calls_once(finding: Finding) -> Bool {
  is_ascending(finding.calls)
    and is_ascending(finding.saved)
    and every position in finding.saved { finding.calls.has(position) }
}

pub spec fn share_no_calls(findings: [Finding]) -> Bool {
  every i in 0..findings.size {
    every j in 0..i {
      every position in findings[i].calls { not findings[j].calls.has(position) }
    }
  }
}

// Whether a call may touch the whole of a table that it lists.
pub spec fn may_touch_all_of(call: Call, name: Text) -> Bool {
  every row in call.rows { row.table != name }
}

pub spec fn share_data(a: Call, b: Call) -> Bool {
  a.tables.size == 0 or b.tables.size == 0 or any name in a.tables {
    b.tables.has(name)
      and (may_touch_all_of(a, name)
        or may_touch_all_of(b, name)
        or any row in a.rows { row.table == name and b.rows.has(row) })
  }
}

pub spec fn writes_data_of(write: Call, other: Call) -> Bool {
  write.access is :write and share_data(write, other)
}

// The promises about single rows are in these terms, and don't rely on `share_data` being right.
pub spec fn may_touch(call: Call, row: Row) -> Bool {
  call.tables.size == 0
    or call.rows.has(row)
    or (call.tables.has(row.table) and not any named in call.rows { named.table == row.table })
}

pub spec fn may_write_row_of(write: Call, other: Call) -> Bool {
  write.access is :write and any row: Row { may_touch(write, row) and may_touch(other, row) }
}

// Whether one call was over before another began.
pub spec fn is_before(calls: [Call], a: Int, b: Int) -> Bool {
  0 <= a < b < calls.size and calls[a].finish <= calls[b].start
}

pub spec fn is_marked_write(call: Call) -> Bool { call.access is :write and call.is_batchable }

// Whether every other call to this one's data was over before it began, or began after it was over.
pub spec fn ran_alone(calls: [Call], position: Int) -> Bool {
  0 <= position < calls.size and every other in 0..calls.size {
    if other != position and share_data(calls[other], calls[position]) {
      is_before(calls, other, position) or is_before(calls, position, other)
    }
  }
}

pub spec fn are_identical_reads(a: Call, b: Call) -> Bool {
  a.access is :read
    and b.access is :read
    and a.shape == b.shape
    and a.tables == b.tables
    and a.rows == b.rows
    and a.arguments == b.arguments
    and a.returned_keys == b.returned_keys
}

// Whether every write to b's data was over before both calls began, or began after both were over.
pub spec fn saw_same_data(calls: [Call], a: Int, b: Int) -> Bool {
  0 <= b < calls.size and every write in 0..calls.size {
    if writes_data_of(calls[write], calls[b]) {
      (is_before(calls, write, a) and is_before(calls, write, b))
        or (is_before(calls, a, write) and is_before(calls, b, write))
    }
  }
}

// Whether every write to the data of both calls was over before both, or began after both.
pub spec fn have_no_write_between(calls: [Call], a: Int, b: Int) -> Bool {
  0 <= a < calls.size and 0 <= b < calls.size and every write in 0..calls.size {
    if writes_data_of(calls[write], calls[a]) and writes_data_of(calls[write], calls[b]) {
      (is_before(calls, write, a) and is_before(calls, write, b))
        or (is_before(calls, a, write) and is_before(calls, b, write))
    }
  }
}

pub spec fn is_redundant(calls: [Call], original: Int, repeat: Int) -> Bool {
  0 <= original < repeat < calls.size
    and are_identical_reads(calls[original], calls[repeat])
    and saw_same_data(calls, original, repeat)
}

// Whether no write that may have touched one of a reread's rows ran between its original's start
// and the end of both.
pub spec fn rows_were_unchanged(calls: [Call], original: Int, repeat: Int) -> Bool {
  0 <= original < repeat < calls.size and every write in 0..calls.size {
    if may_write_row_of(calls[write], calls[repeat]) {
      is_before(calls, write, original)
        or (is_before(calls, original, write) and is_before(calls, repeat, write))
    }
  }
}

// This is how README.md says to record a call that takes or releases a lock.
pub spec fn is_lock(call: Call) -> Bool {
  call.access is :write and not call.is_batchable and call.tables.size == 0
}

// Whether each lock was over before all of a finding's calls and its anchor, or began after them.
pub spec fn crosses_no_lock(calls: [Call], finding: Finding) -> Bool {
  every lock, call in calls {
    if is_lock(call) {
      every position in finding.calls {
        (is_before(calls, lock, finding.anchor) and is_before(calls, lock, position))
          or (is_before(calls, finding.anchor, lock) and is_before(calls, position, lock))
      }
    }
  }
}

// Only a reuse drops a call. A batch or an overlap still fetches what each of its calls did.
pub spec fn is_still_made(findings: [Finding], position: Size) -> Bool {
  every finding in findings {
    if finding.fix is :reuse { not finding.calls.has(position) }
  }
}

pub spec fn are_one_kind(calls: [Call], a: Int, b: Int) -> Bool {
  0 <= a < calls.size
    and 0 <= b < calls.size
    and calls[a].site == calls[b].site
    and calls[a].shape == calls[b].shape
    and calls[a].access == calls[b].access
    and calls[a].tables == calls[b].tables
}

// Whether each batch's calls all belong to the saving that its round trips are counted in.
pub spec fn batches_fit_one_saving(calls: [Call], findings: [Finding]) -> Bool {
  every finding in findings {
    if finding.fix is :batch {
      every position in finding.calls {
        position < calls.size
          and calls[position].access == finding.access
          and every saved in finding.saved { are_one_kind(calls, saved, position) }
      }
    }
  }
}

pub spec fn is_well_formed(call: Call) -> Bool {
  call.start <= call.finish and every row in call.rows { call.tables.has(row.table) }
}

pub spec fn is_first_bad_call(log: [Call], position: Size, site: Text) -> Bool {
  position < log.size
    and log[position].site == site
    and every earlier in log[..position] { is_well_formed(earlier) }
}

// Whether a call's times are right, but it names a row of this table and doesn't list it.
pub spec fn only_lacks_table(call: Call, name: Text) -> Bool {
  call.start <= call.finish
    and not call.tables.has(name)
    and any row in call.rows { row.table == name }
}

pub spec fn is_in_start_order(calls: [Call]) -> Bool {
  every i in 0..calls.size {
    every j in 0..i { calls[j].start <= calls[i].start }
  }
}

// Whether the calls that started at the same time are in the order that the log had them.
pub spec fn keeps_tied_calls(calls: [Call], log: [Call]) -> Bool {
  keeps_ties(calls, log, (a, b) => a.start < b.start)
}

pub spec fn are_all_linked(calls: [Call], links: [List<Link>]) -> Bool {
  links.size == calls.size
    and every position in 0..calls.size { are_links(calls, position, links[position]) }
}

pub spec fn are_links(calls: [Call], position: Int, links: [Link]) -> Bool {
  0 <= position < calls.size
    and (every link in links {
      calls[position].arguments.has(link.key)
        and link.supplier < position
        and is_first_to_return(calls, link.supplier, link.key)
    })
    and every key in calls[position].arguments {
      every earlier in 0..position {
        if calls[earlier].returned_keys.has(key) {
          any link in links { link.key == key }
        }
      }
    }
}

pub spec fn is_first_to_return(calls: [Call], position: Size, key: Str) -> Bool {
  position < calls.size
    and calls[position].returned_keys.has(key)
    and every earlier in 0..position { not calls[earlier].returned_keys.has(key) }
}

// A call may have taken an argument from an earlier result, and it can't be reordered with an
// earlier call to the same data if either one writes.
pub spec fn needs_directly(later: Call, earlier: Call) -> Bool {
  (any key in later.arguments { earlier.returned_keys.has(key) })
    or writes_data_of(earlier, later)
    or writes_data_of(later, earlier)
}

// Whether all that one call needs was over when another started.
pub spec fn was_ready(calls: [Call], position: Int, other: Int) -> Bool {
  0 <= position < calls.size and every earlier in 0..position {
    if needs_directly(calls[position], calls[earlier]) { is_before(calls, earlier, other) }
  }
}

// Whether one call needs another, directly or by way of any number of other calls.
pub spec fn depends_on(calls: [Call], later: Int, earlier: Int) -> Bool {
  decreases max(later, 0)

  0 <= earlier < later < calls.size and any via in earlier..later {
    needs_directly(calls[later], calls[via]) and (via == earlier or depends_on(calls, via, earlier))
  }
}

pub spec fn are_independent(calls: [Call], positions: [Size]) -> Bool {
  every a in positions {
    every b in positions { not depends_on(calls, a, b) }
  }
}

// A reuse saves all of its calls, and a batch all but its first. An overlap saves only calls that
// waited for another in it, and one fewer than the most of its calls that ran one after another.
pub spec fn has_exact_saving(calls: [Call], finding: Finding) -> Bool {
  finding.saved.size > 0 and match finding.fix {
    :reuse => finding.saved == finding.calls
    :batch => finding.calls.size > 0 and finding.saved == finding.calls[1..]
    :overlap => all_waited(calls, finding.calls, finding.saved)
      and is_most_in_turn(calls, finding.calls, finding.saved.size + 1)
  }
}

pub spec fn all_waited(calls: [Call], group: [Size], saved: [Size]) -> Bool {
  every position in saved {
    any other in group { is_before(calls, other, position) }
  }
}

// Whether two calls were started together, which is to say after the same calls were over.
pub spec fn started_together(calls: [Call], a: Int, b: Int) -> Bool {
  every other in 0..calls.size { is_before(calls, other, a) == is_before(calls, other, b) }
}

// Whether a fix that takes this call leaves none of those that it was started with to wait.
pub spec fn leaves_none_waiting(
  calls: [Call],
  findings: [Finding],
  finding: Finding,
  position: Int,
) -> Bool {
  every other in 0..calls.size {
    if started_together(calls, position, other) and is_still_made(findings, other) {
      finding.calls.has(other)
    }
  }
}

pub spec fn is_most_in_turn(calls: [Call], group: [Size], count: Int) -> Bool {
  opaque

  (any run: [Size] { ran_in_turn(calls, group, run) and run.size == count }) and every run: [Size] {
    if ran_in_turn(calls, group, run) { run.size <= count }
  }
}

// Whether these calls are from the group, and each was over before the next began.
pub spec fn ran_in_turn(calls: [Call], group: [Size], run: [Size]) -> Bool {
  (every position in run { group.has(position) })
    and every i in 1..run.size { is_before(calls, run[i - 1], run[i]) }
}

// The step in which each call is made, once the fixes are. Calls with the same step go together.
pub spec data Schedule { steps: [Int] }

pub spec fn can_all_be_made(calls: [Call], findings: [Finding]) -> Bool {
  opaque

  any schedule: Schedule {
    is_schedule(calls, findings, schedule) and keeps_every_row(calls, findings, schedule)
  }
}

// Whether each row gets its writes in the same order, and each read is made after the same writes
// to its rows. A reread gets what its original saw.
pub spec fn keeps_every_row(calls: [Call], findings: [Finding], schedule: Schedule) -> Bool {
  (every position in 0..calls.size { sees_same_writes(calls, schedule, position, position) })
    and every finding in findings {
      if finding.fix is :reuse {
        every position in finding.calls {
          sees_same_writes(calls, schedule, position, finding.anchor)
        }
      }
    }
}

// Whether the writes to a call's rows stay on the side of it that they were on, if it's answered in
// the step of the source.
pub spec fn sees_same_writes(
  calls: [Call],
  schedule: Schedule,
  position: Int,
  source: Int,
) -> Bool {
  steps = schedule.steps
  0 <= source <= position < calls.size <= steps.size and every write in 0..calls.size {
    if write != position and may_write_row_of(calls[write], calls[position]) {
      if write < position { steps[write] < steps[source] } else { steps[source] < steps[write] }
    }
  }
}

// Each batch and each overlap is made in one step. A reread isn't made, so its original has to come
// before whatever needed it.
pub spec fn is_schedule(calls: [Call], findings: [Finding], schedule: Schedule) -> Bool {
  steps = schedule.steps
  meets_needs(calls, schedule) and every finding in findings {
    every position in finding.calls {
      max(position, finding.anchor) < calls.size and match finding.fix {
        :batch | :overlap => steps[position] == steps[finding.anchor]
        :reuse => every later in position + 1..calls.size {
          if needs_directly(calls[later], calls[position]) { steps[finding.anchor] < steps[later] }
        }
      }
    }
  }
}

// Whether each call comes in a later step than all that it needs.
pub spec fn meets_needs(calls: [Call], schedule: Schedule) -> Bool {
  schedule.steps.size == calls.size and every later in 0..calls.size {
    every earlier in 0..later {
      if needs_directly(calls[later], calls[earlier]) {
        schedule.steps[earlier] < schedule.steps[later]
      }
    }
  }
}

pub spec fn calls_at(calls: [Call], site: Text) -> Int { calls.count(call => call.site == site) }

pub spec fn are_left_out(calls: [Call], listed: [Text], sites: Set<Text>) -> Bool {
  every site: Text {
    sites.has(site) == (listed.has(site) and any call in calls { call.site == site })
  }
}

pub spec fn count_ours(calls: [Call], left_out: Set<Text>) -> Int {
  calls.count(call => not left_out.has(call.site))
}

// Whether the sites are those that made calls and aren't left out, each listed once and with its
// own count.
pub spec fn counts_every_site(calls: [Call], left_out: Set<Text>, sites: [Site]) -> Bool {
  (every call in calls {
    left_out.has(call.site) or any site in sites { site.name == call.site }
  })
    and (every site in sites {
      site.call_count == calls_at(calls, site.name)
        and site.call_count > 0
        and not left_out.has(site.name)
    })
    and every i in 0..sites.size {
      every j in 0..i { sites[i].name != sites[j].name }
    }
}

pub spec fn waste_of(findings: [Finding]) -> Int { findings.sum(finding => finding.saved.size) }

// How many of these saved calls were made at a site.
pub spec fn waste_among(calls: [Call], saved: [Size], site: Text) -> Int {
  saved.count(position => position < calls.size and calls[position].site == site)
}

pub spec fn waste_at(calls: [Call], findings: [Finding], site: Text) -> Int {
  findings.sum(finding => waste_among(calls, finding.saved, site))
}

pub spec fn listed_waste(site: Site) -> Int { site.savings.sum(saving => saving.round_trips) }

pub spec fn has_own_waste(calls: [Call], findings: [Finding], site: Site) -> Bool {
  listed_waste(site) == waste_at(calls, findings, site.name)
}

// Whether any of these calls has this site and shape.
pub spec fn has_call_like(calls: [Call], positions: [Size], site: Text, shape: Text) -> Bool {
  any position in positions {
    position < calls.size and calls[position].site == site and calls[position].shape == shape
  }
}

// How many findings of one fix and access save a round trip at this site, on this shape of call.
pub spec fn fixes_at(
  calls: [Call],
  findings: [Finding],
  site: Text,
  shape: Text,
  fix: Fix,
  access: Access,
) -> Int {
  findings.count(finding => {
    finding.fix == fix
      and finding.access == access
      and has_call_like(calls, finding.saved, site, shape)
  })
}

pub spec fn counts_its_fixes(
  calls: [Call],
  findings: [Finding],
  site: Text,
  saving: Saving,
) -> Bool {
  saving.fix_count == match saving.fix {
    :reuse => 1
    :batch | :overlap => fixes_at(calls, findings, site, saving.shape, saving.fix, saving.access)
  }
}

// An argument that every call of a batch passes isn't one of its items.
pub spec fn is_item(calls: [Call], batch: [Size], key: Text) -> Bool {
  any position in batch {
    position < calls.size and not calls[position].arguments.has(key)
  }
}

// Whether a call is in this batch, and has an item that's linked to the supplier.
pub spec fn has_item_from(
  calls: [Call],
  links: [List<Link>],
  batch: Finding,
  position: Size,
  supplier: Size,
) -> Bool {
  batch.fix is :batch
    and batch.calls.has(position)
    and position < links.size
    and any link in links[position] {
      link.supplier == supplier and is_item(calls, batch.calls, link.key)
    }
}

// Whether the source supplied an item to one of the batches of this site, shape and access.
pub spec fn supplied_an_item(
  calls: [Call],
  links: [List<Link>],
  findings: [Finding],
  site: Text,
  shape: Text,
  access: Access,
  source: Text,
) -> Bool {
  opaque

  any position in 0..calls.size {
    any supplier in 0..calls.size {
      calls[position].site == site
        and calls[position].shape == shape
        and calls[position].access == access
        and calls[supplier].site == source
        and any batch in findings { has_item_from(calls, links, batch, position, supplier) }
    }
  }
}

pub spec fn names_only_sources(
  calls: [Call],
  links: [List<Link>],
  findings: [Finding],
  site: Text,
  saving: Saving,
) -> Bool {
  saving.fix is not :batch or every source in saving.related_sites {
    supplied_an_item(calls, links, findings, site, saving.shape, saving.access, source)
  }
}

pub spec fn is_most_wasteful_first(sites: [Site]) -> Bool {
  every i in 0..sites.size {
    every j in 0..i { listed_waste(sites[i]) <= listed_waste(sites[j]) }
  }
}

pub spec fn is_within(
  budget: Budget,
  calls: [Call],
  left_out: Set<Text>,
  findings: [Finding],
) -> Bool {
  count_ours(calls, left_out) <= budget.max_calls
    and (if budget.max_waste is some(limit) { waste_of(findings) <= limit })
    and (if budget.max_calls_per_site is some(limit) {
      every call in calls {
        left_out.has(call.site) or calls_at(calls, call.site) <= limit
      }
    })
}
