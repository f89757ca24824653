// Examines a log of calls to a backend for per-item fetches, repeated reads and needless waiting,
// and checks them against a call budget.
//
// The claims here have the headings and the labels that README.md gives its promises.

pub module

import ./advice
import ./budget
import ./call
import ./findings
import ./left_out
import ./links
import ./refusals
import ./rules
import ./savings
import ./schedule
import ./sites
import ./timeline

pub type Call = call.Call
pub type Access = call.Access
pub type Row = call.Row
pub type FinishedBeforeStart = refusals.FinishedBeforeStart
pub type UnlistedTable = refusals.UnlistedTable
pub type Link = links.Link
pub type Fix = findings.Fix
pub type Finding = findings.Finding
pub type Site = sites.Site
pub type Saving = savings.Saving
pub type Budget = budget.Budget
pub type Measure = budget.Measure
pub type Breach = budget.Breach
pub type OverBudget = budget.OverBudget

// What was found in a log. It refers to each call by its position in `calls`.
pub type Report {
  // The log, in the order that the calls started.
  pub readonly calls: List<Call>,
  // The sites whose calls are left out. One that made no call isn't here.
  pub readonly left_out_sites: Set<Text>,
  // For each call, the earlier results that supplied its arguments.
  pub readonly links: List<List<Link>>,
  // The fixes, in the order of their first calls.
  pub readonly findings: List<Finding>,
}
  // `sites` relies on this to name a batch's sources.
  claim rules.batches_fit_one_saving(@calls, @findings)

// Examines the calls that one page, request or job made. They may be in any order, but those that
// started at the same time are taken to have been made in the order given. Calls at the sites in
// `leave_out` get no fix, and count toward no limit.
pub fn analyze(log: [Call], leave_out: [Text] = []) -> Report
    fails FinishedBeforeStart | UnlistedTable {
  // ## The log is read as it was given (rules/log.stet)

  // Refusals: the first bad call is reported, and for its times if those are backward.
  claim succeeds == every entry in log { rules.is_well_formed(entry) }
  claim if fails FinishedBeforeStart(e) {
    rules.is_first_bad_call(log, e.position, e.site)
      and log[e.position].finish < log[e.position].start
  }

  claim if fails UnlistedTable(e) {
    rules.is_first_bad_call(log, e.position, e.site)
      and rules.only_lacks_table(log[e.position], e.table)
  }

  // Order: the report has the same calls by start time, and ties keep their order.
  claim if succeeds {
    is_permutation(result.calls, log) and rules.is_in_start_order(result.calls)
  }

  claim if succeeds { rules.keeps_tied_calls(result.calls, log) }

  // Links: each argument that an earlier call returned is linked to the first call that did.
  claim if succeeds { rules.are_all_linked(result.calls, result.links) }

  // ## A reuse is safe (rules/reuse.stet, rules/rows.stet)

  // Same answer: no write to a reread's data came between, nor one that may touch any of its rows.
  claim if succeeds { rules.reuses_are_redundant(result.calls, result.findings) }
  claim if succeeds {
    rules.reused_rows_were_unchanged(result.calls, result.findings)
  }

  // Original kept: the read whose result is reused is still made.
  claim if succeeds { rules.originals_are_still_made(result.findings) }

  // ## A batch is safe (rules/batch.stet)

  // One kind: its calls share a site, a shape and tables, and are all reads or all writes.
  claim if succeeds { rules.batches_are_of_one_kind(result.calls, result.findings) }

  // No write between: none came between two of its calls and touched the data of both.
  claim if succeeds { rules.batches_span_no_write(result.calls, result.findings) }

  // ## An overlap is safe (rules/overlap.stet)

  // Ready: each later call had all that it needed when the first one started.
  claim if succeeds { rules.overlaps_were_ready(result.calls, result.findings) }

  // Whole waits: no call is left behind to make a wait that the overlap counts.
  claim if succeeds {
    rules.overlaps_leave_none_waiting(result.calls, result.findings)
  }

  // ## Every fix is safe (rules/every_fix.stet, rules/rows.stet)

  // Anchors: a batch or an overlap is anchored at its first call.
  claim if succeeds { rules.are_anchored_at_first_calls(result.findings) }

  // Independence: calls are never batched or started together when one needs another.
  claim if succeeds {
    rules.join_only_independent_calls(result.calls, result.findings)
  }

  // Writes: no call gets a fix if it raced a write. A write is only batched, so none is dropped.
  claim if succeeds { rules.respect_writes(result.calls, result.findings) }

  // Locks: no fix reaches across a lock or an unlock.
  claim if succeeds {
    every finding in result.findings { rules.crosses_no_lock(result.calls, finding) }
  }

  // All together: with every fix made, needs are met and each row sees the same writes.
  claim if succeeds { rules.can_all_be_made(result.calls, result.findings) }

  // ## The numbers add up (rules/numbers.stet)

  // Exact savings: each fix saves what it says.
  claim if succeeds {
    every finding in result.findings { rules.has_exact_saving(result.calls, finding) }
  }

  // Counted once: no call is counted toward more than one saving.
  claim if succeeds { rules.share_no_calls(result.findings) }
  claim if succeeds {
    every finding in result.findings { rules.counts_calls_once(finding) }
  }

  // ## Only the listed sites are left out (rules/left_out.stet)

  // Just those listed: a site is left out exactly when it was listed and made a call.
  claim if succeeds { rules.are_left_out(log, leave_out, result.left_out_sites) }

  // No advice: a call at a listed site is in no fix, so it's never waste.
  claim if succeeds {
    rules.fix_no_listed_site(result.calls, result.findings, leave_out)
  }

  refusals.refuse_bad_calls(log)
  calls = timeline.in_start_order(log)
  ends = timeline.find_ends(calls)
  left_out_sites = left_out.find_left_out_sites(calls, leave_out)
  verdicts = advice.find_verdicts(calls, ends, left_out_sites)
  found = findings.gather_findings(calls, verdicts, ends)
  prove every finding in found {
    advice.is_sound(calls, verdicts, finding.calls[0], findings.Advice {
      fix: finding.fix,
      anchor: finding.anchor,
    })
  }

  prove every finding in found {
    every a in finding.calls {
      every b in finding.calls {
        if finding.fix is :batch and a != b { rules.have_no_write_between(calls, a, b) }
      }
    }
  } by {
    if finding.fix is :batch and a != b { advice.no_write_is_between(calls, a, b) }
  }

  proof schedule.steps_suit_findings(calls, verdicts, found)

  Report { links: links.find_links(calls), findings: found, left_out_sites, calls }
}

// The number of calls, apart from those that are left out.
pub fn Report.call_count(self) -> Size {
  // Just those listed (rules/left_out.stet).
  claim result == rules.count_ours(@calls, @left_out_sites)

  @calls.size - @left_out_count()
}

// The number of calls that are left out.
pub fn Report.left_out_count(self) -> Size {
  // Just those listed (rules/left_out.stet).
  claim result == @calls.size - rules.count_ours(@calls, @left_out_sites)

  @calls.count(entry => @left_out_sites.has(entry.site))
}

// The round trips that all of the fixes would save together.
pub fn Report.waste(self) -> Size {
  // Counted once (rules/numbers.stet).
  claim result == rules.waste_of(@findings)

  @findings.sum(finding => finding.saved.size)
}

// Every site that made a call and isn't left out, and what could be saved there, with the most
// wasteful first.
pub fn Report.sites(self) -> List<Site> {
  // ## The numbers add up (rules/numbers.stet)

  // Sites: each is listed once, with its own calls and its own waste.
  claim rules.counts_every_site(@calls, @left_out_sites, result)
  claim every site in result { rules.has_own_waste(@calls, @findings, site) }
  claim rules.is_most_wasteful_first(result)

  // ## A saving doesn't mislead (rules/savings.stet)

  // Fix count: a line never shows several batches or overlaps as one.
  claim every site in result {
    every saving in site.savings { rules.counts_its_fixes(@calls, @findings, site.name, saving) }
  }

  // Sources: a batch's line never names a source that supplied none of its items.
  claim every site in result {
    every saving in site.savings {
      rules.names_only_sources(@calls, @links, @findings, site.name, saving)
    }
  }

  sites.tally_sites(@calls, @left_out_sites, @links, @findings)
}

// Fails with every limit that the log is over, if there are any.
pub fn Report.check(self, limits: Budget) fails OverBudget {
  // Budget (rules/numbers.stet).
  claim succeeds == rules.is_within(limits, @calls, @left_out_sites, @findings)

  breaches = limits.breaches(@call_count(), @waste(), @sites())
  if not breaches.is_empty() { fail OverBudget { breaches, report: "{self}" } }
}

// A line of totals, and then each site that has any waste.
Report is Shown {
  fn text(self) -> Text {
    waste = @waste().with_noun("round trip", "round trips")
    var text = "{@call_count().with_noun("call", "calls")}, {waste} to save"
    left_out_count = @left_out_count()
    if left_out_count > 0 {
      text.add(" ({left_out_count.with_noun("call", "calls")} left out)")
    }

    for site in @sites() {
      if site.waste() > 0 { text.add("\n{site}") }
    }

    text
  }
}
