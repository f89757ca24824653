// Examines a log of calls to a backend for per-item fetches, repeated reads and needless waiting,
// and checks them against a call budget.

pub module

import ./advice
import ./budget
import ./call
import ./findings
import ./left_out
import ./links
import ./refusals
import ./rules
import ./savings
import ./schedule
import ./sites
import ./timeline

pub type Call = call.Call
pub type Access = call.Access
pub type Row = call.Row
pub type FinishedBeforeStart = refusals.FinishedBeforeStart
pub type UnlistedTable = refusals.UnlistedTable
pub type Link = links.Link
pub type Fix = findings.Fix
pub type Finding = findings.Finding
pub type Site = sites.Site
pub type Saving = savings.Saving
pub type Budget = budget.Budget
pub type Measure = budget.Measure
pub type Breach = budget.Breach
pub type OverBudget = budget.OverBudget

// What was found in a log. It refers to each call by its position in `calls`.
pub type Report {
  // The log, in the order that the calls started.
  pub readonly calls: List<Call>,
  // The sites whose calls are left out. One that made no call isn't here.
  pub readonly left_out_sites: Set<Text>,
  // For each call, the earlier results that supplied its arguments.
  pub readonly links: List<List<Link>>,
  // The fixes, in the order of their first calls.
  pub readonly findings: List<Finding>,
}
  // `sites` relies on this to name a batch's sources.
  claim rules.batches_fit_one_saving(@calls, @findings)

// Examines the calls that one page, request or job made. They may be in any order, but those that
// started at the same time are taken to have been made in the order given. Calls at the sites in
// `leave_out` get no fix, and count toward no limit.
pub fn analyze(log: [Call], leave_out: [Text] = []) -> Report
    fails FinishedBeforeStart | UnlistedTable {
  claim succeeds == every entry in log { rules.is_well_formed(entry) }

  // The first bad call is reported, and for its times if those are backward.
  claim if fails FinishedBeforeStart(e) {
    rules.is_first_bad_call(log, e.position, e.site)
      and log[e.position].finish < log[e.position].start
  }

  claim if fails UnlistedTable(e) {
    rules.is_first_bad_call(log, e.position, e.site)
      and rules.only_lacks_table(log[e.position], e.table)
  }

  claim if succeeds {
    is_permutation(result.calls, log) and rules.is_in_start_order(result.calls)
  }

  claim if succeeds { rules.keeps_tied_calls(result.calls, log) }

  // The sites that are left out are just those that were listed and made a call.
  claim if succeeds { rules.are_left_out(log, leave_out, result.left_out_sites) }

  // A call at a listed site is never waste. Nor is it in any fix, so nothing is started with it.
  claim if succeeds {
    every finding in result.findings {
      every position in finding.calls {
        position < result.calls.size and not leave_out.has(result.calls[position].site)
      }
    }
  }

  // Each argument that an earlier call returned is linked to the first such call, and no other is.
  claim if succeeds { rules.are_all_linked(result.calls, result.links) }

  // A read is never called redundant if a write to the same data came between.
  claim if succeeds {
    every finding in result.findings {
      if finding.fix is :reuse {
        every position in finding.calls {
          rules.is_redundant(result.calls, finding.anchor, position)
        }
      }
    }
  }

  // Nor if a write that may have touched any one of its rows did.
  claim if succeeds {
    every finding in result.findings {
      if finding.fix is :reuse {
        every position in finding.calls {
          rules.rows_were_unchanged(result.calls, finding.anchor, position)
        }
      }
    }
  }

  // No fix reaches across a lock or an unlock.
  claim if succeeds {
    every finding in result.findings { rules.crosses_no_lock(result.calls, finding) }
  }

  // No write is dropped.
  claim if succeeds {
    every position, entry in result.calls {
      if entry.access is :write { rules.is_still_made(result.findings, position) }
    }
  }

  // The read whose result is to be reused is still made.
  claim if succeeds {
    every finding in result.findings {
      if finding.fix is :reuse { rules.is_still_made(result.findings, finding.anchor) }
    }
  }

  // A batch's calls share a site, a shape and tables, and are all reads or all writes. No write
  // came between two of them if it touched the data of both.
  claim if succeeds {
    every finding in result.findings {
      if finding.fix is :batch {
        every position in finding.calls {
          rules.are_one_kind(result.calls, finding.anchor, position)
            and every other in finding.calls {
              other == position or rules.have_no_write_between(result.calls, other, position)
            }
        }
      }
    }
  }

  // Each later call of an overlap had all that it needed when the first one started.
  claim if succeeds {
    every finding in result.findings {
      if finding.fix is :overlap {
        every position in finding.calls {
          position == finding.anchor or rules.was_ready(result.calls, position, finding.anchor)
        }
      }
    }
  }

  // An overlap does away with each wait that it counts, and leaves no call behind to make it
  // anyway.
  claim if succeeds {
    every finding in result.findings {
      if finding.fix is :overlap {
        every position in finding.calls {
          position == finding.anchor
            or rules.leaves_none_waiting(result.calls, result.findings, finding, position)
        }
      }
    }
  }

  // A read is only moved or dropped if it overlapped no write to its data. A write is only ever
  // batched, and only if it's marked and overlapped no other call to its data.
  claim if succeeds {
    every finding in result.findings {
      every position in finding.calls {
        position < result.calls.size
          and result.calls[position].access == finding.access
          and match finding.access {
            :read => rules.saw_same_data(result.calls, position, position)
            :write => finding.fix is :batch
              and result.calls[position].is_batchable
              and rules.ran_alone(result.calls, position)
          }
      }
    }
  }

  // Calls are never suggested for one batch, or to start together, when one needs another.
  claim if succeeds {
    every finding in result.findings {
      if finding.fix is :batch | :overlap { rules.are_independent(result.calls, finding.calls) }
    }
  }

  // Each fix saves exactly what it says.
  claim if succeeds {
    every finding in result.findings { rules.has_exact_saving(result.calls, finding) }
  }

  // A batch or an overlap is anchored at its first call.
  claim if succeeds {
    every finding in result.findings {
      if finding.fix is :batch | :overlap { finding.calls.first() == finding.anchor }
    }
  }

  // All of the fixes can be made together, and no call is then left waiting for itself. Each
  // row still gets its writes in order, and each read sees what it saw before.
  claim if succeeds { rules.can_all_be_made(result.calls, result.findings) }

  // No call is counted toward more than one saving.
  claim if succeeds { rules.share_no_calls(result.findings) }
  claim if succeeds {
    every finding in result.findings { rules.counts_calls_once(finding) }
  }

  refusals.refuse_bad_calls(log)
  calls = timeline.in_start_order(log)
  ends = timeline.find_ends(calls)
  left_out_sites = left_out.find_left_out_sites(calls, leave_out)
  verdicts = advice.find_verdicts(calls, ends, left_out_sites)
  found = findings.gather_findings(calls, verdicts, ends)
  prove every finding in found {
    advice.is_sound(calls, verdicts, finding.calls[0], findings.Advice {
      fix: finding.fix,
      anchor: finding.anchor,
    })
  }

  prove every finding in found {
    every a in finding.calls {
      every b in finding.calls {
        if finding.fix is :batch and a != b { rules.have_no_write_between(calls, a, b) }
      }
    }
  } by {
    if finding.fix is :batch and a != b { advice.no_write_is_between(calls, a, b) }
  }

  proof schedule.steps_suit_findings(calls, verdicts, found)

  Report { links: links.find_links(calls), findings: found, left_out_sites, calls }
}

// The number of calls, apart from those that are left out.
pub fn Report.call_count(self) -> Size {
  claim result == rules.count_ours(@calls, @left_out_sites)

  @calls.size - @left_out_count()
}

// The number of calls that are left out.
pub fn Report.left_out_count(self) -> Size {
  claim result == @calls.size - rules.count_ours(@calls, @left_out_sites)

  @calls.count(entry => @left_out_sites.has(entry.site))
}

// The round trips that all of the fixes would save together.
pub fn Report.waste(self) -> Size {
  claim result == rules.waste_of(@findings)

  @findings.sum(finding => finding.saved.size)
}

// Every site that made a call and isn't left out, and what could be saved there, with the most
// wasteful first.
pub fn Report.sites(self) -> List<Site> {
  claim rules.counts_every_site(@calls, @left_out_sites, result)
  claim every site in result { rules.has_own_waste(@calls, @findings, site) }
  claim rules.is_most_wasteful_first(result)

  // A line never has several batches or overlaps as one.
  claim every site in result {
    every saving in site.savings { rules.counts_its_fixes(@calls, @findings, site.name, saving) }
  }

  // A batch's line never names a source that supplied none of its items.
  claim every site in result {
    every saving in site.savings {
      rules.names_only_sources(@calls, @links, @findings, site.name, saving)
    }
  }

  sites.tally_sites(@calls, @left_out_sites, @links, @findings)
}

// Fails with every limit that the log is over, if there are any.
pub fn Report.check(self, limits: Budget) fails OverBudget {
  claim succeeds == rules.is_within(limits, @calls, @left_out_sites, @findings)

  breaches = limits.breaches(@call_count(), @waste(), @sites())
  if not breaches.is_empty() { fail OverBudget { breaches, report: "{self}" } }
}

// A line of totals, and then each site that has any waste.
Report is Shown {
  fn text(self) -> Text {
    waste = @waste().with_noun("round trip", "round trips")
    var text = "{@call_count().with_noun("call", "calls")}, {waste} to save"
    left_out_count = @left_out_count()
    if left_out_count > 0 {
      text.add(" ({left_out_count.with_noun("call", "calls")} left out)")
    }

    for site in @sites() {
      if site.waste() > 0 { text.add("\n{site}") }
    }

    text
  }
}
