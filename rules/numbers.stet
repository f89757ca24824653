// The terms for "The numbers add up".

part of rules

// ## Exact savings

// A reuse saves all of its calls, and a batch all but its first. An overlap saves only calls that
// waited for another in it, and one fewer than the most of its calls that ran one after another.
pub spec fn has_exact_saving(calls: [Call], finding: Finding) -> Bool {
  finding.saved.size > 0 and match finding.fix {
    :reuse => finding.saved == finding.calls
    :batch => finding.calls.size > 0 and finding.saved == finding.calls[1..]
    :overlap => all_waited(calls, finding.calls, finding.saved)
      and is_most_in_turn(calls, finding.calls, finding.saved.size + 1)
  }
}

pub spec fn all_waited(calls: [Call], group: [Size], saved: [Size]) -> Bool {
  every position in saved {
    any other in group { is_before(calls, other, position) }
  }
}

pub spec fn is_most_in_turn(calls: [Call], group: [Size], count: Int) -> Bool {
  opaque

  (any run: [Size] { ran_in_turn(calls, group, run) and run.size == count }) and every run: [Size] {
    if ran_in_turn(calls, group, run) { run.size <= count }
  }
}

// Whether these calls are from the group, and each was over before the next began.
pub spec fn ran_in_turn(calls: [Call], group: [Size], run: [Size]) -> Bool {
  (every position in run { group.has(position) })
    and every i in 1..run.size { is_before(calls, run[i - 1], run[i]) }
}

// ## Counted once

pub spec fn share_no_calls(findings: [Finding]) -> Bool {
  every i in 0..findings.size {
    every j in 0..i {
      every position in findings[i].calls { not findings[j].calls.has(position) }
    }
  }
}

// A finding lists each of its calls once, and saves at most one round trip for each.
pub spec fn counts_calls_once(finding: Finding) -> Bool {
  is_ascending(finding.calls)
    and is_ascending(finding.saved)
    and every position in finding.saved { finding.calls.has(position) }
}

pub spec fn is_ascending(positions: [Size]) -> Bool {
  every i in 0..positions.size {
    every j in 0..i { positions[j] < positions[i] }
  }
}

pub spec fn waste_of(findings: [Finding]) -> Int { findings.sum(finding => finding.saved.size) }

// ## Sites

// Whether the sites are those that made calls and aren't left out, each listed once and with its
// own count.
pub spec fn counts_every_site(calls: [Call], left_out: Set<Text>, sites: [Site]) -> Bool {
  (every call in calls {
    left_out.has(call.site) or any site in sites { site.name == call.site }
  })
    and (every site in sites {
      site.call_count == calls_at(calls, site.name)
        and site.call_count > 0
        and not left_out.has(site.name)
    })
    and every i in 0..sites.size {
      every j in 0..i { sites[i].name != sites[j].name }
    }
}

pub spec fn calls_at(calls: [Call], site: Text) -> Int { calls.count(call => call.site == site) }

pub spec fn has_own_waste(calls: [Call], findings: [Finding], site: Site) -> Bool {
  listed_waste(site) == waste_at(calls, findings, site.name)
}

pub spec fn listed_waste(site: Site) -> Int { site.savings.sum(saving => saving.round_trips) }

pub spec fn waste_at(calls: [Call], findings: [Finding], site: Text) -> Int {
  findings.sum(finding => waste_among(calls, finding.saved, site))
}

// How many of these saved calls were made at a site.
pub spec fn waste_among(calls: [Call], saved: [Size], site: Text) -> Int {
  saved.count(position => position < calls.size and calls[position].site == site)
}

pub spec fn is_most_wasteful_first(sites: [Site]) -> Bool {
  every i in 0..sites.size {
    every j in 0..i { listed_waste(sites[i]) <= listed_waste(sites[j]) }
  }
}

// ## Budget

pub spec fn is_within(
  budget: Budget,
  calls: [Call],
  left_out: Set<Text>,
  findings: [Finding],
) -> Bool {
  count_ours(calls, left_out) <= budget.max_calls
    and (if budget.max_waste is some(limit) { waste_of(findings) <= limit })
    and (if budget.max_calls_per_site is some(limit) {
      every call in calls {
        left_out.has(call.site) or calls_at(calls, call.site) <= limit
      }
    })
}
