// Lists the call sites, each with its calls and its savings, since a site is where a programmer
// would make a fix.

import ./call { Call }
import ./findings { Finding }
import ./links { Link }
import ./rules {
  batches_fit_one_saving, calls_at, counts_every_site, counts_its_fixes, has_own_waste,
  is_most_wasteful_first, listed_waste, names_only_sources,
}
import ./savings { Saving, SiteSaving, add_up_savings, saved_at }
import ./wording { describe_site }

pub data Site { name: Text, call_count: Size, savings: List<Saving> }

pub fn Site.waste(self) -> Size {
  claim result == listed_waste(self)

  @savings.sum(saving => saving.round_trips)
}

// Returns every site that made a call and isn't left out, with the most wasteful first.
pub fn tally_sites(
  calls: [Call],
  left_out: Set<Text>,
  links: [List<Link>],
  findings: [Finding],
) -> List<Site> {
  proved require batches_fit_one_saving(calls, findings)
  claim counts_every_site(calls, left_out, result)
  claim every site in result { has_own_waste(calls, findings, site) }
  claim is_most_wasteful_first(result)
  claim every site in result { has_true_lines(calls, links, findings, site) }

  var sites = count_calls(calls, left_out)
  savings = add_up_savings(calls, links, findings)
  spec all_savings = savings
  for at, SiteSaving { site: name, saving } in take savings {
    invariant are_counted(calls, left_out, sites)
    invariant every key, site in sites { listed_waste(site) == saved_at(all_savings[..at], key) }
    invariant every _, site in sites { has_true_lines(calls, links, findings, site) }

    edit site = sites.get(name) else panic("each saved call is in the log, and isn't left out")
    spec waste_after = listed_waste(site) + saving.round_trips
    site.savings.push(saving)
    prove listed_waste(site) == waste_after
  }

  var ranked = sites.values()
  prove counts_every_site(calls, left_out, ranked)
  prove every site in ranked { has_true_lines(calls, links, findings, site) }
  spec unsorted = ranked
  for edit site in ranked { site.savings.sort_by(saving => -saving.round_trips) }
  prove ranked.size == unsorted.size and every i in 0..ranked.size {
    ranked[i].name == unsorted[i].name and ranked[i].call_count == unsorted[i].call_count
  }

  prove counts_every_site(calls, left_out, ranked)
  prove every site in ranked { has_true_lines(calls, links, findings, site) }
  ranked.sort_by(site => -site.waste())
  ranked
}

spec fn has_true_lines(
  calls: [Call],
  links: [List<Link>],
  findings: [Finding],
  site: Site,
) -> Bool {
  every saving in site.savings {
    counts_its_fixes(calls, findings, site.name, saving)
      and names_only_sources(calls, links, findings, site.name, saving)
  }
}

// Returns the sites in the order of their first calls, with no savings yet.
fn count_calls(calls: [Call], left_out: Set<Text>) -> Map<Text, Site> {
  claim are_counted(calls, left_out, result)
  claim every _, site in result { site.savings.size == 0 }

  var sites = Map<Text, Site>()
  for position, call in calls {
    invariant are_counted(calls[..position], left_out, sites)

    if left_out.has(call.site) { continue }

    edit site =
      sites.get_or_insert_by(call.site, () => Site { name: call.site, call_count: 0, savings: [] })
    site.call_count += 1
  }

  sites
}

spec fn are_counted(calls: [Call], left_out: Set<Text>, sites: Map<Text, Site>) -> Bool {
  (every call in calls { left_out.has(call.site) or sites.has(call.site) })
    and every name, site in sites {
      site.name == name
        and site.call_count == calls_at(calls, name)
        and site.call_count > 0
        and not left_out.has(name)
    }
}

Site is Shown {
  fn text(self) -> Text { describe_site(self) }
}
