// Adds up the findings by call site, which is where a programmer would make each fix.

import ./call { Access, Call }
import ./findings { Finding, Fix }
import ./links { Link }
import ./rules {
  calls_at, count_at, counts_every_site, counts_its_fixes, fixes_at, has_call_like, has_own_waste,
  is_most_wasteful_first, listed_waste, names_only_sources, waste_at,
}
import ./sources { find_sources }
import ./wording { describe_saving, describe_site }

pub data Site { name: Text, call_count: Size, savings: List<Saving> }

// What one kind of fix would save on one shape of call at a site.
pub data Saving {
  fix: Fix,
  // A batch of writes is counted apart from a batch of reads, even if their shape is the same.
  access: Access = :read,
  shape: Text,
  round_trips: Size,
  // How many separate batches or overlaps the round trips come from. It's always 1 for a reuse.
  fix_count: Size = 1,
  // Where the original read was made for a reuse, where the items came from for a batch, and
  // the calls to start with for an overlap, including any that have to move along with this one.
  related_sites: Set<Text>,
}

pub fn Site.waste(self) -> Size {
  claim result == listed_waste(self)

  @savings.sum(saving => saving.round_trips)
}

// Returns every site that made a call and isn't left out, with the most wasteful first.
pub fn tally_sites(
  calls: [Call],
  left_out: Set<Text>,
  links: [List<Link>],
  findings: [Finding],
) -> List<Site> {
  claim counts_every_site(calls, left_out, result)
  claim every site in result { has_own_waste(calls, findings, site) }
  claim is_most_wasteful_first(result)
  claim every site in result { has_true_lines(calls, links, findings, site) }

  var sites = count_calls(calls, left_out)
  var savings = add_up_savings(calls, findings)
  add_sources(calls, links, findings, edit savings)
  for (name, _, _, _), saving in savings {
    invariant are_counted(calls, left_out, sites)
    invariant every key, site in sites {
      listed_waste(site) + saved_at(_rest.entry_list(), key) == saved_at(savings.entry_list(), key)
    }

    invariant every _, site in sites { has_true_lines(calls, links, findings, site) }

    edit site = sites.get(name) else panic("each saved call is in the log, and isn't left out")
    spec waste_before = listed_waste(site)
    site.savings.push(saving)
    prove listed_waste(site) == waste_before + saving.round_trips
  }

  var ranked = sites.values()
  prove counts_every_site(calls, left_out, ranked)
  prove every site in ranked { has_true_lines(calls, links, findings, site) }
  spec unsorted = ranked
  for edit site in ranked { site.savings.sort_by(saving => -saving.round_trips) }
  prove ranked.size == unsorted.size and every i in 0..ranked.size {
    ranked[i].name == unsorted[i].name and ranked[i].call_count == unsorted[i].call_count
  }

  prove counts_every_site(calls, left_out, ranked)
  prove every site in ranked { has_true_lines(calls, links, findings, site) }
  ranked.sort_by(site => -site.waste())
  ranked
}

spec fn has_true_lines(
  calls: [Call],
  links: [List<Link>],
  findings: [Finding],
  site: Site,
) -> Bool {
  every saving in site.savings {
    counts_its_fixes(calls, findings, site.name, saving)
      and names_only_sources(calls, links, findings, site.name, saving)
  }
}

// Returns the sites in the order of their first calls, with no savings yet.
fn count_calls(calls: [Call], left_out: Set<Text>) -> Map<Text, Site> {
  claim are_counted(calls, left_out, result)
  claim every _, site in result { site.savings.size == 0 }

  var sites = Map<Text, Site>()
  for position, call in calls {
    invariant are_counted(calls[..position], left_out, sites)

    if left_out.has(call.site) { continue }

    edit site =
      sites.get_or_insert_by(call.site, () => Site { name: call.site, call_count: 0, savings: [] })
    site.call_count += 1
  }

  sites
}

spec fn are_counted(calls: [Call], left_out: Set<Text>, sites: Map<Text, Site>) -> Bool {
  (every call in calls { left_out.has(call.site) or sites.has(call.site) })
    and every name, site in sites {
      site.name == name
        and site.call_count == calls_at(calls, name)
        and site.call_count > 0
        and not left_out.has(name)
    }
}

// A line of the report is for one site, shape, fix and access.
type Line = (Text, Text, Fix, Access)

// Returns the saving on each line. A batch's has no related sites yet.
fn add_up_savings(calls: [Call], findings: [Finding]) -> Map<Line, Saving> {
  claim every name: Text {
    saved_at(result.entry_list(), name) == waste_at(calls, findings, name)
  }

  claim every line, saving in result { is_for(saving, line) and has_no_sources(saving) }
  claim every line, saving in result { counts_its_fixes(calls, findings, line.0, saving) }

  var savings = Map<Line, Saving>()
  for done, finding in findings {
    invariant every line: Line {
      if line.2 is not :reuse {
        fixes_on(savings, line) == fixes_at(calls, findings[..done], line.0, line.1, line.2, line.3)
      }
    }

    (fix, access) = (finding.fix, finding.access)

    // An overlap may save round trips on several lines, and counts as one fix on each.
    var lines = Set<(Str, Str)>()
    for index, position in finding.saved {
      invariant every name: Text {
        saved_at(savings.entry_list(), name)
          == waste_at(calls, findings[..done], name) + count_at(calls, finding.saved[..index], name)
      }

      invariant every line, saving in savings { is_for(saving, line) and has_no_sources(saving) }
      invariant every _, saving in savings {
        saving.round_trips > 0 and (saving.fix is not :reuse or saving.fix_count == 1)
      }

      invariant every line: Line {
        if line.2 is not :reuse {
          is_met = line.2 == fix
            and line.3 == access
            and has_call_like(calls, finding.saved[..index], line.0, line.1)
          fixes_on(savings, line)
            == fixes_at(calls, findings[..done], line.0, line.1, line.2, line.3)
              + if is_met { 1 } else { 0 }
        }
      }

      invariant fix is :reuse or every site: Text {
        every shape: Text {
          lines.has((site, shape)) == has_call_like(calls, finding.saved[..index], site, shape)
        }
      }

      call = calls[position]
      edit saving = savings.get_or_insert_by((call.site, call.shape, fix, access), () => Saving {
        fix,
        access,
        shape: call.shape,
        round_trips: 0,
        related_sites: Set(),
      })

      // A new saving already counts the fix that began it.
      is_first_on_line = fix is not :reuse and lines.add((call.site, call.shape))
      if is_first_on_line and saving.round_trips > 0 { saving.fix_count += 1 }
      saving.round_trips += 1
      if fix is not :batch {
        for at in related_calls(finding, index) { saving.related_sites.add(calls[at].site) }
      }
    }
  }

  savings
}

// A line's batches may interleave, so their sources are added together, in order of first use.
fn add_sources(
  calls: [Call],
  links: [List<Link>],
  findings: [Finding],
  edit savings: Map<Line, Saving>,
) {
  proved require every line, saving in savings { is_for(saving, line) and has_no_sources(saving) }
  claim every line, saving in savings { names_only_sources(calls, links, findings, line.0, saving) }
  claim every line, saving in savings {
    is_for(saving, line)
      and (old savings).get(line) is some(was)
      and saving.fix_count == was.fix_count
  }

  claim every name: Text {
    saved_at(savings.entry_list(), name) == saved_at((old savings).entry_list(), name)
  }

  for source in find_sources(calls, links, findings) {
    invariant every line, saving in savings {
      is_for(saving, line) and names_only_sources(calls, links, findings, line.0, saving)
    }

    call = calls[source.position]
    edit saving = savings.get((call.site, call.shape, :batch, call.access))
      else panic("each batch saves a call of its own site, shape and access")
    saving.related_sites.add(calls[source.supplier].site)
  }
}

spec fn is_for(saving: Saving, line: Line) -> Bool {
  saving.shape == line.1 and saving.fix == line.2 and saving.access == line.3
}

spec fn fixes_on(savings: Map<Line, Saving>, line: Line) -> Int {
  if savings.get(line) is some(saving) { saving.fix_count } else { 0 }
}

spec fn has_no_sources(saving: Saving) -> Bool {
  saving.fix is not :batch or saving.related_sites.is_empty()
}

spec fn saved_at(savings: [MapEntry<Line, Saving>], site: Text) -> Int {
  savings.sum(entry => if entry.key.0 == site { entry.value.round_trips } else { 0 })
}

// The calls to look at for one of a reuse's or an overlap's saved calls, given by its index.
fn related_calls(finding: Finding, index: Size) -> List<Size> {
  if finding.fix is :reuse { return [finding.anchor] }

  // The calls up to the next saved one shared this one's wait.
  next_saved = finding.saved.get(index + 1) else Int.max_value()
  from = finding.calls.partition_point(at => at <= finding.saved[index])
  to = finding.calls.partition_point(at => at < next_saved)
  [finding.anchor] + finding.calls[from..to]
}

Site is Shown {
  fn text(self) -> Text { describe_site(self) }
}

Saving is Shown {
  fn text(self) -> Text { describe_saving(self) }
}
