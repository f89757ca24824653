// Turns the findings into savings, each of which is one line of a report.

import ./call { Access, Call }
import ./findings { Finding, Fix }
import ./links { Link }
import ./related { find_related_sites }
import ./rules { batches_fit_one_saving, counts_its_fixes, names_only_sources, waste_at }
import ./shares { shared_at, split_into_shares }
import ./wording { describe_saving }

// What one kind of fix would save on one shape of call at a site.
pub data Saving {
  fix: Fix,
  // A batch of writes is counted apart from a batch of reads, even if their shape is the same.
  access: Access = :read,
  shape: Text,
  round_trips: Size,
  // How many separate batches or overlaps the round trips come from. It's always 1 for a reuse.
  fix_count: Size = 1,
  // Where the original read was made for a reuse, where the items came from for a batch, and
  // the calls to start with for an overlap, including any that have to move along with this one.
  related_sites: Set<Text>,
}

Saving is Shown {
  fn text(self) -> Text { describe_saving(self) }
}

pub data SiteSaving { site: Str, saving: Saving }

// Returns the savings in the order that the findings first add to them.
pub fn add_up_savings(calls: [Call], links: [List<Link>], findings: [Finding]) -> List<SiteSaving> {
  proved require batches_fit_one_saving(calls, findings)
  claim every site: Text { saved_at(result, site) == waste_at(calls, findings, site) }
  claim every entry in result { counts_its_fixes(calls, findings, entry.site, entry.saving) }
  claim every entry in result {
    names_only_sources(calls, links, findings, entry.site, entry.saving)
  }

  by_saving = split_into_shares(calls, findings)
  var savings = List<SiteSaving>()
  for key, shares in by_saving {
    invariant every site: Text {
      saved_at(savings, site) + shared_at(_rest.entry_list(), site)
        == shared_at(by_saving.entry_list(), site)
    }

    saving = Saving {
      fix: key.fix,
      access: key.access,
      shape: key.shape,
      round_trips: shares.sum(share => share.saved_indexes.size),
      fix_count: if key.fix is :reuse { 1 } else { shares.size },
      related_sites: find_related_sites(calls, links, findings, key.fix, shares),
    }

    savings.push(SiteSaving { site: key.site, saving })
  }

  savings
}

pub spec fn saved_at(savings: [SiteSaving], site: Text) -> Int {
  savings.sum(entry => if entry.site == site { entry.saving.round_trips } else { 0 })
}
