// Splits what the findings save among a report's savings. An overlap may have a share in several,
// since its calls may have different sites and shapes.

import ./call { Access, Call }
import ./findings { Finding, Fix }
import ./rules { fixes_at, has_call_like, waste_among, waste_at }

// A report has one saving for each site, shape, fix and access.
pub data SavingKey { site: Str, shape: Str, fix: Fix, access: Access }

// All that one finding adds to one saving.
pub data Share {
  // Its position among the findings.
  finding: Size,
  // The indexes in the finding's `saved` of the calls that count toward this saving.
  saved_indexes: List<Size>,
}

// Returns each saving's shares, in the order of the findings.
pub fn split_into_shares(calls: [Call], findings: [Finding]) -> Map<SavingKey, List<Share>> {
  claim every site: Text {
    shared_at(result.entry_list(), site) == waste_at(calls, findings, site)
  }

  claim every key, shares in result {
    shares.size == fixes_at(calls, findings, key.site, key.shape, key.fix, key.access)
  }

  claim every key, shares in result { are_shares_of(calls, findings, key, shares) }

  var by_saving = Map<SavingKey, List<Share>>()
  for at, finding in findings {
    invariant every key: SavingKey {
      share_count(by_saving, key)
        == fixes_at(calls, findings[..at], key.site, key.shape, key.fix, key.access)
    }

    invariant every _, shares in by_saving {
      every share in shares { share.finding < at }
    }

    for index, position in finding.saved {
      invariant every site: Text {
        shared_at(by_saving.entry_list(), site)
          == waste_at(calls, findings[..at], site)
            + waste_among(calls, finding.saved[..index], site)
      }

      invariant every key, shares in by_saving { are_shares_of(calls, findings, key, shares) }
      invariant every _, shares in by_saving {
        every share in shares { share.finding <= at }
      }

      invariant every key: SavingKey {
        has_share_of(by_saving, key, at)
          == (key.fix == finding.fix
            and key.access == finding.access
            and has_call_like(calls, finding.saved[..index], key.site, key.shape))
      }

      invariant every key: SavingKey {
        share_count(by_saving, key)
          == fixes_at(calls, findings[..at], key.site, key.shape, key.fix, key.access)
            + if has_share_of(by_saving, key, at) { 1 } else { 0 }
      }

      call = calls[position]
      key = SavingKey {
        site: call.site,
        shape: call.shape,
        fix: finding.fix,
        access: finding.access,
      }

      edit shares = by_saving.get_or_insert(key, [])
      if shares.last()?.finding != at { shares.push(Share { finding: at, saved_indexes: [] }) }
      shares[shares.size - 1].saved_indexes.push(index)
    }
  }

  by_saving
}

// Whether each share is from a finding that saves a call of this kind.
pub spec fn are_shares_of(
  calls: [Call],
  findings: [Finding],
  key: SavingKey,
  shares: [Share],
) -> Bool {
  every share in shares {
    share.finding < findings.size
      and findings[share.finding].fix == key.fix
      and findings[share.finding].access == key.access
      and has_call_like(calls, findings[share.finding].saved, key.site, key.shape)
  }
}

pub spec fn round_trips_in(shares: [Share]) -> Int { shares.sum(share => share.saved_indexes.size) }

// The round trips in all of the shares at a site.
pub spec fn shared_at(entries: [MapEntry<SavingKey, List<Share>>], site: Text) -> Int {
  entries.sum(entry => if entry.key.site == site { round_trips_in(entry.value) } else { 0 })
}

spec fn share_count(by_saving: Map<SavingKey, List<Share>>, key: SavingKey) -> Int {
  if by_saving.get(key) is some(shares) { shares.size } else { 0 }
}

spec fn has_share_of(by_saving: Map<SavingKey, List<Share>>, key: SavingKey, finding: Int) -> Bool {
  by_saving.get(key) is some(shares) and shares.last() is some(last) and last.finding == finding
}
