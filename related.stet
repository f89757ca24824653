// Picks the sites that a saving points to, which is where a programmer should look to make its fix.

import ./call { Call }
import ./findings { Finding, Fix }
import ./links { Link }
import ./rules { has_item_from, is_item }
import ./shares { Share }

// Returns the sites for a saving that's made up of these shares.
pub fn find_related_sites(
  calls: [Call],
  links: [List<Link>],
  findings: [Finding],
  fix: Fix,
  shares: [Share],
) -> Set<Text> {
  proved require every share in shares {
    share.finding < findings.size and findings[share.finding].fix == fix
  }

  claim fix is not :batch or every site in result {
    any supplier in 0..calls.size {
      calls[supplier].site == site and supplied_a_share(calls, links, findings, shares, supplier)
    }
  }

  related = match fix {
    :reuse => shares.map(share => findings[share.finding].anchor)
    :batch => find_suppliers(calls, links, findings, shares)
    :overlap => find_partners(findings, shares)
  }

  var sites = Set<Text>()
  for position in related { sites.add(calls[position].site) }
  sites
}

// Returns the calls that each saved call of some overlaps could start with: its overlap's first
// call, and those that shared its wait and so have to move along with it.
fn find_partners(findings: [Finding], shares: [Share]) -> List<Size> {
  var partners = List<Size>()
  for share in shares {
    overlap = findings[share.finding]
    for index in share.saved_indexes {
      // The calls up to the next saved one shared this one's wait.
      next_saved = overlap.saved.get(index + 1) else Int.max_value()
      from = overlap.calls.partition_point(at => at <= overlap.saved[index])
      to = overlap.calls.partition_point(at => at < next_saved)
      partners.push(overlap.anchor)
      partners.extend(overlap.calls[from..to])
    }
  }

  partners
}

// The call at this position is in a batch, and took an item from the supplier's result.
type ItemUse { position: Size, supplier: Size }

// Returns the calls that supplied the items of some batches, in the order that the log passes them.
fn find_suppliers(
  calls: [Call],
  links: [List<Link>],
  findings: [Finding],
  shares: [Share],
) -> List<Size> {
  proved require every share in shares {
    share.finding < findings.size and findings[share.finding].fix is :batch
  }

  claim every supplier in result { supplied_a_share(calls, links, findings, shares, supplier) }

  var item_uses = List<ItemUse>()
  for share in shares {
    batch = findings[share.finding]
    common = find_common_arguments(calls, batch.calls)
    for position in batch.calls {
      for link in links[position] {
        if not common.has(link.key) {
          item_uses.push(ItemUse { position, supplier: link.supplier })
        }
      }
    }
  }

  // The batches may interleave.
  item_uses.sort_by(item_use => item_use.position)
  item_uses.map(item_use => item_use.supplier)
}

// Returns the arguments that all of a batch's calls pass, such as a tenant's id. They aren't items.
// Each is kept with the last call to pass it, which is much faster than making a set for each call.
fn find_common_arguments(calls: [Call], batch: [Size]) -> Map<Str, Size> {
  claim every key: Text { result.has(key) or is_item(calls, batch, key) }

  var common = Map<Str, Size>()
  for key in calls[batch[0]].arguments { common[key] = batch[0] }
  for position in batch[1..] {
    invariant every key: Text { common.has(key) or is_item(calls, batch, key) }

    if common.is_empty() { break }

    arguments = calls[position].arguments
    for at, key in arguments {
      invariant every other in arguments[..at] {
        if common.get(other) is some(last) { last == position }
      }

      if edit common.get(key) is some(last) { last = position }
    }

    common.retain((_, last) => last == position)
  }

  common
}

// Whether this call supplied an item to one of the batches that these shares are from.
pub spec fn supplied_a_share(
  calls: [Call],
  links: [List<Link>],
  findings: [Finding],
  shares: [Share],
  supplier: Size,
) -> Bool {
  any share in shares {
    share.finding < findings.size and any position in findings[share.finding].calls {
      has_item_from(calls, links, findings[share.finding], position, supplier)
    }
  }
}
