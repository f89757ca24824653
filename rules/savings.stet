// The terms for "A saving doesn't mislead".

part of rules

// ## Fix count

pub spec fn counts_its_fixes(
  calls: [Call],
  findings: [Finding],
  site: Text,
  saving: Saving,
) -> Bool {
  saving.fix_count == match saving.fix {
    :reuse => 1
    :batch | :overlap => fixes_at(calls, findings, site, saving.shape, saving.fix, saving.access)
  }
}

// How many findings of one fix and access save a round trip at this site, on this shape of call.
pub spec fn fixes_at(
  calls: [Call],
  findings: [Finding],
  site: Text,
  shape: Text,
  fix: Fix,
  access: Access,
) -> Int {
  findings.count(finding => {
    finding.fix == fix
      and finding.access == access
      and has_call_like(calls, finding.saved, site, shape)
  })
}

// Whether any of these calls has this site and shape.
pub spec fn has_call_like(calls: [Call], positions: [Size], site: Text, shape: Text) -> Bool {
  any position in positions {
    position < calls.size and calls[position].site == site and calls[position].shape == shape
  }
}

// ## Sources

pub spec fn names_only_sources(
  calls: [Call],
  links: [List<Link>],
  findings: [Finding],
  site: Text,
  saving: Saving,
) -> Bool {
  saving.fix is not :batch or every source in saving.related_sites {
    supplied_an_item(calls, links, findings, site, saving.shape, saving.access, source)
  }
}

// Whether the source supplied an item to one of the batches of this site, shape and access.
pub spec fn supplied_an_item(
  calls: [Call],
  links: [List<Link>],
  findings: [Finding],
  site: Text,
  shape: Text,
  access: Access,
  source: Text,
) -> Bool {
  opaque

  any position in 0..calls.size {
    any supplier in 0..calls.size {
      calls[position].site == site
        and calls[position].shape == shape
        and calls[position].access == access
        and calls[supplier].site == source
        and any batch in findings { has_item_from(calls, links, batch, position, supplier) }
    }
  }
}

// Whether a call is in this batch, and has an item that's linked to the supplier.
pub spec fn has_item_from(
  calls: [Call],
  links: [List<Link>],
  batch: Finding,
  position: Size,
  supplier: Size,
) -> Bool {
  batch.fix is :batch
    and batch.calls.has(position)
    and position < links.size
    and any link in links[position] {
      link.supplier == supplier and is_item(calls, batch.calls, link.key)
    }
}

// An argument that every call of a batch passes isn't one of its items.
pub spec fn is_item(calls: [Call], batch: [Size], key: Text) -> Bool {
  any position in batch {
    position < calls.size and not calls[position].arguments.has(key)
  }
}

// Whether each batch's calls all belong to the saving that its round trips are counted in.
pub spec fn batches_fit_one_saving(calls: [Call], findings: [Finding]) -> Bool {
  every finding in findings {
    if finding.fix is :batch {
      every position in finding.calls {
        position < calls.size
          and calls[position].access == finding.access
          and every saved in finding.saved { are_one_kind(calls, saved, position) }
      }
    }
  }
}
