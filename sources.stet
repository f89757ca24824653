// Finds where each batch's items came from. An argument that all of a batch's calls pass, such as a
// tenant's id, isn't one of its items.

import ./call { Call }
import ./findings { Finding }
import ./links { Link }
import ./rules { has_item_from, is_item }

// The call at this position is in a batch, and took an item from the supplier's result.
pub data Source { position: Size, supplier: Size }

// Returns each batch's first use of each site that supplied it an item, in the log's order.
pub fn find_sources(calls: [Call], links: [List<Link>], findings: [Finding]) -> List<Source> {
  claim every source in result {
    any batch in findings {
      has_item_from(calls, links, batch, source.position, source.supplier)
    }
  }

  var sources = List<Source>()
  for finding in findings {
    if finding.fix is not :batch { continue }

    runs = count_runs(calls, finding.calls)
    var sites = Set<Str>()
    for position in finding.calls {
      for link in links[position] {
        is_shared = runs.get(link.key) == finding.calls.size
        if not is_shared and sites.add(calls[link.supplier].site) {
          sources.push(Source { position, supplier: link.supplier })
        }
      }
    }
  }

  sources.sorted_by(source => source.position)
}

// For each argument of a batch's first call, counts the calls that pass it before one doesn't.
fn count_runs(calls: [Call], batch: [Size]) -> Map<Str, Size> {
  claim every key: Text { result.get(key) == batch.size or is_item(calls, batch, key) }

  var runs = Map<Str, Size>()
  for key in calls[batch[0]].arguments { runs[key] = 1 }
  for index in 1..batch.size {
    invariant every key: Text { runs.get(key) == index or is_item(calls, batch, key) }

    arguments = calls[batch[index]].arguments
    for at, key in arguments {
      invariant every other: Text {
        is_item(calls, batch, other)
          or runs.get(other) == index + 1
          or (runs.get(other) == index and not arguments[..at].has(other))
      }

      if edit runs.get(key) is some(run) and run == index { run += 1 }
    }
  }

  runs
}
