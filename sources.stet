// Finds where each batch's items came from. An argument that all of a batch's calls pass, such as a
// tenant's id, isn't one of its items.

import ./call { Call }
import ./findings { Finding }
import ./links { Link }

// The call at this position is in a batch, and took an item from the supplier's result.
pub data Source { position: Size, supplier: Size }

// Returns each batch's first use of each site that supplied it an item, in the log's order.
pub fn find_sources(calls: [Call], links: [List<Link>], findings: [Finding]) -> List<Source> {
  var sources = List<Source>()
  for finding in findings {
    if finding.fix is not :batch { continue }

    runs = count_runs(calls, finding.calls)
    var sites = Set<Str>()
    for position in finding.calls {
      for link in links[position] {
        is_item = runs.get(link.key) != finding.calls.size
        if is_item and sites.add(calls[link.supplier].site) {
          sources.push(Source { position, supplier: link.supplier })
        }
      }
    }
  }

  sources.sorted_by(source => source.position)
}

// For each argument of a batch's first call, counts the calls that pass it before one doesn't.
fn count_runs(calls: [Call], batch: [Size]) -> Map<Str, Size> {
  var runs = Map<Str, Size>()
  for key in calls[batch[0]].arguments { runs[key] = 1 }
  for index in 1..batch.size {
    for key in calls[batch[index]].arguments {
      if edit runs.get(key) is some(run) and run == index { run += 1 }
    }
  }

  runs
}
