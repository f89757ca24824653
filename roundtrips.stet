// Examines a log of calls to a backend for per-item fetches, repeated reads and needless waiting.

pub module

import ./call
import ./links

pub type Call = call.Call
pub type Access = call.Access
pub type FinishedBeforeStart = call.FinishedBeforeStart
pub type Link = links.Link

// What was found in a log. It refers to each call by its position in `calls`.
pub type Report {
  // The log, in the order that the calls started.
  pub readonly calls: List<Call>,
  // For each call, the earlier results that supplied its arguments.
  pub readonly links: List<List<Link>>,
}

// Examines the calls that one page, request or job made. They may be in any order, but those that
// started at the same time are taken to have been made in the order given.
pub fn analyze(log: [Call]) -> Report fails FinishedBeforeStart {
  calls = call.in_start_order(log)
  Report { links: links.find_links(calls), calls }
}
