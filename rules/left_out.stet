// The terms for "Only the listed sites are left out".

part of rules

pub spec fn are_left_out(calls: [Call], listed: [Text], sites: Set<Text>) -> Bool {
  every site: Text {
    sites.has(site) == (listed.has(site) and any call in calls { call.site == site })
  }
}

pub spec fn count_ours(calls: [Call], left_out: Set<Text>) -> Int {
  calls.count(call => not left_out.has(call.site))
}

pub spec fn fix_no_listed_site(calls: [Call], findings: [Finding], listed: [Text]) -> Bool {
  every finding in findings {
    every position in finding.calls {
      position < calls.size and not listed.has(calls[position].site)
    }
  }
}
