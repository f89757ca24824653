// Adds up the findings by call site, which is where a programmer would make each fix.

import ./call { Call }
import ./findings { Finding, Fix }
import ./links { Link }

pub data Site { name: Text, call_count: Size, savings: List<Saving> }

// What one kind of fix would save on one shape of call at a site.
pub data Saving {
  fix: Fix,
  shape: Text,
  round_trips: Size,
  // Where the original read was made for a reuse, where the arguments came from for a batch, and
  // the call to start with for an overlap.
  related_sites: Set<Text>,
}

pub fn Site.waste(self) -> Size { @savings.sum(saving => saving.round_trips) }

// Returns every site that made a call, with the most wasteful first.
pub fn tally_sites(calls: [Call], links: [List<Link>], findings: [Finding]) -> List<Site> {
  var savings = Map<(Text, Text, Fix), Saving>()
  for finding in findings {
    fix = finding.fix
    related = related_sites(calls, links, finding)
    for index, position in finding.saved {
      call = calls[position]
      edit saving = savings.get_or_insert_by((call.site, call.shape, fix), () => Saving {
        fix,
        shape: call.shape,
        round_trips: 0,
        related_sites: Set(),
      })

      saving.round_trips += 1

      // A batch has one site and one shape, so its related sites are only added once.
      if index == 0 or fix is not :batch { saving.related_sites.add_all(related) }
    }
  }

  var sites = Map<Text, Site>()
  for call in calls {
    edit site =
      sites.get_or_insert_by(call.site, () => Site { name: call.site, call_count: 0, savings: [] })
    site.call_count += 1
  }

  for (name, _, _), saving in savings {
    edit site = sites.get(name) else panic("each saved call is in the log")
    site.savings.push(saving)
  }

  var ranked = sites.values()
  for edit site in ranked { site.savings.sort_by(saving => -saving.round_trips) }
  ranked.sort_by(site => -site.waste())
  ranked
}

fn related_sites(calls: [Call], links: [List<Link>], finding: Finding) -> Set<Text> {
  match finding.fix {
    :reuse | :overlap => Set.of([calls[finding.anchor].site])
    :batch => {
      Set.of(finding.calls.flat_map(at => links[at].map(link => calls[link.supplier].site)))
    }
  }
}

Site is Shown {
  fn text(self) -> Text {
    var text = "{@name}: {@call_count.with_noun("call", "calls")}"
    for saving in @savings { text.add("\n  {saving}") }
    text
  }
}

Saving is Shown {
  fn text(self) -> Text {
    related = @related_sites.keys().join(", ")
    reason = match @fix {
      :reuse => "repeats a read made at {related}"
      :batch if @related_sites.is_empty() => "is called for one item at a time"
      :batch => "is called for each item from {related}"
      :overlap => "could start together with {related}"
    }

    "{@fix.name} saves {@round_trips}: `{@shape}` {reason}"
  }
}
