// The limits that a test sets on its calls.

import ./sites { Site }
import ./wording { on_one_line }

// A count may equal its limit. A limit that's none isn't checked. Calls that are left out count
// toward none of them.
pub data Budget {
  max_calls: Size,
  // This catches a per-item fetch even if the log is too vague to suggest a fix for it.
  max_calls_per_site: Size? = none,
  // The round trips that the fixes would save.
  max_waste: Size? = none,
}

pub type Measure = calls | calls_at(Text) | waste

pub data Breach { measure: Measure, count: Size, limit: Size }

// It has the report's text too, so that a test that fails with it shows what to fix.
pub data OverBudget { breaches: List<Breach>, report: Text }

pub fn Budget.breaches(self, call_count: Size, waste: Size, sites: [Site]) -> List<Breach> {
  claim result.is_empty() == @allows(call_count, waste, sites)

  var breaches = List<Breach>()
  if call_count > @max_calls {
    breaches.push(Breach { measure: :calls, count: call_count, limit: @max_calls })
  }

  if @max_waste is some(limit) and waste > limit {
    breaches.push(Breach { measure: :waste, count: waste, limit })
  }

  for site in sites {
    if @max_calls_per_site is some(limit) and site.call_count > limit {
      breaches.push(Breach { measure: :calls_at(site.name), count: site.call_count, limit })
    }
  }

  breaches
}

pub spec fn Budget.allows(self, call_count: Int, waste: Int, sites: [Site]) -> Bool {
  call_count <= @max_calls
    and (if @max_waste is some(limit) { waste <= limit })
    and (if @max_calls_per_site is some(limit) {
      every site in sites { site.call_count <= limit }
    })
}

Breach is Shown {
  fn text(self) -> Text {
    amount = match @measure {
      :calls => @count.with_noun("call", "calls")
      :calls_at(site) => "{@count.with_noun("call", "calls")} at {on_one_line(site)}"
      :waste => @count.with_noun("wasted round trip", "wasted round trips")
    }

    "over budget: {amount}, and the limit is {@limit}"
  }
}

OverBudget is Shown {
  fn text(self) -> Text { @breaches.map(breach => "{breach}\n").join("") + @report }
}
