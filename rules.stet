// The terms that the package's claims are written in. They're never compiled, and they call none of
// the code that they judge. Each group of promises in README.md has a part in rules/, and this file
// has the terms that the groups are built on.

part rules/log
part rules/left_out
part rules/reuse
part rules/batch
part rules/overlap
part rules/every_fix
part rules/rows
part rules/numbers
part rules/savings

import ./budget { Budget }
import ./call { Access, Call, Row }
import ./findings { Finding, Fix }
import ./links { Link }
import ./savings { Saving }
import ./sites { Site }

// ## Time

// Whether one call was over before another began.
pub spec fn is_before(calls: [Call], a: Int, b: Int) -> Bool {
  0 <= a < b < calls.size and calls[a].finish <= calls[b].start
}

// ## The same data

pub spec fn share_data(a: Call, b: Call) -> Bool {
  a.tables.size == 0 or b.tables.size == 0 or any name in a.tables {
    b.tables.has(name)
      and (may_touch_all_of(a, name)
        or may_touch_all_of(b, name)
        or any row in a.rows { row.table == name and b.rows.has(row) })
  }
}

// Whether a call may touch the whole of a table that it lists.
pub spec fn may_touch_all_of(call: Call, name: Text) -> Bool {
  every row in call.rows { row.table != name }
}

pub spec fn writes_data_of(write: Call, other: Call) -> Bool {
  write.access is :write and share_data(write, other)
}

// Whether every write to b's data was over before both calls began, or began after both were over.
pub spec fn saw_same_data(calls: [Call], a: Int, b: Int) -> Bool {
  0 <= b < calls.size and every write in 0..calls.size {
    if writes_data_of(calls[write], calls[b]) {
      (is_before(calls, write, a) and is_before(calls, write, b))
        or (is_before(calls, a, write) and is_before(calls, b, write))
    }
  }
}

// ## Needs

// A call may have taken an argument from an earlier result, and it can't be reordered with an
// earlier call to the same data if either one writes.
pub spec fn needs_directly(later: Call, earlier: Call) -> Bool {
  (any key in later.arguments { earlier.returned_keys.has(key) })
    or writes_data_of(earlier, later)
    or writes_data_of(later, earlier)
}

// Whether one call needs another, directly or by way of any number of other calls.
pub spec fn depends_on(calls: [Call], later: Int, earlier: Int) -> Bool {
  decreases max(later, 0)

  0 <= earlier < later < calls.size and any via in earlier..later {
    needs_directly(calls[later], calls[via]) and (via == earlier or depends_on(calls, via, earlier))
  }
}
