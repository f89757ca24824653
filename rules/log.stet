// The terms for "The log is read as it was given".

part of rules

// ## Refusals

pub spec fn is_well_formed(call: Call) -> Bool {
  call.start <= call.finish and every row in call.rows { call.tables.has(row.table) }
}

pub spec fn is_first_bad_call(log: [Call], position: Size, site: Text) -> Bool {
  position < log.size
    and log[position].site == site
    and every earlier in log[..position] { is_well_formed(earlier) }
}

// Whether a call's times are right, but it names a row of this table and doesn't list it.
pub spec fn only_lacks_table(call: Call, name: Text) -> Bool {
  call.start <= call.finish
    and not call.tables.has(name)
    and any row in call.rows { row.table == name }
}

// ## Order

pub spec fn is_in_start_order(calls: [Call]) -> Bool {
  every i in 0..calls.size {
    every j in 0..i { calls[j].start <= calls[i].start }
  }
}

// Whether the calls that started at the same time are in the order that the log had them.
pub spec fn keeps_tied_calls(calls: [Call], log: [Call]) -> Bool {
  keeps_ties(calls, log, (a, b) => a.start < b.start)
}

// ## Links

pub spec fn are_all_linked(calls: [Call], links: [List<Link>]) -> Bool {
  links.size == calls.size
    and every position in 0..calls.size { are_links(calls, position, links[position]) }
}

pub spec fn are_links(calls: [Call], position: Int, links: [Link]) -> Bool {
  0 <= position < calls.size
    and (every link in links {
      calls[position].arguments.has(link.key)
        and link.supplier < position
        and is_first_to_return(calls, link.supplier, link.key)
    })
    and every key in calls[position].arguments {
      every earlier in 0..position {
        if calls[earlier].returned_keys.has(key) {
          any link in links { link.key == key }
        }
      }
    }
}

pub spec fn is_first_to_return(calls: [Call], position: Size, key: Str) -> Bool {
  position < calls.size
    and calls[position].returned_keys.has(key)
    and every earlier in 0..position { not calls[earlier].returned_keys.has(key) }
}
