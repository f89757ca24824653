// Links each call to the earlier results that supplied its arguments.

import ./call { Call }
import ./rules { are_all_linked, are_links, is_first_to_return }

// The supplier is the position of the first call that returned the key.
pub data Link { key: Text, supplier: Size }

// Returns each call's links, with one for each argument that an earlier call returned. The supplier
// needn't have finished, since a result's first rows can be used while the rest are arriving.
pub fn find_links(calls: [Call]) -> List<List<Link>> {
  claim are_all_linked(calls, result)

  var first_suppliers = Map<Str, Size>(), links = List<List<Link>>()
  for position, call in calls {
    invariant links.size == position and every at in 0..position { are_links(calls, at, links[at]) }

    links.push(call.arguments.filter_map(key => Link {
      key,
      supplier: try first_suppliers.get(key),
    }))

    prove are_links(calls, position, links[position])
    for index, key in call.returned_keys {
      invariant every known, at in first_suppliers {
        at <= position and is_first_to_return(calls, at, known)
      }

      invariant every at in 0..position {
        every known in calls[at].returned_keys { first_suppliers.has(known) }
      }

      invariant every known in call.returned_keys[..index] { first_suppliers.has(known) }

      _ = first_suppliers.get_or_insert(key, position)
    }
  }

  links
}
