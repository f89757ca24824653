// Links each call to the earlier results that supplied its arguments.

import ./call { Call }

// The supplier is the position of the first call that returned the key.
pub data Link { key: Text, supplier: Size }

// Returns each call's links, with one for each argument that an earlier call returned. The supplier
// needn't have finished, since a result's first rows can be used while the rest are arriving.
pub fn find_links(calls: [Call]) -> List<List<Link>> {
  var first_suppliers = Map<Str, Size>(), links = List<List<Link>>()
  for position, call in calls {
    links.push(call.arguments.filter_map(key => Link {
      key,
      supplier: try first_suppliers.get(key),
    }))

    for key in call.returned_keys { _ = first_suppliers.get_or_insert(key, position) }
  }

  links
}
