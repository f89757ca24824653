import roundtrips { Call, analyze }
import ./logs { groups, in_turn, marked, naming, put }

// These record the writes to orders and their items as README.md says.

fn insert_order(id: Int) -> Call {
  Call { ..naming("orders/{id}", put("orders", "", "order:{id}")), site: "order:1" }
}

fn add_item(id: Int, order: Int) -> Call {
  insert = marked(naming("items/{id} orders/{order}", put("items", "order:{order}")))
  Call { ..insert, site: "order:2", shape: "add item", tables: ["items", "orders"] }
}

fn delete_order(id: Int) -> Call {
  Call { ..naming("orders/{id}", put("orders")), site: "order:3", shape: "delete order" }
}

fn fifty_items() -> List<Call> { List.filled_by(50, id => add_item(id, order: 1)) }

test "an order's items are batched" {
  expect "{analyze(in_turn([insert_order(1)] + fifty_items()))}" == """
    51 calls, 49 round trips to save
    order:2: 50 calls
      batch saves 49: `add item` is called for one item at a time (writes)
    """
}

test "items aren't batched across their order's deletion" {
  items = fifty_items()
  log = in_turn([insert_order(1)] + items[..20] + [delete_order(1)] + items[20..])
  expect groups(:batch, log).map(calls => calls.size) == [20, 30] and analyze(log).waste() == 48
}
