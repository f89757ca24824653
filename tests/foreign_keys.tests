// Writes to a parent and its children, recorded as README.md says.

import random
import roundtrips { Call, analyze }
import ./helpers/backend { steps_once_fixed }
import ./helpers/logs { at, get, in_turn, marked, naming, put, shaped }
import ./helpers/reports { groups, last_line }

fn insert_order(id: Int) -> Call {
  at("order:1", naming("orders/{id}", put("orders", "", "order:{id}")))
}

fn add_item(id: Int, order: Int) -> Call {
  insert = marked(naming("items/{id}", put("items", "order:{order}")))
  at("order:2", shaped("add item", insert))
}

fn delete_order(id: Int) -> Call {
  delete = naming("orders/{id}", put("orders"))
  Call { ..delete, site: "order:3", shape: "delete order", tables: ["orders", "items"] }
}

fn renumber_order(id: Int, new_id: Int) -> Call {
  update = naming("orders/{id} orders/{new_id}", put("orders", "", "order:{new_id}"))
  Call { ..update, site: "order:4", shape: "renumber order", tables: ["orders", "items"] }
}

fn fifty_items() -> List<Call> { List.filled_by(50, id => add_item(id, order: 1)) }

test "an order's items are batched" {
  expect "{analyze(in_turn([insert_order(1)] + fifty_items()))}" == """
    51 calls, 49 round trips to save
    order:2: 50 calls
      batch saves 49: `add item` is called for one item at a time (writes)
    """
}

test "items aren't batched across their order's deletion" {
  items = fifty_items()
  log = in_turn([insert_order(1)] + items[..20] + [delete_order(1)] + items[20..])
  expect groups(:batch, log).map(calls => calls.size) == [20, 30] and analyze(log).waste() == 48
  expect "{analyze(log)}".lines()[2]
    == "  batch saves 48: `add item` is called for one item at a time (writes, 2 separate batches)"
}

test "orders that each get their items in turn make one batch of orders and one of items" {
  log = [1, 2, 3].flat_map(order => {
    insert = at("shop:1", shaped("add order", marked(insert_order(order))))
    [insert] + [2 * order, 2 * order + 1].map(id => at("shop:2", add_item(id, order)))
  })

  expect "{analyze(in_turn(log))}" == """
    9 calls, 7 round trips to save
    shop:2: 6 calls
      batch saves 5: `add item` is called for each item from shop:1 (writes)
    shop:1: 3 calls
      batch saves 2: `add order` is called for one item at a time (writes)
    """
}

test "in a table that refers to itself, children are batched, but not across a deletion" {
  parent = at("c:1", naming("comments/1", put("comments", "", "comment:1")))
  reply = at("c:2", shaped("add comment", marked(put("comments", "comment:1"))))
  replies = [2, 3, 4, 5].map(id => naming("comments/{id}", reply))
  line = "`add comment` is called for one item at a time"
  expect last_line([parent] + replies) == "  batch saves 3: {line} (writes)"
  expect last_line([parent] + replies[..2] + [put("comments")] + replies[2..])
    == "  batch saves 2: {line} (writes, 2 separate batches)"
}

// The first item is for an order from before the log. README.md warns against the second log.
test "an insert that's given its key has to return it too, or its items could go first" {
  insert = Call { ..insert_order(2), arguments: ["order:2"] }
  (first, second) = (add_item(1, order: 1), add_item(2, order: 2))
  expect groups(:batch, in_turn([first, insert, second])) == []
  expect groups(:batch, in_turn([first, insert.without_echoes(), second])) == [[0, 2]]
}

// What a shop does to one of its orders.
type Action = insert | add_item | look_up | delete | renumber(Int)

fn random_job(edit rng: random.Rng) -> List<(Int, Action)> {
  List.filled_by(rng.below(40), _ => {
    action: Action = match rng.below(12) {
      0 | 1 => :insert
      2 | 3 => :look_up
      4 => :delete
      5 => :renumber(rng.below(4))
      else => :add_item
    }

    (rng.below(4), action)
  })
}

// Every call is marked, so that all that can be batched is.
fn log_of(job: [(Int, Action)]) -> List<Call> {
  in_turn(List.filled_by(job.size, at => {
    (order, action) = job[at]
    marked(match action {
      :insert => insert_order(order)
      :add_item => add_item(at, order)
      :look_up => naming("orders/{order}", get("orders", "order:{order}"))
      :delete => delete_order(order)
      :renumber(new_id) => renumber_order(order, new_id)
    })
  }))
}

test "with every fix made, an item follows its order's insert, and keeps its side of a deletion" (
  seed: u64,
) {
  var rng = random.new(seed)
  job = random_job(edit rng)
  steps = steps_once_fixed(analyze(log_of(job)), edit rng)
  for item, (parent, child_action) in job {
    if child_action is not :add_item { continue }

    for at, (order, action) in job {
      must_keep_order = match action {
        :insert => order == parent and at < item
        :delete => order == parent
        :renumber(new_id) => parent == order or parent == new_id
        :add_item | :look_up => false
      }

      if must_keep_order {
        expect (steps[at] - steps[item]).sign() == (at - item).sign()
      }
    }
  }
}

test "items that are added to one order in a row share a batch" (seed: u64) {
  var rng = random.new(seed)
  job = random_job(edit rng)
  batches = groups(:batch, log_of(job))
  for at in 1..job.size {
    if job[at].1 is :add_item and job[at - 1] == job[at] {
      expect batches.any(calls => calls.has(at - 1) and calls.has(at))
    }
  }
}
