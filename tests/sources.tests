// Where a batch's line says that its items came from.

import roundtrips { Call, Link, analyze }
import ./helpers/logs { at, during, get, in_turn, shaped }
import ./helpers/random_logs { on_random_reports }
import ./helpers/reports { analyze_like, examine }

fn session(returned: Str) -> Call { at("session:1", get("sessions", "", returned)) }

fn get_user(arguments: Str, returned: Str = "") -> Call {
  at("page:2", shaped("get user", get("users", arguments, returned)))
}

fn three_users() -> List<Call> { [1, 2, 3].map(id => get_user("tenant:1 user:{id}")) }

// The sites that the log's one batch line names, which have to be those that a program gets.
fn sources(log: [Call]) -> List<Text> {
  report = examine(in_turn(log))
  savings = report.sites().flat_map(site => site.savings).filter(saving => saving.fix is :batch)
  expect savings.size == 1

  names = savings[0].related_sites.keys()
  items = if names == [] { "one item at a time" } else { "each item from {names.join(", ")}" }
  expect "{report}".contains("` is called for {items}")
  names
}

test "an argument that every call passes isn't an item, though it's still linked" {
  report = analyze(in_turn([session("tenant:1")] + three_users()))
  expect "{report}" == """
    4 calls, 2 round trips to save
    page:2: 3 calls
      batch saves 2: `get user` is called for one item at a time
    """

  expect report.sites()[0].savings[0].related_sites.is_empty()
  expect report.links[1..].all(links => links == [Link { key: "tenant:1", supplier: 0 }])
}

test "a batch names the sites that supplied its items, in order of first use" {
  posts = at("page:1", get("posts", "tenant:1", "user:1 user:2 user:3"))
  expect sources([session("tenant:1"), posts] + three_users()) == ["page:1"]
  expect sources([session("tenant:1 user:3"), posts] + three_users()) == ["page:1", "session:1"]
}

test "an argument is shared wherever each call has it, and not because one call repeats it" {
  tenant = session("tenant:1 tenant:2")
  expect sources([tenant, get_user("tenant:1 a"), get_user("b tenant:1 tenant:1")]) == []

  flags = get("flags", "", "flag:1")
  expect sources([tenant, flags, get_user("flag:1 tenant:1 tenant:1"), get_user("flag:1 b")])
    == ["session:1"]
}

test "each of a line's batches has its own shared arguments" {
  first = [get_user("tenant:1 a", "tenant:2"), get_user("tenant:1 b")]
  second = [get_user("tenant:2 c"), get_user("tenant:2 d")]
  expect sources([session("tenant:1")] + first + second) == []

  // The first batch shares the key that's one of the second's items.
  later = [get_user("tenant:2 tenant:1"), get_user("tenant:2 d")]
  expect sources([session("tenant:1")] + first + later) == ["session:1"]
}

test "first use goes by the log, even if a line's batches interleave" {
  heads: List<Call> = [get("left", "", "a1"), get("right", "", "b1")]
  walks = [get_user("a1", "a2"), get_user("a2"), get_user("b1", "b2"), get_user("b2")]
  expect sources(heads + walks) == ["left", "page:2", "right"]
}

// This asks what a user would, and knows nothing of how items are told from other arguments.
test "a session's key that every call passes is never named as a source" (seed: u64) {
  on_random_reports(seed, original => {
    calls = original.calls.map(call => Call { ..call, arguments: call.arguments + ["tenant:1"] })
    report = analyze_like(original, [during(-2, -1, session("tenant:1"))] + calls)
    for saving in report.sites().flat_map(site => site.savings) {
      if saving.fix is :batch { expect not saving.related_sites.has("session:1") }
    }
  })
}
