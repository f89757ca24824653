// How the text shows a shape or a site that has line breaks.

import roundtrips { Call, analyze }
import ./logs { get, in_turn }

fn fetch(shape: Str, key: Str) -> Call { Call { ..get("users", key), site: "page:2", shape } }

fn two_fetches(shape: Str) -> List<Call> { in_turn([fetch(shape, "a"), fetch(shape, "b")]) }

test "a query of several lines is shown on one, and a program gets it as it was given" {
  line_break = each("\n", "\r\n", "\r")
  query = "SELECT *\n  FROM users\nWHERE id = ?\n".replace("\n", line_break)
  report = analyze(two_fetches(query))
  expect "{report}" == """
    2 calls, 1 round trip to save
    page:2: 2 calls
      batch saves 1: `SELECT * FROM users WHERE id = ?` is called for one item at a time
    """

  expect report.calls[0].shape == query and report.sites()[0].savings[0].shape == query
}

test "spaces and tabs are kept unless they're next to a line break" {
  (shape, shown) = each(
    ("get  user", "get  user"),
    (" get\tuser ", " get\tuser "),
    (" get  a \t\n\n\t user\t", " get  a user\t"),
    (" \n get user\t\r\n ", "get user"),
    (" \n ", ""),
  )

  expect "{analyze(two_fetches(shape))}".contains("`{shown}`")
}

test "shapes that are shown alike are still different" {
  log = in_turn([fetch("get\nuser", "a"), fetch("get user", "a"), fetch("get\r\nuser", "b")])
  report = analyze(log)
  expect report.findings.map(finding => finding.fix) == [:overlap]
  expect report.sites()[0].savings.map(saving => saving.shape) == ["get user", "get\r\nuser"]
}
