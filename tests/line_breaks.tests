// How the text shows a shape or a site that has line breaks.

import roundtrips { Budget, Call, OverBudget, analyze }
import ./helpers/logs { at, get, in_turn, shaped }
import ./helpers/reports { examine }

fn fetch(shape: Str, key: Str) -> Call { at("page:2", shaped(shape, get("users", key))) }

fn two_fetches(shape: Str) -> List<Call> { in_turn([fetch(shape, "a"), fetch(shape, "b")]) }

test "a query of several lines is shown on one, and a program gets it as it was given" {
  line_break = each("\n", "\r\n", "\r")
  query = "SELECT *\n  FROM users\nWHERE id = ?\n".replace("\n", line_break)
  report = analyze(two_fetches(query))
  expect "{report}" == """
    2 calls, 1 round trip to save
    page:2: 2 calls
      batch saves 1: `SELECT * FROM users WHERE id = ?` is called for one item at a time
    """

  expect report.calls[0].shape == query and report.sites()[0].savings[0].shape == query
}

test "spaces and tabs are kept unless they're next to a line break" {
  (shape, shown) = each(
    ("get  user", "get  user"),
    (" get\tuser ", " get\tuser "),
    (" get  a \t\n\n\t user\t", " get  a user\t"),
    (" \n get user\t\r\n ", "get user"),
    (" \n ", ""),
  )

  expect "{analyze(two_fetches(shape))}".contains("`{shown}`")
}

test "shapes that are shown alike are still different" {
  log = in_turn([fetch("get\nuser", "a"), fetch("get user", "a"), fetch("get\r\nuser", "b")])
  report = analyze(log)
  expect report.findings.map(finding => finding.fix) == [:overlap]
  expect report.sites()[0].savings.map(saving => saving.shape) == ["get user", "get\r\nuser"]
}

// A form feed and a no-break space are neither blanks nor line breaks here.
table Piece   | text: Str {
  space       | " "
  tab         | "\t"
  line_feed   | "\n"
  line_return | "\r"
  word        | "é"
  form_feed   | "\u{c}"
  hard_space  | "\u{a0}"
}

fn spell(pieces: [Piece]) -> Text { pieces.map(piece => piece.text).join("") }

// Splits the pieces into runs, and goes through those one at a time.
fn as_shown(pieces: [Piece]) -> Text {
  runs = pieces.chunks_by(piece => piece is :space | :tab | :line_feed | :line_return).list()
  var shown = ""
  for index, run in runs {
    if not run.any(piece => piece is :line_feed | :line_return) {
      shown.add(spell(run))
    } else if 0 < index < runs.size - 1 {
      shown.add(" ")
    }
  }

  shown
}

// What a test prints for a log that has each kind of line, with this name in each place for one.
fn text_of_failure(name: Str) -> Text {
  list = at(name, get("posts", "", "a b"))
  fetches = ["a", "b", "a"].map(key => at(name, fetch(name, key)))
  log = in_turn([list, shaped(name, get("ads"))] + fetches)
  report = examine(log)
  report.check(Budget { max_calls: 5, max_calls_per_site: 3 }) catch OverBudget(e) { return "{e}" }
  panic("one site makes four calls")
}

test "no shape or site adds a line to the text, wherever it's shown" (pieces: List<Piece>) {
  shown = as_shown(pieces)
  expect text_of_failure(spell(pieces)) == """
    over budget: 4 calls at {shown}, and the limit is 3
    5 calls, 3 round trips to save
    {shown}: 4 calls
      batch saves 1: `{shown}` is called for each item from {shown}
      reuse saves 1: `{shown}` repeats a read made at {shown}
    ads: 1 call
      overlap saves 1: `{shown}` could start together with {shown}
    """
}
