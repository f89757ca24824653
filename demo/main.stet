// Loads a page of fifty posts from a pretend database, first the slow way and then with the fixes
// that the report suggests, and checks each against the same budget.

import roundtrips { Budget, Call, OverBudget, analyze }
import tasks

// Concurrent tasks add to one log, so it's shared through a port.
shared port Recorder = Recording { elapsed, add, calls }

type Recording { origin: MonotonicTime, log: List<Call> = [] }

fn Recording.elapsed(self, now: MonotonicTime) -> Duration { now - @origin }
fn Recording.add(edit self, take call: Call) { @log.push(call) }
fn Recording.calls(self) -> List<Call> { @log }

// Every query goes through here. A real program would wrap its database client in the same way.
fn select(site: Str, table_name: Str, keys: [Text]) -> List<Text> {
  start = Recorder.elapsed(Clock.monotonic())
  rows = query_database(table_name, keys)
  Recorder.add(Call {
    site,
    shape: "SELECT * FROM {table_name}" + if keys.is_empty() { "" } else { " WHERE id IN (?)" },
    access: :read,
    tables: [table_name],
    arguments: keys,
    returned_keys: rows,
    start,
    finish: Recorder.elapsed(Clock.monotonic()),
  })

  rows
}

// Each post's row is the id of its author, who is one of ten. Each user's row is a name.
fn query_database(table_name: Str, keys: [Text]) -> List<Text> {
  _ = tasks.sleep(2ms)
  match table_name {
    "posts" => List.filled_by(50, post => "user:{post % 10}")
    "users" => keys.map(key => "name of {key}")
    else => []
  }
}

fn slow_page() {
  authors = select("feed/posts", "posts", [])
  _ = select("feed/banner", "banners", [])
  for author in authors { _ = select("feed/author", "users", [author]) }
}

fn fixed_page() {
  (authors, _) =
    tasks.all(() => select("feed/posts", "posts", []), () => select("feed/banner", "banners", []))

  _ = select("feed/author", "users", Set.of(authors).keys())
}

fn print_verdict(title: Str, calls: [Call]) {
  Console.print("== {title}")
  report = analyze(calls)
  report.check(Budget { max_calls: 5, max_waste: 0 }) catch OverBudget(e) {
    Console.print("{e}")
    return
  }

  Console.print("within budget: {report}")
}

fn main() {
  with Recorder = Recording { origin: Clock.monotonic() } {
    slow_page()
    print_verdict("before", Recorder.calls())
  }

  with Recorder = Recording { origin: Clock.monotonic() } {
    fixed_page()
    print_verdict("after", Recorder.calls())
  }
}
