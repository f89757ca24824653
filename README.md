# roundtrips

A page that loads fifty rows and then makes one query for each works fine until the data grows. This Stet package takes a test's log of calls to a backend, finds per-item fetches, repeated reads and needless waiting, and checks the log against a call budget. It uses no ports, so it needs no grants.

Add it with `stet add PATH/TO/roundtrips local/roundtrips`.

```stet
import local/roundtrips { Budget, Call, OverBudget, analyze }

fn select(site: Str, table_name: Str, arguments: [Text], keys: [Text], start: Duration) -> Call {
  Call {
    site,
    shape: "SELECT * FROM {table_name}",
    access: :read,
    tables: [table_name],
    arguments,
    returned_keys: keys,
    start,
    finish: start + 5ms,
  }
}

fn main() -> u8 {
  report = analyze([
    select("feed:10", "posts", [], ["user:1", "user:2"], 0ms),
    select("feed:11", "banners", [], [], 5ms),
    select("feed:14", "users", ["user:1"], [], 10ms),
    select("feed:14", "users", ["user:2"], [], 15ms),
    select("feed:14", "users", ["user:1"], [], 20ms),
  ])

  // In a test, leave out the catch, and the test fails with the same details.
  report.check(Budget { max_calls: 3 }) catch OverBudget(e) {
    Console.print("{e}")
    return 1
  }

  0
}
```
```text
over budget: 5 calls, and the limit is 3
5 calls, 3 round trips to save
feed:14: 3 calls
  batch saves 1: `SELECT * FROM users` is called for each item from feed:10
  reuse saves 1: `SELECT * FROM users` repeats a read made at feed:14
feed:11: 1 call
  overlap saves 1: `SELECT * FROM banners` could start together with feed:10
```

[demo/main.stet](demo/main.stet) records a real run, including concurrent tasks, before and after the fixes. Run it with `stet run demo/main.stet`.

## Rows and batched writes
This job lists fifty posts, and then reads and updates each. It makes 101 calls where three would do. The package can see that because the calls name their `rows`, and the updates are marked `is_batchable`.

```stet
import local/roundtrips { Call, Row, analyze }

fn on_posts(site: Str, shape: Str, position: Int) -> Call {
  start = position * 5ms
  Call { site, shape, access: :read, tables: ["posts"], start, finish: start + 5ms }
}

fn main() {
  keys = List.filled_by(50, i => "post:{i + 1}")

  // The listing is a search, so it names no rows.
  var log: List<Call> = [Call { ..on_posts("job:3", "list posts", 0), returned_keys: keys }]
  for key in keys {
    row = Row { table: "posts", key }
    log.push(Call { ..on_posts("job:4", "get post", log.size), arguments: [key], rows: [row] })
    log.push(Call {
      ..on_posts("job:5", "update post", log.size),
      access: :write,
      is_batchable: true,
      arguments: [key],
      rows: [row],
    })
  }

  Console.print("{analyze(log)}")
}
```
```text
101 calls, 98 round trips to save
job:4: 50 calls
  batch saves 49: `get post` is called for each item from job:3
job:5: 50 calls
  batch saves 49: `update post` is called for each item from job:3 (writes)
```

A call that names no rows of a table that it lists may touch the whole table. Two calls touch *the same data* if they share a table, and either may touch all of it or both name the same row of it. So leaving rows out is always safe, but naming too few makes the advice wrong:
- **Name the row for a lookup by key,** even if the row is missing, since an insert of it would change the answer.
- **Never name rows for a search or a count.** Its answer depends on rows that it didn't return.
- **A write must name every row that it changes,** including by cascades and triggers. If you can't tell which those are, list their table and name none of its rows. The same goes for rows that it only checks, apart from a foreign key's parent.
- **Spell each row one way.** Tables and keys are compared exactly, so `"7"` and `"07"` are different rows, and so are a user's id and their e-mail address.
- **Only mark a write if it may succeed or fail together with others.** The mark means nothing on a read. Marked writes that name no rows touch the same data, so they aren't batched.

Record a foreign key as follows. An order's fifty items can then be one batch, and none is moved ahead of the order's insert or across its deletion.
- **A child's write doesn't list its parent's table or name its row,** unless it changes that row too, as a trigger may.
- **The parent's insert returns its key, and the child passes it.** That goes for a key that your program chose too, so don't use `without_echoes()` on that insert.
- **A write that deletes a parent or changes its key also lists its children's table, and names none of its rows.**

If a table refers to itself, a child's write lists it and names just its own row, and a write that deletes a parent or changes its key names no rows of it.

## Leaving out sites that aren't yours
A framework or a library may make calls that you can't fix. List their sites in `leave_out`, and they get no advice and use none of your budget.

```stet
import local/roundtrips { Budget, Call, analyze }

fn get(site: Str, table_name: Str, position: Int) -> Call {
  start = position * 5ms
  Call {
    site,
    shape: "get {table_name}",
    access: :read,
    tables: [table_name],
    start,
    finish: start + 5ms,
  }
}

fn main() {
  log = [
    get("session:1", "sessions", 0),
    get("session:1", "sessions", 1),
    get("page:1", "posts", 2),
    get("page:2", "banners", 3),
  ]

  report = analyze(log, leave_out: ["session:1", "audit:1"])
  report.check(Budget { max_calls: 2 })
  Console.print("{report}")
}
```
```text
2 calls, 1 round trip to save (2 calls left out)
page:2: 1 call
  overlap saves 1: `get banners` could start together with page:1
```

Sites are compared exactly. The list's order, its repeats and any site that made no call make no difference.
- **Keep recording those calls.** Their writes and results decide which of your calls can move, so dropping them from the log can make the advice wrong. They stay in `calls` and `links`, and a bad one still has the log refused.
- **They get no fix,** and no read is told to start together with one. If your read was started with one, their wait isn't waste, since it would be made anyway.
- **Your advice may still name them,** as a result to reuse or as where a batch's items came from.

## Recording calls
Wrap your backend's client, and make a `Call` for each call of one page, request or job. The advice is only as good as the log:
- **Name a key's kind,** as in `"user:7"`, and spell it the same way in arguments and results. With bare numbers, user 7 looks like post 7, and savings are missed. Keys and table names are compared exactly.
- **Return every value that a later call may pass,** such as foreign keys and cursors. If a call has to follow another for some other reason, such as a permission check, put a made-up key in the first one's `returned_keys` and the second one's `arguments`.
- **Use `call.without_echoes()` if rows repeat what was passed,** such as a tenant's id. Otherwise each call seems to need the one before. Don't use it for a call that picks among its arguments, such as a filter, or for a parent's insert, since later calls do need its answer.
- **List every table that a call touches,** including those behind views and triggers, unless it's a lock or a commit. Leave off a table that it only checks for a foreign key's parent. A call that lists none may touch any.
- **Record as a `:write` whatever mustn't be moved or skipped,** such as a commit, a sequence's next value or a poll. Leave it unmarked, and list no tables for a commit, so that nothing is moved across it.
- **Record a call that takes or releases a lock as an unmarked write that lists no tables,** and so names no rows. That includes a `SELECT … FOR UPDATE`, and the commit or rollback that releases it. A log can't show what a lock guards, so there are two limits. No saving is found across such a call, even for data that the lock doesn't guard. And a lock that lists tables protects only the data that it touches, so other calls may be moved or reused across it, which could lose an update.
- **To keep two writes in order, list a made-up table in both,** such as `"order:checkout"`, and name none of its rows. Otherwise a batch may reorder writes to different rows or tables, even unmarked ones. A write that lists no tables already keeps its place, so add none to it.
- **Log a streamed call before the calls that use its rows,** and not when it finishes. If two calls have the same start, the log's order says which came first.
- **Give a fake backend some delay.** Calls that take no time look as if they waited for each other.

## What it finds
| Fix | The calls | Round trips saved |
|-|-|-|
| `:reuse` | Reads that match an earlier one in shape, tables, rows, arguments and returned keys, with no write to their data between | One for each |
| `:batch` | Independent reads, or independent marked writes, from one site, with the same shape and tables, at the same depth, which is the length of the longest chain of needs behind a call. They may name different rows | All but one |
| `:overlap` | Other independent reads that were made one after another | One for each wait, though the backend gets as many calls. Calls that were started together share a wait, so they all have to be able to move |

A site has one line for each fix, shape and access.
- **A line may stand for several fixes,** which are made separately. If its round trips come from more than one batch or overlap, it ends with their number, as in `(3 separate batches)`, `(writes, 2 separate batches)` or `(2 separate overlaps)`. A program gets that number in a saving's `fix_count`, which is always 1 for a reuse.
- **A batch's line names the sites that first returned its items,** in order of first use, or says "one item at a time" if there are none. An argument that every call of a batch passes, such as a tenant's id, isn't one of its items. Each of a line's batches is judged by itself. A program gets the same sites in a saving's `related_sites`.
- **A shape is shown on one line,** and so is a site. Each run of spaces, tabs and line breaks (LF or CR) that holds a line break is shown as one space, or as nothing at either end. They're still compared exactly, so two lines may look alike, and a program gets them as they were given.

`analyze(log)` or `analyze(log, leave_out: sites)` returns a `Report`, which prints as above. It fails with `FinishedBeforeStart` if a call's times are backward, and with `UnlistedTable` if a call names a row of a table that it doesn't list.

| In a report | What it is |
|-|-|
| `calls` | The whole log in order of start time. The rest refer to calls by their positions here |
| `links` | For each call, the earlier results that supplied its arguments |
| `findings` | Each fix, with its `calls` and those that are `saved`. Its `access` is `:write` for a batch of writes |
| `left_out_sites` | The sites in `leave_out` that made a call |
| `call_count()`, `left_out_count()` | The number of calls that count toward a budget, and the number that are left out |
| `sites()` | The calls and savings of each site that isn't left out, with the most wasteful first. A saving has an `access` too |
| `waste()` | The round trips that all of the fixes would save |
| `check(budget)` | Fails with `OverBudget`, whose text names each breach and what to fix |

A `Budget` has `max_calls`, and may have `max_calls_per_site` and `max_waste`. Set a limit on calls that's close to what you expect, since that catches a per-item fetch even where the log is too vague to suggest a fix.

A million calls take one to four seconds, even if each names a row or a thousand sites are left out, and up to seven if each has its own site.

## What's proved
These promises hold for the values in every report and its `sites()`. To find a promise's claim, search [roundtrips.stet](roundtrips.stet) for its label. Each heading links to the terms that its claims use. Those build on [rules.stet](rules.stet), except that [rules/rows.stet](rules/rows.stet) says afresh what it means to touch a row.

**[The log is read as it was given](rules/log.stet)**
- *Refusals:* A log is refused exactly when a call finished before it started, or names a row of a table that it doesn't list. The failure gives the first such call's site, and its position in the log that you passed. A call with both faults is refused for its times.
- *Order:* The report has exactly the calls that it was given, in order of start time, and ties keep their order.
- *Links:* Each argument that an earlier call returned is linked to the first call that did, and there are no other links.

**[A reuse is safe](rules/reuse.stet)**
- *Same answer:* A read is only called redundant if it's identical to an earlier one, and no write that may have touched its rows ran between them or during either.
- *Original kept:* That earlier read is never called redundant itself, so it's still made.

**[A batch is safe](rules/batch.stet)**
- *One kind:* Its calls share a site, a shape and tables, and are all reads or all writes.
- *No write between:* No write came between two of them if it touched the data of both.

**[An overlap is safe](rules/overlap.stet)**
- *Ready:* A read is only told to start with another if all that it directly needs had finished when that one started.
- *Whole waits:* Calls that were started with no finish between them are moved all at once, apart from reused reads.

**[Every fix is safe](rules/every_fix.stet)**
- *Anchors:* The `anchor` of a batch or an overlap is its first call.
- *Independence:* No call in a batch or an overlap needs another in it, directly or by way of other calls.
- *Writes:* A read gets no fix if it ran at the same time as a write to its data. A write's only fix is a batch, and only if it's marked and no other call to its data ran at the same time.
- *Locks:* No fix reaches across an unmarked write that lists no tables. A fix's calls, and any read that they reuse, were all over before it began or all began after it was over.
- *All together:* All of the fixes can be made together, with each batch and each overlap as one step. Every call then still comes after all that it needs, and a reused result arrives in time. Every write is made exactly once, each row gets its writes in the same order, and every read sees the same writes as before.

**[The numbers add up](rules/numbers.stet)**
- *Exact savings:* A reuse saves each of its calls, and a batch all but its first. An overlap saves one fewer than its longest run of calls that were made one after another, and each call that it saves started after another in it had finished.
- *Counted once:* No call is in two findings, or is counted twice in one. `waste()` is the total of the findings' savings.
- *Sites:* `sites()` lists each site once if it made a call and isn't left out. Each has its own number of calls and its own total of waste, and the most wasteful come first.
- *Budget:* `check` passes exactly when the number of calls, the waste that was found and the number of calls at each site are within their limits. Calls that are left out aren't counted.

**[Only the listed sites are left out](rules/left_out.stet)**
- *Just those listed:* A call is left out exactly when its site is listed. `left_out_count()` is the number of those calls, and `call_count()` is the number of the rest.
- *No advice:* A call that's left out is never waste, and is in no batch or overlap.
- *No other effect:* If no call is left out, the report is the same as with no list. Two lists that leave out the same calls give the same report. These claims are in [proved.stet](proved.stet).

**[A saving doesn't mislead](rules/savings.stet)**
- *Fix count:* A saving's `fix_count` is 1 for a reuse, and otherwise the number of findings that its round trips come from.
- *Sources:* Each of a batch saving's `related_sites` supplied an item to one of that saving's batches.

A call *needs* an earlier one that returned one of its arguments, or that touched the same data if either is a write. *Earlier* goes by start time, and then by the log's order.

The log only shows calls as started together if no call finished between their starts. If an unrelated one did, an overlap may count a wait that your program would still have. To make the fixes, you may have to move other calls too. That includes writes to different rows, and calls that are left out, which you may not be able to move.

The proofs stop at the log, so they know nothing of a need, a write or a row that wasn't recorded. They don't show that the package never panics, or how long it takes.

## What's only tested
**That the waste is found.** A report with no findings would satisfy all of the above, and pass any `max_waste`. Random logs of up to 80 calls, with and without sites left out, are checked against a plain model, which says exactly which reuses, batches and overlaps there should be. Some batches and waits are known to be missed ([NOTES.md](NOTES.md)). The limits on calls don't depend on what's found.

These are checked on random logs too:
- With every fix made, a program that's run against a pretend backend sees the same data, row by row. If its calls were made in turn, it makes exactly `waste()` fewer round trips.
- With every fix made, each call stays on its side of every lock and unlock.
- With every fix made, a child's write still follows its parent's insert, and stays on its side of the parent's deletion or change of key. Children that are inserted in a row share a batch.
- A caller that starts a few calls at a time, and waits for them all, waits less by exactly what the overlaps save.
- Among the reads that are free to move and that no fix takes, none is left waiting for another that it could start with. The exceptions are a wait that it shares with a call that can't move there, and some waits amid a batch.
- If calls are made in turn, a library that's left out can add reads of its own table between them, and no site's savings change.
- How a site's waste is split by fix, shape and access, and the sites that each saving points to. These include every site that has to change.
- The order of the findings, of a call's links, of a site's savings, and of sites whose waste is equal.
- The sites that `OverBudget` names, and their counts.

The other details of a failure, such as which of several unlisted tables it gives, the report's text and `without_echoes` are tested by examples, and a script runs logs of 200,000 calls.
