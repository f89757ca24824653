# roundtrips

A page that loads fifty rows and then makes one query for each works fine until the data grows. This Stet package takes a test's log of calls to a backend, finds per-item fetches, repeated reads and needless waiting, and checks the log against a call budget. It uses no ports, so it needs no grants.

## Checking a log
Add the package to your project with `stet add PATH/TO/roundtrips local/roundtrips`. Then save this program as example.stet, and run `stet run example.stet`. It prints the text below, and exits with 1.

```stet
import local/roundtrips { Budget, Call, OverBudget, analyze }

fn select(site: Str, table_name: Str, arguments: [Text], keys: [Text], start: Duration) -> Call {
  Call {
    site,
    shape: "SELECT * FROM {table_name}",
    access: :read,
    tables: [table_name],
    arguments,
    returned_keys: keys,
    start,
    finish: start + 5ms,
  }
}

fn main() -> u8 {
  report = analyze([
    select("feed:10", "posts", [], ["user:1", "user:2"], 0ms),
    select("feed:11", "banners", [], [], 5ms),
    select("feed:14", "users", ["user:1"], [], 10ms),
    select("feed:14", "users", ["user:2"], [], 15ms),
    select("feed:14", "users", ["user:1"], [], 20ms),
  ])

  // In a test, leave out the catch, and the test fails with the same details.
  report.check(Budget { max_calls: 3 }) catch OverBudget(e) {
    Console.print("{e}")
    return 1
  }

  0
}
```
```text
over budget: 5 calls, and the limit is 3
5 calls, 3 round trips to save
feed:14: 3 calls
  batch saves 1: `SELECT * FROM users` is called for each item from feed:10
  reuse saves 1: `SELECT * FROM users` repeats a read made at feed:14
feed:11: 1 call
  overlap saves 1: `SELECT * FROM banners` could start together with feed:10
```

`check` fails with `OverBudget`. A `Budget` has `max_calls`, and may have `max_calls_per_site` and `max_waste`. Keep the limits on calls close to what you expect, since they catch a per-item fetch even when no fix is found.

To record a real run with concurrent tasks, start from [demo/main.stet](demo/main.stet), which `stet run demo/main.stet` runs.

## What it finds
| Fix | The calls | Round trips saved |
|-|-|-|
| `:reuse` | Reads that match an earlier one in shape, tables, rows, arguments and returned keys, with no write to their data between | One for each |
| `:batch` | Independent reads, or independent marked writes, with one site, shape, list of tables and depth. They may name different rows | All but one |
| `:overlap` | Other independent reads that were made one after another | One for each wait, though the backend gets as many calls |

Two calls touch *the same data* if they share a table, and either may touch all of it or both name the same row of it. A call *needs* every earlier one that returned one of its arguments, or that touched the same data if either is a write. Its *depth* is the length of its longest chain of needs. *Earlier* goes by start time, and then by the log's order.

A site has one line for each fix, shape and access, which a program gets as a `Saving`.
- A line for writes ends with `(writes)`. One that stands for several batches or overlaps gives their number, as in `(3 separate overlaps)` or `(writes, 2 separate batches)`. That's its `fix_count`.
- A batch's line names the sites that first returned its items, in order of first use, or says "one item at a time" if there are none. Those are its `related_sites`. An argument that every call of a batch passes, such as a tenant's id, isn't one of that batch's items.
- In a shape or a site, each run of spaces, tabs and line breaks (LF or CR) that holds a line break is shown as one space, or as nothing at either end. They're still compared exactly, and a program gets them as they were given.

A `Report` also has these:

| Name | What it is |
|-|-|
| `calls` | The whole log in order of start time. The rest refer to calls by their positions here |
| `links` | For each call, the earlier results that supplied its arguments |
| `findings` | Each fix, with its `access`, its `calls` and those that are `saved` |
| `sites()` | The calls and savings of each site, with the most wasteful first |
| `waste()` | The round trips that all of the fixes would save |
| `call_count()`, `left_out_count()` | How many calls count toward a budget, and how many are left out |
| `left_out_sites` | The sites in `leave_out` that made a call |

## Recording calls
Wrap your backend's client, and make a [`Call`](call.stet) for each call of one page, request or job. The advice is only as good as the log. `analyze` fails with `FinishedBeforeStart` if a call's times are backward, and with `UnlistedTable` if a call names a row of a table that it doesn't list.

### The basics
- **List every table that a call touches,** including those behind views and triggers. A call that lists none may touch any. Locks, commits and foreign keys have their own rules below.
- **Name a key's kind,** as in `"user:7"`, and spell it the same way in arguments and results. Keys and tables are compared exactly. With bare numbers, user 7 looks like post 7, and savings are missed.
- **Return every value that a later call may pass,** such as foreign keys and cursors.
- **Record as an unmarked `:write` whatever mustn't be moved or skipped,** such as a commit, a sequence's next value or a poll.
- **Give a fake backend some delay.** Calls that take no time look as if they waited for each other.
- **Log a streamed call before the calls that use its rows,** and not when it finishes. If they have the same start, the need is otherwise missed.
- **Use `call.without_echoes()` if rows repeat what was passed,** such as a tenant's id, or each call will seem to need the one before. Don't use it on a call that picks among its arguments, such as a filter, since later calls do need its answer.

### Rows and marked writes
A call that names no rows of a table that it lists may touch the whole table. That's always safe, but it hides savings. Say that a job lists fifty posts, and then reads and updates each. If each read and update names its row, as in `rows: [Row { table: "posts", key: "post:7" }]`, and the updates are *marked* with `is_batchable: true`, batches save 98 of its 101 round trips. Naming too few rows makes the advice wrong.
- **Name the row for a lookup by key,** even if it's missing, since an insert of it would change the answer.
- **Never name rows for a search or a count.** Its answer depends on rows that it didn't return.
- **Name every row that a write changes or checks,** including by cascades and triggers, apart from a foreign key's parent. If you can't tell which those are, list their table and name none of its rows.
- **Spell each row one way.** `"7"` and `"07"` are different rows, and so are a user's id and their e-mail address.
- **Only mark a write if it may succeed or fail together with others.** The mark means nothing on a read. Marked writes that name no rows touch the same data, so they aren't batched.

### Locks, commits and order
- **Record a commit, and a call that takes or releases a lock, as an unmarked write that lists no tables,** so that nothing is moved across it. That includes a `SELECT … FOR UPDATE`, and a rollback that releases it.
- **To keep two writes in order, list a made-up table in both,** such as `"order:checkout"`, and name none of its rows. Otherwise a batch may reorder writes to different rows or tables, even unmarked ones. A write that lists no tables already keeps its place, so add none to it.
- **If a call has to follow another for some other reason,** such as a permission check, have the first return a made-up key and the second pass it.

### Foreign keys
With these rules, an order's fifty items can be one batch, and none is moved ahead of the order's insert or across its deletion.
- **A child's write doesn't list its parent's table or name its row,** unless it changes that row too, as a trigger may.
- **The parent's insert returns its key, and the child passes it.** That goes for a key that your program chose too, so don't use `without_echoes()` on that insert.
- **A write that deletes a parent or changes its key also lists its children's table,** and names none of its rows.
- **If a table refers to itself,** a child's write lists it and names just its own row. A write that deletes a parent or changes its key names no rows of it.

## Leaving out sites that aren't yours
A framework may make calls that you can't fix. List their sites, spelled exactly, as in `analyze(log, leave_out: ["session:1"])`. Those calls get no fix and use none of your budget, and no read is told to start with one. The report's first line counts them apart, as in `(2 calls left out)`.

Keep recording them, since their writes and results decide which of your calls can move. They stay in `calls` and `links`, and a bad one still has the log refused. Your advice may name them, as a result to reuse or as the source of a batch's items.

## Limits
Some waste is missed, and so passes `max_waste: 0`.
- Keys that come back in another order hide a reuse, so sort the returned keys of an unordered result.
- Calls at different depths aren't batched, even if they're independent. So a tree is batched a level at a time, and a loop that updates a post and then fetches its author gets no batch if the updates name no rows.
- A wait is missed if it's shared with a call that can't move. That may be a write that nobody awaits, a call that's left out, or a call of another task that's in exact step. Some waits amid a batch are missed too.
- No saving is found across a lock, even for data that it doesn't guard.
- A call that's left out can hide your savings with no hint why, as a write that lists no tables does if it follows each of your fetches.

Some advice may be unwelcome or wrong.
- A call that's left out can make an unchanged read of yours a reuse, if a library starts to make the same read first.
- To make a fix, you may have to move other calls too, including writes to different rows and calls that are left out.
- If an unrelated call ends between the starts of two that you started together, an overlap may count a wait that you'd still have. So on a real clock, `max_waste` can fail now and then.
- A lock that lists tables protects only the data that it touches. Other calls may be moved or reused across it, which could lose an update.

A million calls take one to four seconds, or up to seven if each has its own site. One call that names a million rows across a thousand tables takes about half a minute.

## What's proved
These promises hold for the values in every report and its `sites()`. To find a promise's claim, search [roundtrips.stet](roundtrips.stet) for its label. Each heading links to the terms that its claims use. Those build on [rules.stet](rules.stet), except that [rules/rows.stet](rules/rows.stet) says afresh what it means to touch a row.

**[The log is read as it was given](rules/log.stet)**
- *Refusals:* A log is refused exactly when a call finished before it started, or names a row of a table that it doesn't list. The failure gives the first such call's site, and its position in the log that you passed. A call with both faults is refused for its times.
- *Order:* The report has exactly the calls that it was given, in order of start time, and ties keep their order.
- *Links:* Each argument that an earlier call returned is linked to the first call that did, and there are no other links.

**[A reuse is safe](rules/reuse.stet)**
- *Same answer:* A read is only called redundant if it's identical to an earlier one, and no write that may have touched its rows ran between them or during either.
- *Original kept:* That earlier read is never called redundant itself, so it's still made.

**[A batch is safe](rules/batch.stet)**
- *One kind:* Its calls share a site, a shape and tables, and are all reads or all writes.
- *No write between:* No write came between two of them if it touched the data of both.

**[An overlap is safe](rules/overlap.stet)**
- *Ready:* A read is only told to start with another if all that it directly needs had finished when that one started.
- *Whole waits:* Calls that were started with no finish between them are moved all at once, apart from reused reads.

**[Every fix is safe](rules/every_fix.stet)**
- *Anchors:* The `anchor` of a batch or an overlap is its first call.
- *Independence:* No call in a batch or an overlap needs another in it, directly or by way of other calls.
- *Writes:* A read gets no fix if it ran at the same time as a write to its data. A write's only fix is a batch, and only if it's marked and no other call to its data ran at the same time.
- *Locks:* No fix reaches across an unmarked write that lists no tables. A fix's calls, and any read that they reuse, were all over before it began or all began after it was over.
- *All together:* All of the fixes can be made together, with each batch and each overlap as one step. Every call then still comes after all that it needs, and a reused result arrives in time. Every write is made exactly once, each row gets its writes in the same order, and every read sees the same writes as before.

**[The numbers add up](rules/numbers.stet)**
- *Exact savings:* A reuse saves each of its calls, and a batch all but its first. An overlap saves one fewer than its longest run of calls that were made one after another, and each call that it saves started after another in it had finished.
- *Counted once:* No call is in two findings, or is counted twice in one. `waste()` is the total of the findings' savings.
- *Sites:* `sites()` lists each site once if it made a call and isn't left out. Each has its own number of calls and its own total of waste, and the most wasteful come first.
- *Budget:* `check` passes exactly when the number of calls, the waste that was found and the number of calls at each site are within their limits. Calls that are left out aren't counted.

**[Only the listed sites are left out](rules/left_out.stet)**
- *Just those listed:* A call is left out exactly when its site is listed. `left_out_count()` is the number of those calls, and `call_count()` is the number of the rest.
- *No advice:* A call that's left out is never waste, and is in no batch or overlap.
- *No other effect:* If no call is left out, the report is the same as with no list. Two lists that leave out the same calls give the same report. These claims are in [proved.stet](proved.stet).

**[A saving doesn't mislead](rules/savings.stet)**
- *Fix count:* A saving's `fix_count` is 1 for a reuse, and otherwise the number of findings that its round trips come from.
- *Sources:* Each of a batch saving's `related_sites` supplied an item to one of that saving's batches.

The proofs stop at the log, so they know nothing of a need, a write or a row that wasn't recorded. They don't show that the package never panics, or how long it takes.

## What's only tested
**It isn't proved that the waste is found.** A report with no findings would keep every promise above. So random logs of up to 80 calls, with and without sites left out, are checked against a plain model, which says exactly which reuses, batches and overlaps there should be. [NOTES.md](NOTES.md) has the finer rules.

These are checked on random logs too:
- With every fix made, a program sees the same data in a pretend backend, and its calls keep their side of each lock. If they were made in turn, it makes exactly `waste()` fewer round trips.
- A child's write still follows its parent's insert, and stays on its side of the parent's deletion or change of key. Children that are inserted in a row share a batch.
- A caller that starts a few calls at a time, and waits for them all, waits less by exactly what the overlaps save. Apart from the limits above, no read that's free to move is left waiting needlessly.
- If calls are made in turn, a library that's left out can add reads of its own table between them, and no site's savings change.
- A site's waste is split rightly by fix, shape and access, and each saving points to exactly the right sites, in order.
- Findings, links, savings and sites of equal waste are in the right order, and `OverBudget` names the right sites and counts.

The report's text, the other details of a failure and `without_echoes` are only tested, mostly by examples. A script runs logs of 200,000 calls.
