# Reviews

## 2027-01-07, at e4bb3ff
**No bug found.**

### What was tried
All of it went through a separate program that added the package with `stet add`.
- The ticket's logs, budgets at and just under their limits, the README's three examples, the demo, and what a test prints when it's over budget.
- 30,000 random logs with ties, calls that take no time, rows, marked writes and sites left out, against a checker written for this review. No reuse crossed a write, no fixes needed each other, no call was counted twice or advised when left out, and the text's totals added up. Shuffling the log (but not its ties), stretching the clock and padding the list of sites changed nothing.
- Empty logs, empty and non-ASCII names, repeated tables, negative times and a call that never ends.
- A million calls: all tied, all nested, a site, shape or table each, and a thousand or a million sites left out. Each took 1 to 3.5 s. The one slow input was a single call that names a million rows across a thousand tables (34 s), which no real test is likely to have.

### For the owner to decide
Each of these was seen, and follows from a rule in NOTES.md or the ticket. Calls are reads of their own tables, made in turn, unless it says otherwise.

1. **A library that's left out can hide a per-item fetch.** A page lists fifty posts and fetches one row for each, and `audit:1` writes after each fetch. With `audit:1` left out, the batch saves 49 if those writes list their table. It saves 0, and `max_waste: 0` passes, if they list none, or if each comes before its fetch and echoes the post's id. It's also 0 if a library touches and rereads the session before each fetch, and the fetch passes the session's user. The report no longer shows the library's site, so nothing hints at why. Only the limits on calls catch it.
2. **A batch may need left-out calls to be moved.** A library writes row 1, we read row 1, it writes row 2, we read row 2, and so on. Our reads are told to be one batch, which has to follow all of the library's writes. In the job that NOTES.md gives for reordered writes, the batch is still advised when both writes are left out, though the library would have to swap them. That may be "advice that we can't take", and it fails `max_waste: 0`.
3. **An overlap can count a wait that wouldn't be saved.** Read `a` runs from 0 to 5 ms. The page then starts `b` at 5.01 ms and `c` at 5.02 ms, and waits for both. Only `c` needs `a`. If an unrelated call, even one that's left out, ends at 5.015 ms, the report says that starting `b` with `a` saves 1, though the page would still wait for `c`. If it ends at 5.025 ms, nothing is saved. So on a real clock, `max_waste` can fail now and then. NOTES.md only warns of waits that are missed.
4. **A library upgrade can still fail `max_waste`.** If it starts to read user 7 just as the page does later, the page's unchanged read becomes a reuse, as the ticket's case 6 asks.

These were decided before, and still behave as NOTES.md says:
- Fifty fetches that each echo a tenant's id get no batch. Nor do fifty that each follow an update that names no rows. Both pass `max_waste: 0`.
- Three needless reads in turn save 0 if a write that nobody awaits starts with each, even one that's left out.
- A streamed call that's logged after its user, with the same start, is batched with it.
- A read is called redundant across a poll of its table whose answer changed.

## 2027-01-07, at ec9bf40
**No bug found.** This second review looked where the first didn't.

### What was tried
- One program built against this version and the one before the ticket (4e80f91), with no list of sites. On 5,000 random logs of up to 400 calls, the text, findings, links and breaches were identical. A million calls took 2.2 to 2.4 s before, and 2.2 to 2.6 s now. `analyze` can still be passed or stored as a function of one argument.
- `stet release` of the package, and of a program that adds it and has its own modules named `call` and `rules`. The demo gave the same output in 200 runs on the real clock.
- Logs recorded as README.md says to, with locks, foreign keys, triggers and made-up keys. Also multi-line SQL, and one page's calls twice in a log.
- Twelve more kinds of large log, such as 500,000 shapes at one site, 4 KB shapes and keys, a batch with 500,000 suppliers and a million reads sharing one wait. None took over 4 s. A million calls with a thousand sites left out also pass inside `stet test`.

### For the owner to decide
Each of these was seen, and the most harmful is first. Calls are made in turn.

1. **Advice can take a read or a write out of its lock.** README.md says to record a lock as an unmarked write, and to list the tables that a call touches. It only says to list none for a commit. So take a lock that lists `locks`, and guards a row of `accounts`. Each piece of advice below fails `max_waste: 0`, and taking it could lose another process's update:
   - Read the account, lock, read it again, update it and unlock. The second read is told to reuse the first.
   - Read some config, lock, read the account, update it and unlock. The account's read is told to start with the config's, ahead of the lock.
   - Lock, update and unlock each of fifty accounts. If the updates are marked, they're told to be one batch, with no word that all fifty locks must then be held.

   The README's made-up key stops the overlap, but not every reuse: if the same read is made under two takings of one lock, and passes the key both times, the second is still told to reuse the first. A lock that lists no tables stopped the first two, and one that names the row it guards stopped the overlap and that reuse. README.md could say to record locks in one of those ways.
2. **Following README.md hides the commonest batch of writes.** Insert an order, and then fifty marked items that each name their own row. The batch saves 49. README.md says that a write must also name a foreign key's parent, and if the items name the order's row, it saves 0 and `max_waste: 0` passes. A call can't say that it only checks a row. It's also 0 if each insert lists a trigger's table and names none of its rows.
3. **One line can merge fixes that can't be made as one.** A list returns the heads of two chains, and `t:2` walks three nodes of each. The findings are rightly three batches of two, but the text is ``batch saves 3: `get node` is called for each item from t:1, t:2``, under `t:2: 6 calls`. Likewise, two overlaps print as ``could start together with p:1, p:2``, though p:2 needs p:1's result. Nothing says that the line is several fixes.
4. **A batch's line can name the wrong source.** Three fetches take their users from the request, and also pass a tenant's id that `session:1` returned. The line says `is called for each item from session:1`, which supplied none of the items.
5. **Repeated reads of unordered results are missed.** Fifty identical reads that each return the same keys in a different order from the last save 0, and pass `max_waste: 0`. NOTES.md has that rule, but README.md doesn't say to sort `returned_keys` for such a backend.
6. **One kind of older program no longer compiles,** though the ticket says that a program with no list works unchanged. `Report { calls, links, findings } = report` compiled at 4e80f91, and now fails with `fields-left`, since a report also has `left_out_sites`. Adding `..` mends it. It isn't counted as a bug, since the ticket has a report hold something new.

Two blemishes in the text: numbers mix styles, as in `1,200 calls, and the limit is 1000`, and a shape with line breaks isn't indented under its site.
