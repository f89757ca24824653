# Reviews

## 2027-01-07, at e4bb3ff
**No bug found.**

### What was tried
All of it went through a separate program that added the package with `stet add`.
- The ticket's logs, budgets at and just under their limits, the README's three examples, the demo, and what a test prints when it's over budget.
- 30,000 random logs with ties, calls that take no time, rows, marked writes and sites left out, against a checker written for this review. No reuse crossed a write, no fixes needed each other, no call was counted twice or advised when left out, and the text's totals added up. Shuffling the log (but not its ties), stretching the clock and padding the list of sites changed nothing.
- Empty logs, empty and non-ASCII names, repeated tables, negative times and a call that never ends.
- A million calls: all tied, all nested, a site, shape or table each, and a thousand or a million sites left out. Each took 1 to 3.5 s. The one slow input was a single call that names a million rows across a thousand tables (34 s), which no real test is likely to have.

### For the owner to decide
Each of these was seen, and follows from a rule in NOTES.md or the ticket. Calls are reads of their own tables, made in turn, unless it says otherwise.

1. **A library that's left out can hide a per-item fetch.** A page lists fifty posts and fetches one row for each, and `audit:1` writes after each fetch. With `audit:1` left out, the batch saves 49 if those writes list their table. It saves 0, and `max_waste: 0` passes, if they list none, or if each comes before its fetch and echoes the post's id. It's also 0 if a library touches and rereads the session before each fetch, and the fetch passes the session's user. The report no longer shows the library's site, so nothing hints at why. Only the limits on calls catch it.
2. **A batch may need left-out calls to be moved.** A library writes row 1, we read row 1, it writes row 2, we read row 2, and so on. Our reads are told to be one batch, which has to follow all of the library's writes. In the job that NOTES.md gives for reordered writes, the batch is still advised when both writes are left out, though the library would have to swap them. That may be "advice that we can't take", and it fails `max_waste: 0`.
3. **An overlap can count a wait that wouldn't be saved.** Read `a` runs from 0 to 5 ms. The page then starts `b` at 5.01 ms and `c` at 5.02 ms, and waits for both. Only `c` needs `a`. If an unrelated call, even one that's left out, ends at 5.015 ms, the report says that starting `b` with `a` saves 1, though the page would still wait for `c`. If it ends at 5.025 ms, nothing is saved. So on a real clock, `max_waste` can fail now and then. NOTES.md only warns of waits that are missed.
4. **A library upgrade can still fail `max_waste`.** If it starts to read user 7 just as the page does later, the page's unchanged read becomes a reuse, as the ticket's case 6 asks.

These were decided before, and still behave as NOTES.md says:
- Fifty fetches that each echo a tenant's id get no batch. Nor do fifty that each follow an update that names no rows. Both pass `max_waste: 0`.
- Three needless reads in turn save 0 if a write that nobody awaits starts with each, even one that's left out.
- A streamed call that's logged after its user, with the same start, is batched with it.
- A read is called redundant across a poll of its table whose answer changed.
