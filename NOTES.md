# Notes

## Open questions about the spec
- **What is "the same data"?** The spec's list of what's recorded can't say, so each call also names its tables and says whether it writes. Data is the same if the table is, whatever the row.
- **Which result supplied an argument, if several had it?** The log can't say, so a call is taken to need all of them. That includes a result that only echoes its own argument, since a filter's result looks just like that. This can hide a saving, but never invents one.
- **Should writes be batched?** The spec speaks of fetches and reads, and moving a write can change what a failure leaves behind. So no write is ever called waste, though each counts toward the budget.
- **Is starting two calls together a saved round trip?** It's counted as one, since the caller waits once and not twice. The backend still gets both calls.
- **Whose wait is it, when calls run side by side?** The log doesn't say which task made a call. Calls that were started with no finish between them are taken to share one wait, which is only waste if they can all move. So a wait is missed if it's in exact step with another task, or if a write that nobody awaits was started with it. Any other needless wait counts, even if the page was waiting for something slower. Recording each call's task would settle both.
- **Must every possible batch be found?** It's taken that only reads whose longest chains of needs are equally long share one, so a tree is batched a level at a time. A loop that updates a row and then fetches its author gets no batch, and passes `max_waste: 0`, though the fetches could be made in one call after the loop. Finding it would mean advice that reorders the loop.
- **Which of two calls came first, if they have the same start?** The log's order decides. So if a streamed result is logged after a call that used its first row, in the same tick of the clock, the need is missed and the two can be batched. Assuming a need both ways would be safer, but would hide fan-outs that start at once and return each other's keys.
- **Does a changed answer count as a write?** If a repeated read returns other keys, something outside the log may have written its tables. That read gets no fix, but other reads of those tables are still reused and moved across it. The change could be just a random order, so it isn't taken as a write.

## Rules that must always hold
1. A repeated read is never called redundant if a write to the same data came between.
2. Calls are never suggested for one batch, or to be started together, when one needs the other's result, even by way of other calls.
3. No call is counted toward more than one saving.
4. All of a report's fixes can be made together, so its savings add up.
5. A log passes its budget exactly when it's within every limit.

## Other rules
- A call can supply another before it finishes, as a streamed result does.
- An argument is linked to the first call that returned it, though every call that did counts as a need.
- Identical reads that run at the same time count as a reread, since they could share one call.
- A read that's repeated with no write between but returns other keys, or the same keys in another order, gets no fix. Nor does a read that overlaps a write to its tables.
- Two reads only match if they list their tables in the same order.
- A call goes to the first fix that can take it, in the order reuse, batch, overlap. So making the fixes can bring more to light, such as a batch that could overlap another read.
- Reads can only start with one that's between a batch's first and last calls if their chains of needs are as long as its chain.
- Reads that shared a wait are only overlapped if they can all start with the same read. A reread among them holds nothing back.
- Reads that could start with any of several are told to start with the first of those to end, preferring one that isn't amid a batch.
- An overlap's saving is counted at the site of each call that waited. If several shared a wait, it's counted at the first, which names the others' sites.
