# Notes

## Open questions about the spec
- **What is "the same data"?** The spec's list of what's recorded can't say, so each call also names its tables and says whether it writes. Data is the same if the table is, whatever the row.
- **Which result supplied an argument, if several had it?** The log can't say, so a call is taken to need all of them. That includes a result that only echoes its own argument, since a filter's result looks just like that. This can hide a saving, but never invents one.
- **Should writes be batched?** The spec speaks of fetches and reads, and moving a write can change what a failure leaves behind. So no write is ever called waste, though each counts toward the budget.
- **Is starting two calls together a saved round trip?** It's counted as one, since the caller waits once and not twice. The backend still gets both calls.

## Rules that must always hold
1. A repeated read is never called redundant if a write to the same data came between.
2. Calls are never suggested for one batch, or to be started together, when one needs the other's result, even by way of other calls.
3. No call is counted toward more than one saving.
4. All of a report's fixes can be made together, so its savings add up.
5. A log passes its budget exactly when it's within every limit.

## Other rules
- Calls that started at the same time are taken to have been made in the log's order.
- A call can supply another before it finishes, as a streamed result does.
- An argument is linked to the first call that returned it, though every call that did counts as a need.
- Identical reads that run at the same time count as a reread, since they could share one call.
- A read that's repeated with no write between but returns other keys, or the same keys in another order, gets no fix. Nor does a read that overlaps a write to its tables.
- A call goes to the first fix that can take it, in the order reuse, batch, overlap. So making the fixes can bring more to light, such as a batch that could overlap another read.
- Reads share a batch only if their longest chains of needs are equally long, so a tree is batched a level at a time. A batch never reaches across a write to its tables.
- Between a batch's first and last calls, reads are overlapped only if their chains are equally long too.
- Calls were started together if no call ended between their starts. They share one wait, so they're only overlapped if they can all start with the same read, apart from any rereads.
- Reads that could start with any of several are told to start with the first of those to end, preferring one that isn't amid a batch.
- An overlap's saving is counted at the site of each call that waited. If several shared a wait, it's counted at the first, which names the others' sites.
