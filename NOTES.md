# Notes

## Open questions about the spec
None.

## Rules that must always hold
1. A repeated read is never called redundant if a write that may have touched any of its rows came between.
2. Calls are never suggested for one batch, or to be started together, when one needs the other, even by way of other calls.
3. No call is counted toward more than one saving, and all of a report's fixes can be made together, so its savings add up. Every write is then still made exactly once, each row gets its writes in the same order, and every read sees what it saw before.
4. A write is never reused or overlapped, and an unmarked one is never waste. A batch never mixes reads and writes.
5. In a log that's recorded as README.md says, no call is moved or reused across a lock or an unlock, and no child's write is moved ahead of its parent's insert or across its deletion.
6. A log passes its budget exactly when it's within every limit.
7. A call that's left out is never waste, and never counts toward a limit. If no call is left out, the report is the same as with no list of sites.
8. A line never shows several batches or overlaps as one, or names a source that supplied no item.

## Other rules
The owner has decided these:
- **Calls don't record their task.** Calls that were started with no finish between them share one wait, which is only waste if they can all start with the same read. Such a wait counts even if the page was waiting for something slower.
- **A changed answer isn't a write.** A repeated read that returns other keys, or reorders them, gets no fix, but other reads of that data are still reused and moved across it.

These follow from the spec, or fill its gaps:
- If a call names rows of several tables that it doesn't list, the failure gives the table of the first such row.
- A call can supply another before it finishes, as a streamed result does.
- Identical reads that run at the same time count as a reread, since they could share one call.
- Two calls only match if they list their tables in the same order. A reread also has to name its original's rows in the same order.
- A call goes to the first fix that can take it, in the order reuse, batch, overlap. So making the fixes can bring more to light, such as a batch that could overlap another read.
- A batch can't always be made where its first call was. If a loop writes a row and then reads it, the reads are batched, and have to follow all of the writes.
- Reads can only start with one that's amid a batch, between its first and last calls, if they have that read's depth. That goes for a batch of writes too. So leaving out a batch's site can bring an overlap to light.
- Reads that could start with any of several are told to start with the first of those to end, preferring one that isn't amid a batch.
- A reread doesn't hold back the reads that shared its wait, unless it's left out and so is still made. Later reads may start with reads that are held back.
- An overlap's saving is counted at the site of each call that waited. If several shared a wait, it's counted at the first, which names the others' sites. An overlap counts as one fix on each line that it saves a round trip on, and on no other.
- A line's sources are in the order that the log first passes their items, even if its batches interleave. Within a call, the order is that of its arguments.
- Every call of a batch may pass an argument in a different place, or more than once, and it still isn't an item.
