# Notes

## Open questions about the spec
None.

## Rules that must always hold
1. A repeated read is never called redundant if a write that may have touched any of its rows came between.
2. Calls are never suggested for one batch, or to be started together, when one needs the other, even by way of other calls.
3. No call is counted toward more than one saving.
4. All of a report's fixes can be made together, so its savings add up. Every write is then still made exactly once, each row gets its writes in the same order, and every read sees what it saw before.
5. A write is never reused or overlapped, and an unmarked one is never waste. A batch never mixes reads and writes.
6. A log passes its budget exactly when it's within every limit.
7. A call that's left out is never waste, and never counts toward a limit.
8. If no call is left out, the report is the same as with no list of sites.
9. In a log that's recorded as README.md says, no call is moved or reused across a lock or an unlock.
10. In such a log, no child's write is moved ahead of its parent's insert or across its deletion.
11. A line never shows several batches or overlaps as one, or names a source that supplied no item.

## Other rules
The owner has decided these:
- **Data is told apart by row.** Two calls touch the same data if they share a table, and either may touch all of it or both name the same row of it. A call may touch all of a table that it lists and names no rows of, and anything if it lists no tables.
- **Marked writes are batched as reads are,** unless they ran at the same time as any other call to the same data. The mark means nothing on a read.
- **A batch may reorder unmarked writes to different rows,** since only each row's own writes have to keep their order. Say that a job reads row 1 by a key that it looked up, writes row 1, writes row 2 and then reads row 2. The reads are batched, so row 2 has to be written first.
- **A call at a site that's left out gets no fix,** and no read is told to start with it. It's in no total and no list of sites. It stays among the report's calls and links, can have a log refused, and can supply a batch's items or a result to reuse.
- **A call needs every supplier.** If several results had an argument, the call needs all of them. That includes a result that only echoes its own argument, since a filter's result looks just like that. This can hide a saving, but never invents one.
- **An overlap counts as a round trip,** since the caller waits once and not twice. The backend still gets both calls.
- **Calls don't record their task.** Calls that were started with no finish between them share one wait, which is only waste if they can all move. So a wait is missed if it's in exact step with another task, or if a write that nobody awaits was started with it. Any other needless wait counts, even if the page was waiting for something slower.
- **Batches stay at one depth.** Only calls whose longest chains of needs are equally long share one, so a tree is batched a level at a time. A loop that updates a post and then fetches its author gets no batch if the updates name no rows, and passes `max_waste: 0`.
- **The log's order breaks ties.** So if a streamed result is logged after a call that used its first row, in the same tick of the clock, the need is missed and the two can be batched.
- **A changed answer isn't a write.** A repeated read that returns other keys gets no fix, but other reads of that data are still reused and moved across it.

These follow from the spec, or fill its gaps:
- A log is refused for its first bad call, in the order given. If that call's times are backward, it's refused for those, and otherwise for the first of its rows whose table it doesn't list.
- A call can supply another before it finishes, as a streamed result does.
- An argument is linked to the first call that returned it, though every call that did counts as a need.
- Identical reads that run at the same time count as a reread, since they could share one call.
- A read that's repeated with no write between but returns other keys, or the same keys in another order, gets no fix. Nor does a read that overlaps a write to its data.
- Two calls only match if they list their tables in the same order. A reread also has to name its original's rows in the same order, but a batch's calls may name any.
- A call goes to the first fix that can take it, in the order reuse, batch, overlap. So making the fixes can bring more to light, such as a batch that could overlap another read.
- A batch can't always be made where its first call was. If a loop writes a row and then reads it, the reads are batched, and have to follow all of the writes.
- Reads can only start with one that's between a batch's first and last calls if their chains of needs are as long as its chain. That goes for a batch of writes too.
- Reads that shared a wait are only overlapped if they can all start with the same read. A reread among them holds nothing back, unless it's left out.
- A call that's left out is still made, even if it's a reread. So the reads that shared its wait aren't moved, though later reads may start with them. Its writes and results hold our calls back as any other's do.
- Leaving a site out can bring an overlap to light, since reads that were amid its batch no longer are.
- Reads that could start with any of several are told to start with the first of those to end, preferring one that isn't amid a batch.
- A line's sources are in the order that the log first passes their items, even if its batches interleave. Within a call, the order is that of its arguments.
- Every call of a batch may pass an argument in a different place, or more than once, and it still isn't an item.
- An overlap's saving is counted at the site of each call that waited. If several shared a wait, it's counted at the first, which names the others' sites. An overlap counts as one fix on each line that it saves a round trip on, and on no other.
