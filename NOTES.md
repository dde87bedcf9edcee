# Notes

## Open questions about the spec
None.

## Rules that must always hold
1. Every stranded transaction is in the plan exactly once, with one verdict for the whole of it.
2. Whatever is decided or ignored, a transaction that depends on a conflicting or dropped one, however indirectly, is never called recoverable.
3. Whatever is decided or ignored, a replay never repeats a request that was carried out after the shared entry: one that was retried is never called recoverable. And none is written off as repeated unless the new leader has its request, or the reviewer names the entry that redid it.
4. On a row that isn't ignored, replaying the recoverable transactions never overwrites or disregards what customers have done on the new leader, except as an approval allows. Once a retry has left a row just as its original did, only the work after that retry counts. Each replayed transaction that wasn't itself approved finds those of its rows as they were on the old leader.
5. Matching position numbers alone never prove shared history. An entry isn't shared if anything that was read shows a difference before it. Without a shared entry, nothing is classified.
6. The plan states the last position that it examined on each server, and skips nothing between there and the shared entry.
7. If both logs still have a shared entry, the last one is found.
8. The plan shows each transaction's own request, reads and writes, ignored or not, since people replay from it.
9. A decision applies only to the transaction with its position and hash, and an approval never excuses work after `seen_through`.
10. A replay never overwrites what a later transaction's retry wrote to a row that isn't ignored, unless the new leader already has. Neither an approval nor sharing that entry with an earlier transaction sets the write aside.
11. Bad decisions give exit code 5 and no plan.
12. A row is ignored just if its name begins with one of the `--ignore` prefixes, and the plan lists those. An empty prefix gives exit code 2, before any server is called.
13. Saving a plan never loses a transaction that the plan it replaces listed.
14. No decisions file that the user names is silently passed over. Any option but `--ignore` that takes a value gives exit code 2 if it comes twice, before any file is read or server called.
15. A reply that's cut off is asked for again, and never gives a different plan than whole replies would.

## Other rules
- The servers have the API that README.md defines. A real database needs an adapter that serves it.
- A row whose contents repeat a name, or are over 10,000 levels deep, ends the run with exit code 3.
- It's a conflict even if the new leader only read a row that a stranded transaction wrote, since it acted on a value that should have changed. That doesn't hold for an ignored row.
- A retry that had a different result is still a repeat, since the customer has had the new answer.
- "The last position it examined" is stated both ways: each server's newest entry, and where the backward search stopped.
- A matching hash is trusted for the history that wasn't read. If hashes don't cover their history, a difference on a page that wasn't read is missed, and the plan may say that nothing is stranded.
- A request isn't looked for at or before the shared entry. So if the old leader ran one twice, and only the first run was replicated, the second can be recoverable.
- The shared entry itself has to be in both logs. A parent hash isn't enough, even if a log begins just after it.
- Request keys are taken to be unique. If two customers share one, the lost write is called repeated, and only `differing_rows` shows it.
- `--old` and `--new` are taken at their word, so swapped servers aren't noticed.
- A stranded heartbeat is listed and counted like any other transaction.
- If the new leader has a request twice, the first is the retry. If that transaction is decided `redone`, it's `done_twice`, whichever entry is named.
- A transaction without a request is only repeated if it's decided `redone`, even if the new leader has the same writes.
- If the first transaction after the failover is the same on both servers, hash and all, it counts as shared.
- The same hash at the same position, for different transactions, ends the run with exit code 3, even before the shared entry. So does an unknown field in a page.
- If the shared entry is a heartbeat, both logs are read and compared back to the last entry that isn't one, or until one of them ends. Otherwise no page is asked for once the shared entry is found.
- Row contents are compared as JSON values, so the order of members doesn't matter, and 1.50 is 1.5. The plan spells them as the old leader did, apart from whitespace.
- A call that fails or is turned away for now is made up to four times, and each try may take a minute. Retry-After is obeyed, unless it asks for more than about four minutes in all, which ends the run.
- A page that's cut off counts as a failed call, even if it's empty or a proxy sent it as a complete reply. So does one that has no length and whose JSON is broken in any way. A whole page that's wrong ends the run at once.
- A redirect isn't followed, since the old leader may send callers to the new one.
- A run that ends without a plan leaves an earlier `--out` file as it was.
- A file at `--out` counts as a plan if it's a JSON object with a `stranded` list, and it lists each item there that has a `position` and a `hash`. So a plan that was edited is still protected, but one that's no longer valid JSON is replaced.
- Runs that save to the same file take turns, and each is checked against what the one before it saved.
- Any whole number in a decision is checked after the search, so position 0 is "not stranded". If several decisions don't fit the logs, the lowest position is named.
- A `note` that's null is no note.
- A dropped or redone transaction still counts as a use of its request, so a later one with that request is `request_reused`. Redoing the later one doesn't make the earlier one repeated.
- Transactions share a retry whether they're repeated by their request or by a decision. One that's `done_twice` shares none, so its rows stay in the others' `differing_rows`.
- A later transaction's retry doesn't stand in a replay's way if the new leader then overwrote that row with a faithful retry of the write that the replay builds on.
- A row has one cause. `retried_differently` comes before `written_since`, and that before `read_since`. The last two name the newest entry that still counts.
- If `--out` is the decisions file, the run ends with exit code 2, so that the plan doesn't replace the decisions.
- One real conflict that wrote a busy ignored row holds back every later transaction on that row, until it's approved or redone. Dropping it doesn't free them.
- The search for the shared entry compares whole entries, ignored rows included.
- A prefix that another one covers is still listed in `ignored`.
