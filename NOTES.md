# Notes

## Open questions about the spec
None.

## Rules that must always hold
1. Every stranded transaction is in the plan exactly once, with one verdict for the whole of it. It's shown with its own request, reads and writes, ignored or not, since people replay from the plan.
2. Whatever is decided or ignored, a transaction that depends on a conflicting or dropped one, however indirectly, is never called recoverable.
3. Whatever is decided or ignored, a replay never repeats a request that was carried out after the shared entry. And no transaction is written off as repeated unless the new leader has its request, or the reviewer names the entry that redid it.
4. On a row that isn't ignored, replaying the recoverable transactions never overwrites or disregards what customers have done on the new leader, and each that wasn't itself approved finds the row as it was on the old leader. That work is only set aside by an approval, up to its `seen_through`, or by a retry that left the row just as its original did, up to that retry. Neither lets a replay overwrite what a later transaction's retry wrote, unless the new leader already has.
5. If both logs still have a shared entry, the last one is found, and otherwise nothing is classified. Matching position numbers alone never prove shared history, and an entry isn't shared if anything that was read shows a difference before it.
6. The plan states the last position that it examined on each server, and skips nothing between there and the shared entry.
7. A decision applies only to the transaction with its position and hash, and bad decisions give exit code 5 and no plan.
8. No decisions file that the user names is silently passed over. Any option but `--ignore` that takes a value gives exit code 2 if it comes twice, before any file is read or server called.
9. A row is ignored just if its name begins with one of the `--ignore` prefixes, and the plan lists those. An empty prefix gives exit code 2, before any server is called.
10. Saving a plan never loses a transaction that the plan it replaces listed.
11. A reply that's cut off is asked for again, and never gives a different plan than whole replies would.

## Other rules
### Reading the logs
- Each try of a call may take a minute. Retry-After is obeyed, unless it asks for more than about four minutes in all, which ends the run.
- A page that's cut off counts as a failed call, even if it's empty or a proxy sent it as a complete reply. So does one that has no length and whose JSON is broken in any way.
- A whole page that's wrong, even by an unknown field, ends the run at once with exit code 3.
- A redirect isn't followed, since the old leader may send callers to the new one.
- If the shared entry is a heartbeat, both logs are read and compared back to the last entry that isn't one, or until one of them ends. Otherwise no page is asked for once the shared entry is found.

### Verdicts
- A stranded heartbeat is listed and counted like any other transaction.
- Row contents are compared as JSON values, so the order of members doesn't matter, and 1.50 is 1.5. The plan doesn't keep the whitespace between their parts.
- If the old leader ran a request twice, and only the first run was replicated, the second can be recoverable.
- If the new leader has a request twice, the first is the retry.
- A dropped or redone transaction still counts as a use of its request, so a later one with that request is `request_reused`. Redoing the later one doesn't make the earlier one repeated.
- Transactions share a retry whether they're repeated by their request or by a decision. One that's `done_twice` shares none, so its rows stay in the others' `differing_rows`.
- A row has one cause. `retried_differently` comes before `written_since`, and that before `read_since`. The last two name the newest entry that still counts.

### Decisions
- Any whole number in a decision is checked after the search, so position 0 is "not stranded". If several decisions don't fit the logs, the lowest position is named.
- A `note` that's null is no note.

### Saving the plan
- A run that ends without a plan leaves an earlier `--out` file as it was.
- If `--out` is the decisions file, the run ends with exit code 2, so that the plan doesn't replace the decisions.
- A file at `--out` counts as a plan if it's a JSON object with a `stranded` list, and it lists each item there that has a `position` and a `hash`. So a plan that was edited is still protected, but one that's no longer valid JSON is replaced.
- Runs that save to the same file take turns, and each is checked against what the one before it saved.
