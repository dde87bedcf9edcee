# Notes

## Open questions about the spec
- **Which API do the servers have?** The spec names none, so README.md defines one. A real database needs an adapter that serves it.
- **Is it a conflict if the new leader only read a row that a stranded transaction wrote?** Here it is, since the new leader acted on a value that should have changed, as when it ships an order to the old address.
- **Is a retry that had a different result still a repeat?** Here it is, since the customer has had the new answer. The plan names the rows that differ, and what was built on those rows conflicts.
- **Which is "the last position it examined"?** It could be the newest entry or where the backward search stopped, so the plan states both.
- **How far should a matching hash be doubted?** Only reading both logs to their start could expose every hash that doesn't cover its history. Here, all that was read is compared, and a heartbeat is never taken on its hash if both logs go further back. With such hashes, a difference is still missed if both servers then have the same real transaction, and the difference is on a page that wasn't read. That can happen at the default page size, and the plan may then say that nothing is stranded. The alternative is to read back by a set distance, or to the start, on every run.
- **Should a request be looked for before the shared entry?** Here it isn't, since the spec speaks of the new leader's later work. So if the old leader ran one request twice, and only the first run was replicated, the second can be called recoverable. Had both been stranded, it would conflict. Catching that also takes reading further back.
- **Is the parent hash enough if a log begins just after the shared entry,** as after a restore from a snapshot? Here it isn't: the entry itself has to be in both logs, or nothing is classified. Accepting it would rest on the hash alone.
- **Can two customers use the same request key?** Here keys are taken to be unique. If they aren't, one customer's lost write is called repeated because of another's, and only `differing_rows` shows it. The alternative is to call a retry that shares no row with its original a conflict.
- **Should swapped servers be noticed?** `--old` and `--new` are taken at their word. If they're swapped, the new leader's work is listed as stranded, or nothing is if it has done none. The API would need a term or a role to tell.
- **Is a stranded heartbeat a transaction?** Here it's listed and counted as recoverable, so an old leader that ran on alone inflates that count. It could be counted apart.

## Rules that must always hold
1. Every stranded transaction is in the plan exactly once, with one verdict for the whole of it.
2. A transaction that depends on a conflicting one, however indirectly, is never called recoverable.
3. A replay never repeats a request that was carried out after the shared entry: one that was retried is never called recoverable. And none is written off as repeated unless the new leader has it.
4. Replaying the recoverable transactions never overwrites or ignores what customers have done on the new leader. Once a retry has left a row just as its original did, only the work after that retry counts. Each replayed transaction finds its rows as they were on the old leader.
5. Matching position numbers alone never prove shared history. An entry isn't shared if anything that was read shows a difference before it. Without a shared entry, nothing is classified.
6. The plan states the last position that it examined on each server, and skips nothing between there and the shared entry.
7. If both logs still have a shared entry, the last one is found.
8. The plan shows each transaction's own request, reads and writes, since people replay from it.

## Other rules
- If the new leader has a request twice, the first is the retry.
- A transaction without a request is never repeated, even if the new leader has the same writes.
- If the first transaction after the failover is the same on both servers, hash and all, it counts as shared.
- The same hash at the same position, for different transactions, ends the run with exit code 3, even before the shared entry. So does an unknown field in a page.
- If the shared entry is a heartbeat, both logs are read and compared back to the last entry that isn't one, or until one of them ends. Otherwise no page is asked for once the shared entry is found.
- Row contents are compared as JSON values, so the order of members doesn't matter, and 1.50 is 1.5. The plan spells them as the old leader did, apart from whitespace.
- A call that fails or is turned away for now is made up to four times, and each try may take a minute. A page that's cut off counts as a failed call. Retry-After is obeyed, unless it asks for more than about four minutes in all, which ends the run.
- A redirect isn't followed, since the old leader may send callers to the new one.
- A run that ends without a plan leaves an earlier `--out` file as it was.
