# Writes Lost in Failover

Reads the transaction logs of an old database leader and its replacement, finds the last entry that
they share, and writes a plan for reviewing each transaction that was left behind: it's *repeated*,
*recoverable* or *conflicting*. It changes nothing on either server.

## Running it

`stet build` makes tmp/main. To try it on the logs of a small shop:

    python3 demo/serve.py &
    sleep 1
    tmp/main --old http://127.0.0.1:8400/old --new http://127.0.0.1:8400/new
    kill $!

That prints the plan, and on standard error its summary:

    4 transactions stranded after position 2: 1 repeated, 1 recoverable, 2 conflicting.

`--out PATH` saves the plan instead, whole or not at all. `--page-size N` sets how many entries are
asked for at a time (1000). If a server needs a bearer token, set `OLD_LEADER_TOKEN` or
`NEW_LEADER_TOKEN`. A token is only sent over HTTPS, or to the loopback address.

| Exit code | Meaning |
|---|---|
| 0 | The plan was written. |
| 1 | The plan was written, but no shared entry was found, so nothing is classified. |
| 2 | An option is wrong, or both URLs lead to the same server. |
| 3 | A log can't be read, or doesn't fit together. |
| 4 | The plan can't be written. |

All the entries after the shared one are held in memory. With a million small ones on each server,
a run took 10 seconds and 1.6 GB.

## What the servers have to send

`GET URL/log?limit=N` returns the end of the log, and `GET URL/log?limit=N&before=P` the entries just
before position P, newest first. A page may be short. An empty one means that there's nothing older.

    {"server": "db-1", "entries": [
      {"position": 3, "hash": "261c", "parent": "6905", "request": "top-up-ann",
       "reads": ["accounts/ann"], "writes": {"accounts/ann": {"credit": 150}}}
    ]}

- `server` names the machine, and not its role.
- `position` counts up from 1, with no gaps.
- `hash` covers this entry and all those before it. `parent` is the previous entry's hash, if any.
- `request` is the customer's idempotency key, which a retry sends again. It's optional.
- `reads` names every row that was looked up, even one that wasn't found.
- `writes` has each written row's new contents, or null if it was deleted.

An entry is *shared* if both servers send it alike in all of those fields, from `position` on.

## The verdicts

A stranded transaction *depends on* an earlier one if it read or wrote a row which that one wrote.
The first of these rules that fits gives its verdict:

1. **Conflicting** (`request_reused`), if an earlier stranded transaction has the same request.
2. **Repeated**, if the new leader has its request.
3. **Conflicting**, if any one of its rows has one of these causes:
   - `depends_on_conflict`: the row was written by a conflicting transaction, or by a repeated one
     that depends on a conflict, however indirectly.
   - `retried_differently`: the row was last written by a repeated transaction, and its retry didn't
     write the same contents.
   - `written_since`: the new leader has written the row.
   - `read_since`: the transaction wrote the row, and the new leader has read it.

   If the retry did write the same contents, only the new leader's work after it counts for that row.
4. **Recoverable** otherwise.

## The plan

- `old_leader` and `new_leader` give each server's name and `last_position_examined`. The verdicts
  say nothing about work after that, so run the tool again just before you replay anything.
- `compared_back_to` is where the backward search stopped, and `last_shared_entry` is what it found.
- `stranded` lists the transactions in the order to replay them, or is null without a shared entry.
  Each has its `position`, `verdict`, `hash`, `request`, `reads` and `writes`. A conflicting one has
  `conflicts`, which name each cause, row and other transaction. A repeated one has `retry`, with the
  retry's position, the `differing_rows`, and whether the original `depends_on_conflict`.

## How it's checked

**Proved** (src/rules.stet has the rules for verdicts):
- Both servers sent the shared entry alike, and no later position is shared. Without a shared entry,
  nothing is classified.
- The plan states the last position that was read from each server, and lists each of the old
  leader's positions after the shared entry exactly once. Each has one verdict, which takes in all of
  the new leader's work that was read.
- A transaction that depends on a conflicting one, by however long a chain, is never recoverable.
- A request that the new leader has carried out since is never recoverable, and no other is repeated.
- A recoverable transaction touches no row that the new leader wrote, and writes none that it read,
  unless the retry of an earlier stranded transaction then left that row as its original did.
- Nothing conflicts unless it reuses a request, clashes with the new leader's work, or touches a row
  that was written by an earlier transaction which won't be replayed.

**Only tested:**
- The search finds the shared entry whenever both logs still have it.
- The exact verdicts, above all for work that was built on a retry. They're compared with a slow
  model, and replayed to see that each recoverable transaction finds its rows as they were.
- Putting the verdicts into the plan, with their causes, differing rows, summary and transactions.
- HTTP, JSON, the options, the tokens and saving the plan, also under simulated faults.

**Checked on every run:** each server's pages have no gap, follow one chain of hashes, and come from
one server. The two servers have different names.

**Trusted:** the servers' hashes, which aren't computed again, and that `reads` and `writes` are
complete. A transaction that scanned a range has to name something that an insert there also writes.
