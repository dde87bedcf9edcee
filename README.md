# Writes Lost in Failover

When a standby database takes over in an emergency, the old leader's last transactions may never have
reached it. They're *stranded*, and this command helps you to get them back. It reads both servers'
transaction logs over HTTP, finds the last entry that they share, and writes a plan that says which
stranded transactions can be replayed. It changes nothing on either server, so you do the replay.

## Running it

These commands build the program, serve the logs of a small shop, and compare them:

    stet build
    python3 demo/serve.py &
    sleep 1
    tmp/main --old http://127.0.0.1:8400/old --new http://127.0.0.1:8400/new
    kill $!

That prints the plan, and on standard error its summary:

    4 transactions stranded after position 2: 1 repeated, 1 recoverable, 2 conflicting.

For your own servers, give the old leader's URL as `--old` and the new one's as `--new`. A real database
needs an adapter that serves its log, as [described below](#what-the-servers-have-to-send).

**Check which server is which.** Swapped `--old` and `--new` aren't noticed. The new leader's work is
then listed as stranded, or if it has done none, the plan says that nothing is.

## Reading the plan

Here is the shop's plan, with the hashes and some other fields left out:

    {
      "new_leader": {"server": "db-2", "last_position_examined": 4},
      "last_shared_entry": {"position": 2},
      "stranded": [
        {"position": 3, "verdict": "repeated", "request": "top-up-ann",
         "retry": {"new_position": 4, "differing_rows": [], "depends_on_conflict": false}},
        {"position": 4, "verdict": "recoverable", "request": "gift-ann",
         "reads": ["accounts/ann"],
         "writes": {"accounts/ann": {"credit": 130}, "gifts/1": {"credit": 20}}},
        {"position": 5, "verdict": "conflicting", "request": "order-bob",
         "conflicts": [{"cause": "written_since", "row": "stock/lamp", "new_position": 3}]},
        {"position": 6, "verdict": "conflicting", "request": "wrap-bob",
         "conflicts": [{"cause": "depends_on_conflict", "row": "orders/bob-1", "old_position": 5}]}
      ]
    }

The two logs agree up to position 2. After that, the old leader has four transactions of its own:

- Position 3 is **repeated**. Ann sent her top-up again, and the new leader carried it out at its own
  position 4. `differing_rows` is empty, so both wrote the same, and there's nothing to do.
- Position 4 is **recoverable**. Nothing stands in the way of Ann's gift, so you can replay its `writes`
  on the new leader. If several are recoverable, replay them in the plan's order.
- Position 5 is **conflicting**. Bob's order used the count of lamps, which the new leader has since
  written, at its position 3. A person has to decide what happens to the order.
- Position 6 is conflicting too, because Bob's gift wrap read the order that position 5 wrote.

The verdicts take in the new leader's work up to its position 4, and say nothing about what it does
next. So run the command again just before you replay anything.

## A second round

In the shop's first plan, Bob's order (position 5) conflicts with a later sale, and his gift wrap (6)
depends on it. Say that you refund him. Put that in decisions.json, with each position and hash from
the plan:

    [
      {"position": 5, "decision": "drop", "note": "refunded",
       "hash": "f17e8a57c01eb2ba82212791d9459c4eb50fbaad5f02e1d6d90cc897fc772caa"},
      {"position": 6, "decision": "drop",
       "hash": "8054a81ef63a14071a4498bd24d2551326a3e4c4c9d599875003288648e1cb92"}
    ]

Run the commands above again, with `--decisions decisions.json` added to the `tmp/main` line, and no
conflict is left:

    4 transactions stranded after position 2: 1 repeated, 1 recoverable, 0 conflicting, 2 dropped.

Keep adding to the file from round to round, in any order, with at most one decision for a position.
Any of them may have a `note`.

| `decision` | Also needs | Meaning |
|---|---|---|
| `drop` | | It won't be replayed. |
| `redone` | `new_position` | That entry of the new leader did it by hand. Several transactions may share one. |
| `approve` | `seen_through` | Replay it in spite of the new leader's work up to and including that position. |

`seen_through` is usually the new leader's `last_position_examined` in the plan that you reviewed. It
may be the shared entry, while a `new_position` has to come after that. Neither may be beyond the new
leader's last position examined.

## Ignoring rows that will be rebuilt

Stock counts and sessions change all the time. If you'll rebuild them anyway, give `--ignore PREFIX`
for each kind. A row is *ignored* if its name begins with one of the prefixes. Case matters, and there
are no wildcards. `stock` also matches `stockists/1`, so you probably want `stock/`.

With `--ignore stock/ --ignore sessions/`, the shop's conflicts go, since they came from a stock count:

    4 transactions stranded after position 2: 1 repeated, 3 recoverable, 0 conflicting.

**Rebuild the ignored rows after a replay.** A replay may find them changed, and may overwrite whatever
the new leader wrote there, even by a retry. Here, it would put the count of lamps at 4, where the new
leader has 3.

A conflict or a drop still holds back what depends on it, even through an ignored row. So one conflict
that wrote a busy row holds back all the later work on that row, until it's approved or redone.

## Saving the plan, other options and exit codes

`--out PATH` saves the plan to a file, whole or not at all. `--page-size N` sets how many entries are
asked for at a time (1000). If a server needs a bearer token, set `OLD_LEADER_TOKEN` or
`NEW_LEADER_TOKEN`. A token is only sent over HTTPS, or to the loopback address.

A saved plan may be the last copy of the lost writes, once the old leader has rejoined as a standby. So
if `--out` holds a plan that lists a transaction, by position and hash, which the new plan doesn't, the
file is left as it was and the run exits 4. Choose another path. Verdicts, decisions and prefixes may
change freely. A file that isn't a plan is replaced, and pipes and devices are just written. A shell's
`> plan.json` has no such protection.

| Exit code | Meaning |
|---|---|
| 0 | The plan was written. |
| 1 | The plan was written, but no shared entry was found, so nothing is classified. |
| 2 | An option is wrong, one other than `--ignore` is given twice, or both URLs lead to the same server. |
| 3 | A log can't be read, or doesn't fit together. |
| 4 | The plan can't be written, or the file at `--out` can't be read or would lose a transaction. Codes 2, 3 and 5 come first. |
| 5 | The decisions can't be read, or don't fit the logs. There's no plan, and an earlier one is kept. |
| 141 | The plan was printed to a pipe that had closed. |

## Limits

- **`approve` and `redone` hold only for the new leader that they were decided against.** They name its
  entries by position alone, so decide them again after another failover.
- **Read each repeat's `differing_rows`.** Its retry may have done nothing. A request that the new leader
  ran twice isn't pointed out either, unless its transaction is decided `redone`.
- **A replay that stops halfway can turn the rest into conflicts,** since the next run counts what was
  replayed as the new leader's work.
- **A large retry that many transactions share can make a huge plan.** Each of them lists every row that
  only the retry wrote. With 10,000 of each, the plan was 2.2 GB.
- **A page over 1 GiB needs a smaller `--page-size`.** The run exits 3, and may only say that the
  response was incomplete.
- **Only some statuses are tried again,** for up to four calls in all. They are 408, 429, 500, 502, 503
  and 504, and a 507 whose Retry-After asks for a wait. Any other error status ends the run at once.
- **Memory depends on the entries.** All those after the shared one are held at once, and so are any
  heartbeats that lead up to it. With a million on each server, one run took 5 seconds and 1.4 GB, and
  other such logs took 1.9 GB. A decision for each adds about a second and 150 MB. An earlier plan at
  `--out` is read whole, which at that size adds another second.

## What the servers have to send

`GET URL/log?limit=N` returns the end of the log, and `GET URL/log?limit=N&before=P` the entries just
before position P, newest first. A page may be short. An empty one means that there's nothing older.

    {"server": "db-1", "entries": [
      {"position": 3, "hash": "261c", "parent": "6905", "request": "top-up-ann",
       "reads": ["accounts/ann"], "writes": {"accounts/ann": {"credit": 150}}}
    ]}

- `server` names the machine, and not its role.
- `position` counts up from 1, with no gaps.
- `hash` covers this entry and all those before it. `parent` is the previous entry's hash, if any.
- `request` is the customer's idempotency key, which a retry sends again. It's optional, and no two
  customers may share one.
- `reads` names every row that was looked up, even one that wasn't found.
- `writes` has each written row's new contents, or null if it was deleted. A page is refused if an
  object in it repeats a name, or it's over 10,000 levels deep, so send such contents as a string.

An entry is *shared* if both servers send it alike in all of those fields, from `position` on. A
*heartbeat* has no request, reads or writes.

## The verdicts

A stranded transaction *depends on* an earlier one if it read or wrote a row which that one wrote.
The first of these rules that fits gives its verdict:

1. If it's decided `redone`, it's **repeated**, and that entry is its retry. But it's **conflicting**
   (`done_twice`) if another of the new leader's entries since the shared one has its request.
2. **Repeated**, if the new leader has carried out its request since the shared entry, and no earlier
   stranded transaction has that request.
3. **Dropped**, if it's decided `drop`.
4. **Conflicting** (`request_reused`), if an earlier stranded transaction has the same request.
5. **Conflicting**, if any one of its rows has one of these causes:
   - `depends_on_conflict`: the row was written by a conflicting transaction, or by a repeated one
     that depends on a conflicting or dropped one, however indirectly.
   - `depends_on_dropped`: the row was written by a dropped transaction.
   - `retried_differently`: the row was last written by a repeated transaction, and its retry didn't
     write the same contents.
   - `written_since`: the new leader has written the row.
   - `read_since`: the transaction wrote the row, and the new leader has read it.

   If the retry did write the same contents, only the new leader's work after it counts for that row.
   An ignored row can only have the first two causes.
6. **Recoverable** otherwise.

If a transaction is decided `approve`, the new leader's work up to `seen_through` gives it no
`retried_differently`, `written_since` or `read_since`. If it's then recoverable, later transactions
can build on the rows that it writes. They gain nothing for a row that it only reads.

A replay mustn't undo a later transaction's retry. So if such a retry wrote a row that this transaction
writes and that isn't ignored, that's `written_since` even if an approval covers it, or an earlier
transaction shares it. There's one exception, for retries that came out of order: it doesn't count if
the write that this transaction builds on was retried after it, and left the same contents.

## The plan's fields

- `old_leader` and `new_leader` give each server's name and `last_position_examined`.
- `compared_back_to` is where the backward search stopped, and `last_shared_entry` is what it found.
  Older entries that were read only serve to check the hashes.
- `ignored` lists the `--ignore` prefixes in byte order, each once. It's left out if there are none.
- `stranded` lists the transactions in the order to replay them, or is null without a shared entry.
  Each has its `position`, `verdict`, `hash`, `request`, `reads` and `writes`. A conflicting one has
  `conflicts`, which name each cause, row and other transaction. A repeated one has `retry`, with the
  retry's position, the `differing_rows`, and whether the original `depends_on_conflict`, or on a drop.
  One that was decided has its `decision` and any `note`, whatever its verdict.
- `reads` and `writes` include ignored rows, and `differing_rows` doesn't. If several repeated
  transactions share a retry, one's `differing_rows` also leaves out a row that it didn't write and
  another of them did.

## What's proved, and what's only tested

`stet prove --thorough` checks the proofs, which cover every input. `stet test --thorough --scripts`
runs the tests in src/, and the scripts in test/, which try the built program over real sockets.

**Proved of the search** (src/fork.stet):
- Both servers sent the shared entry alike, no later position is shared, and nothing that was read
  from both differs before it.
- If none is shared, `compared_back_to` is the oldest position that was read from both.
- If each server answers from one log, in pages of any length:
  - What's kept from it is the end of that log, with nothing skipped.
  - If the two logs share an entry, however far back, a search that finishes finds the last one.
  - Heartbeats can't hide a difference, whatever their hashes are. If the logs differ at a position
    that both still have, no heartbeat in the run just after it is taken for the shared entry.
  - The search accepts both logs, as long as equal hashes do mean equal histories.

**Proved of the verdicts** (src/rules.stet and src/replay.stet):
- Each transaction gets exactly the verdict that the rules above give it. A row counts as ignored exactly
  when its name begins with one of the prefixes.
- Whatever is decided or ignored, a transaction that depends on a conflicting or dropped one, by
  however long a chain, is never recoverable.
- For each row that isn't ignored:
  - If a repeated transaction was the last to write the row, and its retry didn't leave the same
    contents, a transaction that then uses the row isn't recoverable without an approval.
  - If the recoverable transactions are replayed in order, after the new leader's work that was read,
    each that reads or writes the row, and wasn't itself approved, finds it as it was on the old leader.
  - A replay doesn't use the row if the new leader wrote it, or change it if the new leader read it,
    unless that work is excused by one of these:
    - An approval that covers it, for this transaction or an earlier recoverable one that wrote the row.
    - An earlier transaction's retry, at or after that work, which left the row as its original did.
  - A replay never overwrites what a later transaction's retry wrote there, unless the new leader
    already has.
- No recoverable transaction has a request that the new leader has carried out since the shared entry,
  or that an earlier stranded one has.
- Each cause of a conflict is true of the transaction that it names, and isn't excused by an approval.
  A request that's reused or done twice is named as such. Otherwise the causes name all the rows that
  stand in the way, and no others.

**Proved of the decisions** (src/decisions_file.stet and src/decisions.stet):
- They're read before the search begins. Once the list is decoded, sorting it by position loses and
  changes none. Reading the right file and passing that list on are only tested.
- Each applies only to the transaction with its position and hash. A `redone` names just the entry at
  `new_position`, and an approval covers just the entries up to `seen_through`.
- After the search, they're refused exactly when there's a shared entry and one doesn't fit the logs.

**Proved of the plan, before it's turned into JSON** (src/plan.stet and src/plan_rules.stet):
- It states the last position that was read from each server, and lists each of the old leader's
  positions after the shared entry exactly once. Without a shared entry, nothing is classified.
- Each transaction is shown with its own hash, request, reads and writes, ignored or not, as they were
  decoded from its page. Each row's contents are spelled as they were sent.
- Each has its verdict, judged against all of the new leader's work that was read after the shared
  entry, and any decision and note. A conflicting one has its causes. A repeated one has its retry,
  and exactly the `differing_rows` described above.
- `ignored` has just the prefixes that were given, in byte order and each once.
- The plan that goes to be written is the one made from this run's search, decisions and prefixes.

**Proved of saving** (src/plan_file.stet):
- The check on `--out` passes exactly when the new plan lists every transaction that was found in that
  file, and otherwise names the lowest position that would be lost. Finding them in the file, and
  making the check before each save, are only tested.

The proofs are about runs that finish. They don't rule out a crash, which leaves no new plan.

**Only tested:**
- The right server is asked for the right page over HTTP, the old leader first. A page is asked for
  again after a fault or a reply that's cut off.
- The pages and the decisions are decoded correctly, different spellings of the same contents count as
  the same, and the plan is written correctly as JSON.
- The message about a bad decision says what's wrong, and the order of the decisions doesn't matter.
- The summary is right, and so are the cause and transaction that are named when several are true of
  one row.
- The options, the tokens and the exit codes work as described. So does saving the plan, which is also
  tested under simulated faults and with two runs at once.

**Checked on every run:** each server's pages have no gap, and follow one chain of hashes. Where the two
servers have the same hash, they have the same entry there, and at each earlier position that was read
from both. Each server's pages have one name, which differs from the other's. It's proved that logs
which fail these checks give no plan.

**Taken on trust:**
- The servers' hashes stand for the history that wasn't read from both, and aren't computed again. If a
  hash doesn't cover the entries before it, a difference there can still be missed.
- `reads` and `writes` are complete. A transaction that scanned a range has to name something
  that an insert there also writes.
- A customer's retry has its original's `request`, and no other customer uses it. A retry
  without it isn't recognized, so its original can be called recoverable.
- An empty page means that there's nothing older.
- The entry that a `redone` names really did that work. Only `differing_rows` shows if it didn't.
- The ignored rows will be rebuilt, and a rebuild is enough. What a transaction worked out
  from an ignored row is replayed as it was. If each leader sold the last lamp, `--ignore stock/`
  makes the stranded sale recoverable.
