# Reviews

## 2027-01-08, at ebeba7a

One small bug, which ends a run with an error. No verdict was found that breaks the written rules.

### What was tried
All of it on the built program, against servers on the loopback address.
- 10,281 random failovers with decisions and prefixes, against a separate model of the rules and a
  replay. The verdicts, conflicting rows, `differing_rows`, reads and writes all matched.
- Odd contents: huge and nearly equal numbers, escapes, half a surrogate pair, and 10,000 levels.
  Odd prefixes, URLs and page sizes.
- Decisions that were cut short, doubled, piped or linked to `--out`, and a plan given as decisions.
- A page cut at every byte, plain and gzipped. Busy, redirecting and renamed servers, and both tokens.
- A full disk, two runs saving one plan, and a kill as the save began, which kept the earlier plan.
- A million entries a side: 6.5 s and 1.9 GB, where README.md has 1.4 GB. Somewhat larger entries
  took 10 s, and 29 s with 10,000 prefixes.

### Bug
**A 503 or 429 isn't tried again if its body is gzipped, has no length and is cut off.**
- Input: the old leader answers the first call with status 503 (or 429), `Connection: close` and
  `Content-Encoding: gzip`, with no length or chunks. It sends the first 20 bytes of a gzipped error
  page, and closes. It would answer every later call properly.
- Right answer: a second call, a plan and exit code 0. NOTES.md says that a call that fails or is
  turned away for now is made up to four times. That does happen with a 500 or 502, without gzip,
  or with a length or chunks.
- What it did: made one call, wrote no plan, and exited 3 with "can't read the log of the old leader:
  the newest page: the peer responded with 503". It does the same partway through a search.

### For the owner to decide
Each of these was seen, and could hurt a user, but may be what you want. Position 1 is shared.

1. **One real conflict on a busy ignored row holds back all the later work on it.** This is
   NOTES.md's open question. Old: 89 sales each read and write stock/a and write their own order, and
   the first also writes x. New: 2 writes x and stock/a. With `--ignore stock/`, all 89 conflict,
   though the ticket's words would make 88 recoverable. If the first is dropped, the 88 still
   conflict, even when each is approved. Should a dependency through an ignored row count?
2. **A second `--decisions` silently replaces the first,** while `--ignore` adds up. Old: 2 writes
   pay/1; 3 writes b. New: 2 writes pay/2. one.json says that 2 was redone at 2, and two.json drops 3.
   With `--decisions one.json --decisions two.json`, the exit code is 0 and 2 is recoverable, so it
   would be paid twice. Should that be refused, or the files be joined?
3. **Ignoring a row also ignores the check that it stood for.** The old leader sells the last lamp to
   Bob, and the new one to Cy, each leaving stock/a at 0. With `--ignore stock/`, Bob's order is
   recoverable, and no rebuild gives two lamps. Likewise a sale without a request, which the customer
   made again under a new order number, goes from conflicting to recoverable. Should the plan mark
   the transactions that are only recoverable because of `--ignore`?
4. **An approval can bring back what a customer canceled.** Old: 2 writes an order; 3 (request c)
   deletes it. New: 2 (request c) looks for it, and writes nothing. 2 conflicts by `read_since` alone.
   Approved through 2, it's recoverable and 3 is repeated, so the order is replayed and never deleted.
   Only 3's `differing_rows` shows it. Should an approval excuse a read by a later transaction's retry?
5. **Retries that arrive out of order let an older value win.** Old: 2 (request p) writes a=1; 3
   writes a=2; 4 (request q) writes a=3. New: q, and then p. 3 is recoverable and no row differs, so
   a ends at 2, where the old leader had 3. NOTES.md allows it. Should 3 conflict?
6. **A request can still be carried out twice,** in two ways that NOTES.md names. Old: 2 and 3 both
   have request p, and write pay/1 and pay/2. If 2 was replicated, 3 is recoverable. If neither was,
   and 3 is redone by an entry without a request, 2 is recoverable.
7. **A large shared retry can still make a huge plan.** One entry redoes 10,000 orders, and writes an
   audit row for each. Every order then lists all 10,000 in `differing_rows`, as the ticket's rule
   asks: a 2.2 GB plan and 7.2 GB of memory, growing with the square of the count. Should such rows
   be listed once?

The gaps that you've already settled behave as NOTES.md says. Swapped servers can give "Nothing is
stranded", as can hashes that don't cover their history. A request key that two customers share gets
one's lost write called repeated.

## 2027-01-08, at b8db626

A second look at the same code, where the review above didn't look. Two small bugs, which each end a
run with an error. No verdict was found that breaks the written rules. All of the above is still open.

### What was tried
All of it on the built program, against servers on the loopback address.
- An old leader's log that grew, was trimmed, wiped, rewound or replaced, after each call of a search.
  Later rounds after a replay, half a replay, a second failover, and the old leader's rejoining.
- HTTPS with trusted, untrusted and misnamed certificates. A token went only to its own server.
- Stalls, slow pages and Retry-After, in real time, up to and past the limits in NOTES.md, which held.
- Resets, dropped keep-alives, doubled replies, trailers, damaged gzip, unusual statuses and a proxy.
- 8,000 random pages with odd strings and spacing, half of them damaged. None caused a panic, all the
  undamaged ones were accepted, and every plan had the request, reads and writes that were sent.
- Positions up to 2^63 - 1. One entry with a million rows, a row with a million members, a number of
  20 million digits, and 100,000 pages of one entry: each took under 5 s.

### Bugs
In both, the logs are the demo's. The old leader answers with status 200 and `Connection: close`, with
no length or chunks. It closes its first reply after 90 bytes of the body, and sends later ones whole.

The right answer is a second call, a plan and exit code 0. NOTES.md says that a page that's cut off
counts as a failed call, which is made up to four times. That does happen with no proxy and no mark.

1. **A page that's cut off behind a proxy isn't asked for again.**
   - Input: `--old` leads to that server through Go's standard `httputil.NewSingleHostReverseProxy`,
     which passes the 90 bytes on as a complete reply. A server that sends them itself, in complete
     chunks or with a length of 90, gives the same result.
   - What it did: made one call, wrote no plan, and exited 3 with "can't read the log of the old
     leader: the newest page: must be JSON, but ends too soon". One such cut partway through a search
     ends that too.
2. **A page that's cut off isn't asked for again if it begins with a byte-order mark.**
   - Input: no proxy, and each page begins with the bytes EF BB BF. Whole, such a page is accepted.
   - What it did: the same as in 1. With another log, it exited 3 for a cut after any of 485 bytes.

### For the owner to decide
Each of these was seen, and could hurt a user, but may be what you want. Position 1 is shared. The
numbers go on from the list above.

8. **Running it again can replace the last copy of the lost writes.** A run with `--out plan.json`
   saves 10 stranded transactions. The old leader is then rewound and rejoins as a standby, as is usual
   after a failover. README.md says to run the tool again before replaying. That exits 0 with "Nothing
   is stranded", and the 10 are gone from plan.json as well as from the server. If instead the new
   leader has trimmed the shared entry from its log, the run exits 1, and also replaces the plan with
   one that lists nothing. Should such a plan be kept from replacing a fuller one, or README.md warn
   to leave the old leader alone and keep each round's plan?
9. **A decision names the new leader's work by position alone, so it outlives a second failover.** Old:
   2 writes a=1. db-2's 2 only reads a, and the reviewer approves through 2. Then db-3 takes over
   without that entry, and its own 2 writes a=9. With `--new` at db-3 and the same decisions, 2 is
   recoverable, so a replay overwrites work that nobody saw. Likewise a payment redone at db-2's 2 is
   called repeated by db-3's unrelated 2, and only `differing_rows` shows it. Should a decision also
   give the hash of the new leader's entry?
10. **A request that the new leader carried out twice isn't pointed out,** unless it's decided `redone`.
    NOTES.md allows it. Old: 2 (request p) writes pay/1. New: the customer's retry of p writes pay/2,
    and then a replay of p writes pay/1. The plan says "1 repeated, 0 recoverable, 0 conflicting", and
    names only the first. Should that be `done_twice` too?
11. **The summary counts a retry that did nothing as repeated.** NOTES.md allows it. Old: 2 (request p)
    writes pay/1. New: 2 (request p) writes nothing. The payment is lost, and the summary is again
    "1 repeated, 0 recoverable, 0 conflicting". Should it count the retries that have differing rows?
12. **A replay that stops halfway can turn the rest into conflicts.** Old: 2 (request p) reads price and
    writes an order; 3 writes price; 4 reads it. All are recoverable. Once 2 is replayed exactly, the
    next run has 3 conflict by `read_since`, naming that replay, and 4 with it. Should a retry's read
    count against a write that also came after its original?
13. **Some passing faults get one try.** Statuses 425, 507, 520, 522, 524 and 529 each end the run at
    once, though the message for 425 says "the peer is busy", and some proxies send 52x when a server
    is slow. Should every 5xx be tried again?
14. **A page over 1 GiB is only called "incomplete".** 1,000 entries of 1.1 MB exit 3 with "the response
    was incomplete". With `--page-size 100` they take 7 s. Should the message or README.md say so?

## The owner's answers, 2027-01-08

The three bugs above are fixed. So are points 2 and 8: a repeated option is refused, and so is a plan
that would lose a transaction of the one it replaces. On point 1, a dependency through an ignored row
still counts. The other points stand as the program has them.
