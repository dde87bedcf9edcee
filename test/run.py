#!/usr/bin/env python3
# Runs the built program, $PROGRAM, over real sockets: on the demo, on long logs and on very large
# transactions. An argument sets the length of the long logs.
import json
import os
import pathlib
import shlex
import sys

from harness import LATER, SHARED, STRANDED, chain, run_program, servers, transaction


def write_decisions(entries, decisions):
    listed = []
    for at, fields in decisions.items():
        entry = json.loads(entries[at])
        listed.append({"position": entry["position"], "hash": entry["hash"], **fields})
    pathlib.Path("decisions.json").write_text(json.dumps(listed))


def last_plan():
    return json.loads(pathlib.Path("plan.json").read_text())


def review(stranded, later, shared=SHARED, decisions=None, ignored=()):
    """`decisions` leads from an index into `stranded` to that decision's own fields."""
    pathlib.Path("plan.json").unlink(missing_ok=True)  # It may list another log's transactions.
    options = ["--out", "plan.json"] + [f"--ignore={prefix}" for prefix in ignored]
    if decisions:
        write_decisions(chain(shared + stranded)[len(shared):], decisions)
        options += ["--decisions", "decisions.json"]
    with servers(shared + stranded, shared + later) as server:
        done = run_program(server, shlex.join(options), timeout=300)
    assert done.returncode == 0, done.stderr

    plan = last_plan()
    assert plan["last_shared_entry"]["position"] == len(shared)
    assert plan["old_leader"]["last_position_examined"] == len(shared) + len(stranded)
    assert plan["new_leader"]["last_position_examined"] == len(shared) + len(later)
    assert [transaction(item.get("request"), item["reads"], item["writes"]) for item in plan["stranded"]] == stranded
    return [item["verdict"] for item in plan["stranded"]]


assert review(STRANDED, LATER) == ["repeated", "recoverable", "conflicting", "conflicting"]

# README.md's second round.
decisions = {2: {"decision": "drop", "note": "refunded"}, 3: {"decision": "drop"}}
assert review(STRANDED, LATER, decisions=decisions) == ["repeated", "recoverable", "dropped", "dropped"]

# README.md's ignored rows.
assert review(STRANDED, LATER, ignored=["stock/", "sessions/"]) == ["repeated"] + ["recoverable"] * 3
assert last_plan()["ignored"] == ["sessions/", "stock/"]

# Every third request is retried, and every third is a link in one long chain from a conflict.
length = int(sys.argv[1]) if len(sys.argv) > 1 else 60_000
stranded, later = [], [transaction("first", [], {"chain/0": 0})]
for n in range(length // 3):
    payment = transaction(f"pay-{n}", [f"accounts/{n}"], {f"accounts/{n}": {"credit": n}})
    stranded.append(payment)
    stranded.append(transaction(f"note-{n}", [f"accounts/{n}"], {f"notes/{n}": "paid"}))
    stranded.append(transaction(f"link-{n}", [f"chain/{n}"], {f"chain/{n + 1}": n}))
    later += [payment] + [transaction(f"visit-{n}-{k}", ["menu"], {f"visits/{n}": k}) for k in range(2)]
assert review(stranded, later) == ["repeated", "recoverable", "conflicting"] * (length // 3)
assert review(stranded, later, ignored=["chain/"]) == ["repeated", "recoverable", "recoverable"] * (length // 3)

# Every transaction is decided, and all write one row. The first half were redone, in reverse order.
half = length // 2
stranded = [transaction(f"sale-{n}", ["total"], {"total": n}) for n in range(2 * half)]
later = [transaction(None, [], {"total": n}) for n in reversed(range(half))]
last = len(SHARED) + half
redone = [{"decision": "redone", "new_position": last - n} for n in range(half)]
approved = [{"decision": "approve", "seen_through": last}] * half
assert review(stranded, later, decisions=dict(enumerate(redone + approved))) == ["repeated"] * half + ["recoverable"] * half

# If it's the second half that were redone, replaying the first would undo them.
assert review(stranded, later, decisions=dict(enumerate(approved + redone))) == ["conflicting"] * half + ["repeated"] * half

# One entry redid them all, and wrote one row more. Only that one differs, so the plan stays small.
stranded = [transaction(None, [], {f"orders/{n}": n}) for n in range(half)]
later = [transaction(None, [], {"audit": 1} | {f"orders/{n}": n for n in range(half)})]
redone = [{"decision": "redone", "new_position": len(SHARED) + 1}] * half
assert review(stranded, later, decisions=dict(enumerate(redone))) == ["repeated"] * half
assert all(item["retry"]["differing_rows"] == ["audit"] for item in last_plan()["stranded"])

# The database was idle before the failover, so the search reads back through all of its heartbeats.
idle = SHARED + [transaction(None, [], {})] * length
assert review(STRANDED, LATER, idle) == ["repeated", "recoverable", "conflicting", "conflicting"]

# Each of these is larger than a usual limit on a response, and the last conflicts on one row only.
rows = {f"photos/{n}": "x" * 200 for n in range(100_000)}
stranded = [transaction("import", [], rows), transaction("edit", list(rows), {"stock/lamp": None})]
assert review(stranded, [LATER[0], stranded[0]]) == ["repeated", "conflicting"]


def cpu_seconds(stranded, later):
    before = os.times().children_user
    review(stranded, LATER + later)
    return os.times().children_user - before


# Many small transactions that are built on a large one take about as long as the two do apart,
# whichever part of it is large and whatever its verdict is.
text = "x" * 8_000_000
small = [transaction(None, ["row"], {})] * 30_000
small_seconds = cpu_seconds(small, [])
names = [f"rows/{n}" for n in range(30_000)]
for part, large in {
    "contents": transaction("upload", [], {"row": text + "a"}),
    "request": transaction(text, [], {"row": 1}),
    "rows": transaction("upload", names, dict.fromkeys(names + ["row"], 1)),
}.items():
    for outcome, later in {
        "left alone": [],
        "overwritten": [transaction(None, [], {"row": 2})],
        "retried": [large],
        "retried differently": [{**large, "writes": {"row": text + "b"}}],
    }.items():
        apart = cpu_seconds([large], later) + small_seconds
        together = cpu_seconds([large] + small, later)
        assert together < 3 * apart + 0.5, f"{part}, {outcome}: {together:.1f} s, and {apart:.1f} s apart"
