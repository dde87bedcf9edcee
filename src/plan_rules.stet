// What the plan promises. Only claims use this, and it calls none of the code that it
// judges.
import json { RawJson }
import ./classify { Conflict, Verdict }
import ./decisions { Choice, Decisions }
import ./failover { Failover }
import ./fork { Fork }
import ./ignored_rows { Prefix }
import ./log { Entry, Row }
import ./plan { Item, Reason, Retry }
import ./rules

pub spec fn lists_each_once(listed: [Prefix], given: [Prefix]) -> Bool {
  (every prefix in given { listed.has(prefix) })
    and (every prefix in listed { given.has(prefix) })
    and every at in 1..listed.size { listed[at - 1] < listed[at] }
}

// The verdicts are judged on all of each server's work since the shared entry.
pub spec fn failover_of(fork: Fork, choices: [Choice], ignored: [Prefix]) -> Failover {
  Failover { stranded: fork.stranded, later: fork.later, choices, ignored }
}

pub spec fn shows_all(
  items: [Item],
  failover: Failover,
  decisions: Decisions,
  verdicts: [Verdict],
) -> Bool {
  items.size == failover.stranded.size and items.size == verdicts.size and every at, item in items {
    shows_entry(item, failover.stranded[at])
      and shows_decision(item, decisions)
      and shows_verdict(item, verdicts[at])
      and shows_retry(item.retry, failover, verdicts, at)
  }
}

// The item is the whole of this transaction, and has nothing of another's.
pub spec fn shows_entry(item: Item, entry: Entry) -> Bool {
  item.position == entry.position
    and item.hash == entry.hash
    and item.request == entry.request
    and (every row: Row { item.reads.has(row) == entry.reads.has(row) })
    and shows_writes(item.writes, entry)
}

pub spec fn shows_writes(writes: Map<Row, RawJson>, entry: Entry) -> Bool {
  (every row, _ in writes { entry.writes.has(row) }) and every row, value in entry.writes {
    writes.get(row) is some(raw) and identical(raw, value.sent)
  }
}

pub spec fn shows_decision(item: Item, decisions: Decisions) -> Bool {
  decision = decisions.get(item.position) else return item.decision is none and item.note is none
  item.note == decision.note and match decision.action {
    :drop => item.decision is some(:drop)
    :redone(_) => item.decision is some(:redone)
    :approve(_) => item.decision is some(:approve)
  }
}

pub spec fn shows_verdict(item: Item, verdict: Verdict) -> Bool {
  match verdict {
    :recoverable => item.verdict is :recoverable and item.conflicts is none
    :dropped => item.verdict is :dropped and item.conflicts is none
    :repeated(_, _) => item.verdict is :repeated and item.conflicts is none
    :conflicting(conflicts) => item.verdict is :conflicting
      and item.conflicts is some(reasons)
      and reasons.size == conflicts.size
      and every at, reason in reasons { shows_conflict(reason, conflicts[at]) }
  }
}

// A row differs if the two didn't leave it alike, unless it's ignored or only another original's.
pub spec fn shows_retry(shown: Retry?, failover: Failover, verdicts: [Verdict], at: Int) -> Bool {
  some(:repeated(index, is_held_back)) = verdicts.get(at) else return shown is none
  original = failover.stranded.get(at) else return false
  redo = failover.later.get(index) else return false
  shown is some(retry)
    and retry.new_position == redo.position
    and retry.depends_on_conflict == is_held_back
    and every row: Row {
      retry.differing_rows.has(row)
        == (original.wrote(row) != redo.wrote(row)
          and not rules.is_ignored(failover.ignored, row)
          and (original.writes.has(row) or not an_original_wrote(failover, verdicts, index, row)))
    }
}

// Whether a repeated transaction whose retry is failover.later[retry] wrote this row.
pub spec fn an_original_wrote(
  failover: Failover,
  verdicts: [Verdict],
  retry: Int,
  row: Row,
) -> Bool {
  any at, verdict in verdicts {
    verdict is :repeated(index, _)
      and index == retry
      and at < failover.stranded.size
      and failover.stranded[at].writes.has(row)
  }
}

spec fn shows_conflict(reason: Reason, conflict: Conflict) -> Bool {
  match conflict {
    :written_since(row, position) => says(reason, "written_since", row, none, position)
    :read_since(row, position) => says(reason, "read_since", row, none, position)
    :depends_on_conflict(row, position) => says(reason, "depends_on_conflict", row, position, none)
    :depends_on_dropped(row, position) => says(reason, "depends_on_dropped", row, position, none)
    :retried_differently(row, position) => says(reason, "retried_differently", row, position, none)
    :done_twice(position) => says(reason, "done_twice", none, none, position)
    :request_reused(position) => says(reason, "request_reused", none, position, none)
  }
}

spec fn says(reason: Reason, cause: Str, row: Row?, on_old: Int?, on_new: Int?) -> Bool {
  reason.cause == cause
    and reason.row == row
    and reason.old_position == on_old
    and reason.new_position == on_new
}
