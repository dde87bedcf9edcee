// What people rely on when they replay the recoverable transactions. Only the prover uses this. It
// speaks of what the rows hold, and not of the rules that give the verdicts. An ignored row
// will be rebuilt, so nothing is promised of it.
import ./classify { Verdict, classify }
import ./failover { Failover }
import ./log { Entry, Row }
import ./rules

// What a row holds after these transactions, or none if it's still as it was at the shared entry.
spec fn contents(entries: [Entry], row: Row) -> Text? {
  last = entries.last() else return none
  last.wrote(row) else contents(entries[..entries.size - 1], row)
}

// What it holds on the new leader, after the recoverable ones among `verdicts` have been replayed.
spec fn replayed_contents(failover: Failover, verdicts: [Verdict], row: Row) -> Text? {
  if verdicts.is_empty() { return contents(failover.later, row) }
  last = verdicts.size - 1
  if verdicts[last] is :recoverable and failover.stranded.get(last)?.wrote(row) is some(value) {
    return value
  }

  replayed_contents(failover, verdicts[..last], row)
}

// When its turn comes, a recoverable transaction finds each of its rows as it did the first time,
// unless it was approved itself.
pub proof fn finds_its_rows_as_they_were(failover: Failover, at: Size, row: Row) {
  require failover.has_valid_choices(), at < failover.stranded.size
  require rules.touches(failover.stranded[at], row), not rules.is_approved(failover, at)
  require not rules.is_ignored(failover.ignored, row)
  claim if classify(failover) returns verdicts and verdicts[at] is :recoverable {
    replayed_contents(failover, verdicts[..at], row) == contents(failover.stranded[..at], row)
  }

  verdicts = classify(failover)
  if verdicts[at] is :recoverable { row_is_as_it_was(failover, verdicts, at, row) }
}

// No request is replayed twice, or replayed after the new leader has carried it out.
pub proof fn no_request_runs_twice(failover: Failover, at: Size) {
  require failover.has_valid_choices(), at < failover.stranded.size
  claim if classify(failover)[at] is :recoverable
      and failover.stranded[at].request is some(request) {
    every other in failover.later + failover.stranded[..at] { other.request != request }
  }
}

// A replay only overwrites a later transaction's retry if the new leader has already done so.
pub proof fn no_retry_is_undone(failover: Failover, at: Size, original: Size, row: Row) {
  require failover.has_valid_choices(), at < original < failover.stranded.size
  require failover.stranded[at].writes.has(row)
  require not rules.is_ignored(failover.ignored, row)
  claim if classify(failover) returns verdicts
      and verdicts[at] is :recoverable
      and verdicts[original] is :repeated(retry, _)
      and failover.later[retry].writes.has(row) {
    any newer in retry + 1..failover.later.size { failover.later[newer].writes.has(row) }
  }

  verdicts = classify(failover)
  if verdicts[at] is :recoverable
      and verdicts[original] is :repeated(retry, _)
      and failover.later[retry].writes.has(row) {
    retry_was_overwritten(failover, verdicts, at, retry, row)
  }
}

// A replay only goes against work that its own approval didn't see if an earlier writer of that row
// has dealt with it: by an approval that did see it, or by a retry that's no older than that work.
pub proof fn unseen_work_is_not_excused(failover: Failover, at: Size, work: Size, row: Row) {
  require failover.has_valid_choices(), at < failover.stranded.size, work < failover.later.size
  require rules.clashes_on(failover.stranded[at], failover.later[work], row)
  require not rules.is_ignored(failover.ignored, row)
  claim if classify(failover) returns verdicts and verdicts[at] is :recoverable {
    is_dealt_with(failover, verdicts, at, work, row)
  }

  verdicts = classify(failover)
  if verdicts[at] is :recoverable { work_was_dealt_with(failover, verdicts, at, work, row) }
}

spec fn is_dealt_with(
  failover: Failover,
  verdicts: [Verdict],
  at: Int,
  work: Int,
  row: Row,
) -> Bool {
  has_seen(failover, at, work) or any writer, verdict in verdicts {
    writer < at and failover.stranded.get(writer)?.wrote(row) is some(value) and match verdict {
      :recoverable => has_seen(failover, writer, work)
      :repeated(retry, _) => retry >= work and failover.later.get(retry)?.wrote(row) == value
      :conflicting(_) | :dropped => false
    }
  }
}

spec fn has_seen(failover: Failover, at: Int, work: Int) -> Bool {
  failover.choices.get(at) is some(:approve(seen)) and work < seen
}

// ## Lemmas

spec fn follow_the_rules(failover: Failover, verdicts: [Verdict]) -> Bool {
  verdicts.size == failover.stranded.size
    and every at, verdict in verdicts { rules.all_hold(failover, verdicts[..at], verdict) }
}

proof fn retry_was_overwritten(
  failover: Failover,
  verdicts: [Verdict],
  at: Int,
  retry: Int,
  row: Row,
) {
  require 0 <= at < failover.stranded.size, follow_the_rules(failover, verdicts)
  require verdicts[at] is :recoverable, rules.would_undo(failover, at, retry, row)
  require not rules.is_ignored(failover.ignored, row)
  claim any newer in retry + 1..failover.later.size { failover.later[newer].writes.has(row) }
  decreases at

  if rules.last_base_writer(failover, verdicts[..at], row) is some(writer)
      and verdicts[writer] is :recoverable {
    retry_was_overwritten(failover, verdicts, writer, retry, row)
  }
}

proof fn work_was_dealt_with(
  failover: Failover,
  verdicts: [Verdict],
  at: Int,
  work: Int,
  row: Row,
) {
  require 0 <= at < failover.stranded.size, follow_the_rules(failover, verdicts)
  require 0 <= work < failover.later.size,
    rules.clashes_on(failover.stranded[at], failover.later[work], row)
  require verdicts[at] is :recoverable
  require not rules.is_ignored(failover.ignored, row)
  claim is_dealt_with(failover, verdicts, at, work, row)
  decreases at

  if rules.last_base_writer(failover, verdicts[..at], row) is some(writer)
      and verdicts[writer] is :recoverable {
    work_was_dealt_with(failover, verdicts, writer, work, row)
  }
}

// If the row's last stranded writer is replayed, the row has its write. If that one was repeated,
// the row has its retry's, and no earlier writer is replayed over it, since that would undo it.
proof fn row_is_as_it_was(failover: Failover, verdicts: [Verdict], at: Int, row: Row) {
  require 0 <= at < failover.stranded.size, follow_the_rules(failover, verdicts)
  require verdicts[at] is :recoverable,
    rules.touches(failover.stranded[at], row),
    not rules.is_approved(failover, at)
  require not rules.is_ignored(failover.ignored, row)
  claim replayed_contents(failover, verdicts[..at], row) == contents(failover.stranded[..at], row)

  prove rules.is_clear(failover, verdicts[..at], row)

  if failover.stranded[..at].find_last_where(entry => entry.writes.has(row)) is some(writer) {
    last_write_stays(failover.stranded[..at], row, writer + 1)
    replay_leaves_alone(failover, verdicts[..at], row, writer + 1)
    if verdicts[writer] is :repeated(retry, _) {
      prove rules.last_base_writer(failover, verdicts[..at], row) == writer
      prove every earlier in 0..writer {
        not (verdicts[earlier] is :recoverable and failover.stranded[earlier].writes.has(row))
      } by {
        if verdicts[earlier] is :recoverable and failover.stranded[earlier].writes.has(row) {
          prove rules.is_clear(failover, verdicts[..earlier], row)
        }
      }

      replay_leaves_alone(failover, verdicts[..at], row, 0)
      last_write_stays(failover.later, row, retry + 1)
    }
  } else {
    last_write_stays(failover.stranded[..at], row, 0)
    last_write_stays(failover.later, row, 0)
  }
}

proof fn last_write_stays(entries: [Entry], row: Row, start: Int) {
  require 0 <= start <= entries.size,
    every at in start..entries.size { not entries[at].writes.has(row) }
  claim contents(entries, row) == contents(entries[..start], row)
}

proof fn replay_leaves_alone(failover: Failover, verdicts: [Verdict], row: Row, start: Int) {
  require 0 <= start <= verdicts.size <= failover.stranded.size
  require every at in start..verdicts.size {
    not (verdicts[at] is :recoverable and failover.stranded[at].writes.has(row))
  }

  claim replayed_contents(failover, verdicts, row)
    == replayed_contents(failover, verdicts[..start], row)
}
