// What people rely on when they replay the recoverable transactions. Only the prover uses this. It
// speaks of what the rows hold, and not of the rules that give the verdicts. An ignored row
// will be rebuilt, so nothing is promised of it.
import ./classify { Verdict, classify }
import ./decisions { Choice, are_in_range }
import ./ignored_rows { Prefix }
import ./log { Entry, Row }
import ./rules

// What a row holds after these transactions, or none if it's still as it was at the shared entry.
spec fn contents(entries: [Entry], row: Row) -> Text? {
  last = entries.last() else return none
  last.wrote(row) else contents(entries[..entries.size - 1], row)
}

// What it holds on the new leader, after the recoverable ones among `verdicts` have been replayed.
spec fn replayed_contents(
  stranded: [Entry],
  later: [Entry],
  verdicts: [Verdict],
  row: Row,
) -> Text? {
  if verdicts.is_empty() { return contents(later, row) }
  last = verdicts.size - 1
  if verdicts[last] is :recoverable and stranded.get(last)?.wrote(row) is some(value) {
    return value
  }

  replayed_contents(stranded, later, verdicts[..last], row)
}

// When its turn comes, a recoverable transaction finds each of its rows as it did the first time,
// unless it was approved itself.
pub proof fn finds_its_rows_as_they_were(
  stranded: [Entry],
  later: [Entry],
  choices: [Choice],
  ignored: [Prefix],
  at: Size,
  row: Row,
) {
  require are_in_range(choices, stranded, later), at < stranded.size
  require rules.touches(stranded[at], row), not rules.is_approved(choices, at)
  require not rules.is_ignored(ignored, row)
  claim if classify(stranded, later, choices, ignored) returns verdicts
      and verdicts[at] is :recoverable {
    replayed_contents(stranded, later, verdicts[..at], row) == contents(stranded[..at], row)
  }

  verdicts = classify(stranded, later, choices, ignored)
  if verdicts[at] is :recoverable {
    row_is_as_it_was(stranded, later, choices, ignored, verdicts, at, row)
  }
}

// No request is replayed twice, or replayed after the new leader has carried it out.
pub proof fn no_request_runs_twice(
  stranded: [Entry],
  later: [Entry],
  choices: [Choice],
  ignored: [Prefix],
  at: Size,
) {
  require are_in_range(choices, stranded, later), at < stranded.size
  claim if classify(stranded, later, choices, ignored)[at] is :recoverable
      and stranded[at].request is some(request) {
    every other in later + stranded[..at] { other.request != request }
  }
}

// A replay only overwrites a later transaction's retry if the new leader has already done so.
pub proof fn no_retry_is_undone(
  stranded: [Entry],
  later: [Entry],
  choices: [Choice],
  ignored: [Prefix],
  at: Size,
  original: Size,
  row: Row,
) {
  require are_in_range(choices, stranded, later), at < original < stranded.size
  require stranded[at].writes.has(row)
  require not rules.is_ignored(ignored, row)
  claim if classify(stranded, later, choices, ignored) returns verdicts
      and verdicts[at] is :recoverable
      and verdicts[original] is :repeated(retry, _)
      and later[retry].writes.has(row) {
    any newer in retry + 1..later.size { later[newer].writes.has(row) }
  }

  verdicts = classify(stranded, later, choices, ignored)
  if verdicts[at] is :recoverable
      and verdicts[original] is :repeated(retry, _)
      and later[retry].writes.has(row) {
    retry_was_overwritten(stranded, later, choices, ignored, verdicts, at, retry, row)
  }
}

// A replay only goes against work that its own approval didn't see if an earlier writer of that row
// has dealt with it: by an approval that did see it, or by a retry that's no older than that work.
pub proof fn unseen_work_is_not_excused(
  stranded: [Entry],
  later: [Entry],
  choices: [Choice],
  ignored: [Prefix],
  at: Size,
  work: Size,
  row: Row,
) {
  require are_in_range(choices, stranded, later), at < stranded.size, work < later.size
  require rules.clashes_on(stranded[at], later[work], row)
  require not rules.is_ignored(ignored, row)
  claim if classify(stranded, later, choices, ignored) returns verdicts
      and verdicts[at] is :recoverable {
    is_dealt_with(stranded, later, choices, verdicts, at, work, row)
  }

  verdicts = classify(stranded, later, choices, ignored)
  if verdicts[at] is :recoverable {
    work_was_dealt_with(stranded, later, choices, ignored, verdicts, at, work, row)
  }
}

spec fn is_dealt_with(
  stranded: [Entry],
  later: [Entry],
  choices: [Choice],
  verdicts: [Verdict],
  at: Int,
  work: Int,
  row: Row,
) -> Bool {
  has_seen(choices, at, work) or any writer, verdict in verdicts {
    writer < at and stranded.get(writer)?.wrote(row) is some(value) and match verdict {
      :recoverable => has_seen(choices, writer, work)
      :repeated(retry, _) => retry >= work and later.get(retry)?.wrote(row) == value
      :conflicting(_) | :dropped => false
    }
  }
}

spec fn has_seen(choices: [Choice], at: Int, work: Int) -> Bool {
  choices.get(at) is some(:approve(seen)) and work < seen
}

// ## Lemmas

spec fn follow_the_rules(
  stranded: [Entry],
  later: [Entry],
  choices: [Choice],
  ignored: [Prefix],
  verdicts: [Verdict],
) -> Bool {
  verdicts.size == stranded.size and every at, verdict in verdicts {
    rules.all_hold(stranded, later, choices, ignored, verdicts[..at], verdict)
  }
}

proof fn retry_was_overwritten(
  stranded: [Entry],
  later: [Entry],
  choices: [Choice],
  ignored: [Prefix],
  verdicts: [Verdict],
  at: Int,
  retry: Int,
  row: Row,
) {
  require 0 <= at < stranded.size, follow_the_rules(stranded, later, choices, ignored, verdicts)
  require verdicts[at] is :recoverable, rules.would_undo(stranded, later, choices, at, retry, row)
  require not rules.is_ignored(ignored, row)
  claim any newer in retry + 1..later.size { later[newer].writes.has(row) }
  decreases at

  if rules.last_base_writer(stranded, choices, verdicts[..at], row) is some(writer)
      and verdicts[writer] is :recoverable {
    retry_was_overwritten(stranded, later, choices, ignored, verdicts, writer, retry, row)
  }
}

proof fn work_was_dealt_with(
  stranded: [Entry],
  later: [Entry],
  choices: [Choice],
  ignored: [Prefix],
  verdicts: [Verdict],
  at: Int,
  work: Int,
  row: Row,
) {
  require 0 <= at < stranded.size, follow_the_rules(stranded, later, choices, ignored, verdicts)
  require 0 <= work < later.size, rules.clashes_on(stranded[at], later[work], row)
  require verdicts[at] is :recoverable
  require not rules.is_ignored(ignored, row)
  claim is_dealt_with(stranded, later, choices, verdicts, at, work, row)
  decreases at

  if rules.last_base_writer(stranded, choices, verdicts[..at], row) is some(writer)
      and verdicts[writer] is :recoverable {
    work_was_dealt_with(stranded, later, choices, ignored, verdicts, writer, work, row)
  }
}

// If the row's last stranded writer is replayed, the row has its write. If that one was repeated,
// the row has its retry's, and no earlier writer is replayed over it, since that would undo it.
proof fn row_is_as_it_was(
  stranded: [Entry],
  later: [Entry],
  choices: [Choice],
  ignored: [Prefix],
  verdicts: [Verdict],
  at: Int,
  row: Row,
) {
  require 0 <= at < stranded.size, follow_the_rules(stranded, later, choices, ignored, verdicts)
  require verdicts[at] is :recoverable,
    rules.touches(stranded[at], row),
    not rules.is_approved(choices, at)
  require not rules.is_ignored(ignored, row)
  claim replayed_contents(stranded, later, verdicts[..at], row) == contents(stranded[..at], row)

  prove rules.is_clear(stranded, later, choices, verdicts[..at], row)

  if stranded[..at].find_last_where(entry => entry.writes.has(row)) is some(writer) {
    last_write_stays(stranded[..at], row, writer + 1)
    replay_leaves_alone(stranded, later, verdicts[..at], row, writer + 1)
    if verdicts[writer] is :repeated(retry, _) {
      prove rules.last_base_writer(stranded, choices, verdicts[..at], row) == writer
      prove every earlier in 0..writer {
        not (verdicts[earlier] is :recoverable and stranded[earlier].writes.has(row))
      } by {
        if verdicts[earlier] is :recoverable and stranded[earlier].writes.has(row) {
          prove rules.is_clear(stranded, later, choices, verdicts[..earlier], row)
        }
      }

      replay_leaves_alone(stranded, later, verdicts[..at], row, 0)
      last_write_stays(later, row, retry + 1)
    }
  } else {
    last_write_stays(stranded[..at], row, 0)
    last_write_stays(later, row, 0)
  }
}

proof fn last_write_stays(entries: [Entry], row: Row, start: Int) {
  require 0 <= start <= entries.size,
    every at in start..entries.size { not entries[at].writes.has(row) }
  claim contents(entries, row) == contents(entries[..start], row)
}

proof fn replay_leaves_alone(
  stranded: [Entry],
  later: [Entry],
  verdicts: [Verdict],
  row: Row,
  start: Int,
) {
  require 0 <= start <= verdicts.size <= stranded.size
  require every at in start..verdicts.size {
    not (verdicts[at] is :recoverable and stranded[at].writes.has(row))
  }

  claim replayed_contents(stranded, later, verdicts, row)
    == replayed_contents(stranded, later, verdicts[..start], row)
}
