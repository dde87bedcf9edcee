// What people rely on when they replay the recoverable transactions. Only the prover uses this. It
// speaks of what the rows hold, and not of the rules that give the verdicts.
import ./classify { Verdict, classify }
import ./decisions { Choice, are_in_range }
import ./log { Entry, Row }
import ./rules

// What a row holds after these transactions, or none if it's still as it was at the shared entry.
spec fn contents(entries: [Entry], row: Row) -> Text? {
  last = entries.last() else return none
  last.wrote(row) else contents(entries[..entries.size - 1], row)
}

// What it holds on the new leader, after the recoverable ones among `verdicts` have been replayed.
spec fn replayed_contents(
  stranded: [Entry],
  later: [Entry],
  verdicts: [Verdict],
  row: Row,
) -> Text? {
  if verdicts.is_empty() { return contents(later, row) }
  last = verdicts.size - 1
  if verdicts[last] is :recoverable and stranded.get(last)?.wrote(row) is some(value) {
    return value
  }

  replayed_contents(stranded, later, verdicts[..last], row)
}

// When its turn comes, a recoverable transaction finds each of its rows as it did the first time,
// unless it was approved itself.
pub proof fn finds_its_rows_as_they_were(
  stranded: [Entry],
  later: [Entry],
  choices: [Choice],
  at: Size,
  row: Row,
) {
  require are_in_range(choices, stranded, later), at < stranded.size
  require rules.touches(stranded[at], row), not rules.is_approved(choices, at)
  claim if classify(stranded, later, choices) returns verdicts and verdicts[at] is :recoverable {
    replayed_contents(stranded, later, verdicts[..at], row) == contents(stranded[..at], row)
  }

  verdicts = classify(stranded, later, choices)
  if verdicts[at] is :recoverable {
    row_is_as_it_was(stranded, later, choices, verdicts, at, row)
  }
}

// No request is replayed twice, or replayed after the new leader has carried it out.
pub proof fn no_request_runs_twice(stranded: [Entry], later: [Entry], choices: [Choice], at: Size) {
  require are_in_range(choices, stranded, later), at < stranded.size
  claim if classify(stranded, later, choices)[at] is :recoverable
      and stranded[at].request is some(request) {
    every other in later + stranded[..at] { other.request != request }
  }
}

// If the row's last stranded writer is replayed, the row has its write. If that one was repeated,
// the row has its retry's, and no earlier writer is replayed over it, since the retry clashes with
// those.
proof fn row_is_as_it_was(
  stranded: [Entry],
  later: [Entry],
  choices: [Choice],
  verdicts: [Verdict],
  at: Int,
  row: Row,
) {
  require 0 <= at < stranded.size, verdicts.size == stranded.size
  require every each, verdict in verdicts {
    rules.all_hold(stranded, later, choices, verdicts[..each], verdict)
  }

  require verdicts[at] is :recoverable,
    rules.touches(stranded[at], row),
    not rules.is_approved(choices, at)
  claim replayed_contents(stranded, later, verdicts[..at], row) == contents(stranded[..at], row)

  prove rules.is_clear(stranded, later, choices, verdicts[..at], row)

  if stranded[..at].find_last_where(entry => entry.writes.has(row)) is some(writer) {
    last_write_stays(stranded[..at], row, writer + 1)
    replay_leaves_alone(stranded, later, verdicts[..at], row, writer + 1)
    if verdicts[writer] is :repeated(retry, _) {
      prove rules.last_base_writer(stranded, choices, verdicts[..at], row) == writer
      prove every earlier in 0..writer {
        not (verdicts[earlier] is :recoverable and stranded[earlier].writes.has(row))
      } by {
        if verdicts[earlier] is :recoverable and stranded[earlier].writes.has(row) {
          prove rules.is_clear(stranded, later, choices, verdicts[..earlier], row)
        }
      }

      replay_leaves_alone(stranded, later, verdicts[..at], row, 0)
      last_write_stays(later, row, retry + 1)
    }
  } else {
    last_write_stays(stranded[..at], row, 0)
    last_write_stays(later, row, 0)
  }
}

proof fn last_write_stays(entries: [Entry], row: Row, start: Int) {
  require 0 <= start <= entries.size,
    every at in start..entries.size { not entries[at].writes.has(row) }
  claim contents(entries, row) == contents(entries[..start], row)
}

proof fn replay_leaves_alone(
  stranded: [Entry],
  later: [Entry],
  verdicts: [Verdict],
  row: Row,
  start: Int,
) {
  require 0 <= start <= verdicts.size <= stranded.size
  require every at in start..verdicts.size {
    not (verdicts[at] is :recoverable and stranded[at].writes.has(row))
  }

  claim replayed_contents(stranded, later, verdicts, row)
    == replayed_contents(stranded, later, verdicts[..start], row)
}
