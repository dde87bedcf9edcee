// Finds the retries of later transactions that a replay could undo.
//
// A retry's write usually stops a replay just as any other write does. It's only at risk if a
// decision could set it aside, so a first round has none to look at.
import ./decisions { Choice }
import ./failover { Failover }
import ./log { Entry, Row }
import ./retries { Match }

// Leads from a transaction that could be replayed, and a row that it writes, to the last retry at
// risk that wrote the row too.
pub type RetriesAtRisk = Map<Size, Map<Row, Size>>

// Whether an approval covers later[retry], or a `redone` may have given it a second original.
spec fn may_be_set_aside(choices: [Choice], retry: Size) -> Bool {
  any choice in choices {
    choice == :redone(retry) or (choice is :approve(seen) and retry < seen)
  }
}

// Whether later[retry] is the retry of a stranded transaction from index `start` on.
spec fn is_retry_from(matches: [Match], start: Int, retry: Size) -> Bool {
  any at, found in matches { at >= start and found == :retried(retry) }
}

// Whether `last` is one of those retries that wrote this row, and no newer one is at risk.
spec fn is_last_retry(
  failover: Failover,
  matches: [Match],
  start: Int,
  row: Row,
  last: Size?,
) -> Bool {
  later = failover.later
  (if last is some(retry) {
    retry < later.size and later[retry].writes.has(row) and is_retry_from(matches, start, retry)
  })
    and every at, found in matches {
      if at >= start
          and found is :retried(retry)
          and retry < later.size
          and later[retry].writes.has(row)
          and may_be_set_aside(failover.choices, retry) {
        last is some(newest) and newest >= retry
      }
    }
}

pub spec fn lists_retries_at_risk(
  at_risk: RetriesAtRisk,
  failover: Failover,
  matches: [Match],
  at: Size,
) -> Bool {
  entry = failover.stranded.get(at) else return false
  matches.get(at) is not some(:unmatched) or every row, _ in entry.writes {
    is_last_retry(failover, matches, at + 1, row, at_risk.get(at)?.get(row))
  }
}

// Returns how many of the new leader's entries there are up to the last one that a decision names.
fn reach_of(choices: [Choice]) -> Int {
  claim every retry: Size {
    if may_be_set_aside(choices, retry) { retry < result }
  }

  var reach = 0
  for choice in choices {
    match choice {
      :approve(seen) => reach = max(reach, seen)
      :redone(retry) => reach = max(reach, retry + 1)
      :undecided | :drop => {}
    }
  }

  reach
}

fn note_if_later(edit index: Map<Row, Size>, entry: Entry, at: Size) {
  claim every row: Row {
    index.get(row)
      == if entry.writes.has(row) {
        some(max((old index).get(row) else at, at))
      } else {
        (old index).get(row)
      }
  }

  for row, _ in entry.writes {
    edit last = index.get_or_insert(row, at)
    last = max(last, at)
  }
}

fn only_rows_written(index: Map<Row, Size>, entry: Entry) -> Map<Row, Size> {
  claim every row, _ in entry.writes { result.get(row) == index.get(row) }

  var kept = Map<Row, Size>()
  for row, _ in entry.writes {
    if index.get(row) is some(at) { kept[row] = at }
  }

  kept
}

pub fn find_retries_at_risk(failover: Failover, matches: [Match]) -> RetriesAtRisk {
  require matches.size == failover.stranded.size
  claim every at, _ in matches { lists_retries_at_risk(result, failover, matches, at) }

  reach = reach_of(failover.choices)
  var at_risk: RetriesAtRisk = Map()
  var last_retries = Map<Row, Size>(), is_noted = List.filled(failover.later.size, false)
  for at, found in reverse matches {
    invariant every row: Row {
      is_last_retry(failover, matches, at, row, last_retries.get(row))
    }

    invariant every retry, was_noted in is_noted {
      if was_noted { is_retry_from(matches, at, retry) }
    }

    invariant every done, _ in at_risk { done >= at }
    invariant every done in at..matches.size {
      lists_retries_at_risk(at_risk, failover, matches, done)
    }

    if found is :unmatched and not last_retries.is_empty() {
      rows = only_rows_written(last_retries, failover.stranded[at])
      if not rows.is_empty() { at_risk[at] = rows }
    }

    // Many transactions may share one large retry, so its rows are only visited once.
    if found is :retried(retry) and retry < reach and not is_noted[retry] {
      note_if_later(edit last_retries, failover.later[retry], retry)
      is_noted[retry] = true
    }
  }

  at_risk
}
