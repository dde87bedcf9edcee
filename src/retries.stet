// Finds each stranded transaction's retry. That depends on no verdict, so it's done for all of them
// before any is judged.
import ./decisions { Choice }
import ./failover { Failover }
import ./later_work { LaterWork, lists_requests }
import ./log { Entry, Row }
import ./rules

// `retry` and `other` are indexes into the new leader's later work, and `earlier` into the stranded
// work.
pub type Match = retried(retry: Size) | reused(earlier: Size) | done_twice(other: Size) | unmatched

pub spec fn is_match(failover: Failover, at: Int, found: Match) -> Bool {
  entry = failover.stranded.get(at) else return false
  match found {
    :retried(retry) => rules.is_retry(failover, at, retry)
    :done_twice(other) => rules.is_first_duplicate(failover, at, other)
    :reused(earlier) => rules.is_reused(failover, at)
      and earlier < at
      and rules.same_request(entry, failover.stranded[earlier])
    :unmatched => failover.choices.get(at) is not some(:redone(_))
      and not rules.is_reused(failover, at)
      and every other in failover.later { not rules.same_request(entry, other) }
  }
}

// `requests` has those of the stranded transactions before this one.
fn match_of(entry: Entry, choice: Choice, requests: Map<Text, Size>, later: LaterWork) -> Match {
  if choice is :redone(retry) {
    if entry.request is some(request) and later.other_use(request, retry) is some(other) {
      return :done_twice(other)
    }

    return :retried(retry)
  }

  request = entry.request else return :unmatched

  // This may be a duplicate, or a second step that no retry stands for. Only a person can tell.
  if requests.get(request) is some(earlier) { return :reused(earlier) }
  if later.retry_of(request) is some(retry) { :retried(retry) } else { :unmatched }
}

pub fn match_all(failover: Failover, later: LaterWork) -> List<Match> {
  proved require failover.has_valid_choices() and identical(later.entries, failover.later)
  claim result.size == failover.stranded.size
  claim every at, found in result { is_match(failover, at, found) }

  var matches = List<Match>(), requests = Map<Text, Size>()
  for at, entry in failover.stranded {
    invariant lists_requests(requests, failover.stranded[..at])

    matches.push(match_of(entry, failover.choices[at], requests, later))
    if entry.request is some(request) { requests[request] = at }
  }

  matches
}

// ## The retries that a replay could undo

// Whether later[retry] is the retry of a stranded transaction from index `start` on.
spec fn is_retry_from(matches: [Match], start: Int, retry: Size) -> Bool {
  any at, found in matches { at >= start and found == :retried(retry) }
}

// Whether `last` is the last of those retries that wrote this row.
pub spec fn is_last_retry(
  later: [Entry],
  matches: [Match],
  start: Int,
  row: Row,
  last: Size?,
) -> Bool {
  (if last is some(retry) {
    retry < later.size and later[retry].writes.has(row) and is_retry_from(matches, start, retry)
  })
    and every at, found in matches {
      if at >= start
          and found is :retried(retry)
          and retry < later.size
          and later[retry].writes.has(row) {
        last is some(newest) and newest >= retry
      }
    }
}

pub spec fn lists_retries_at_risk(
  failover: Failover,
  matches: [Match],
  at: Int,
  index: Map<Row, Size>,
) -> Bool {
  entry = failover.stranded.get(at) else return false
  matches.get(at) is not some(:unmatched) or every row, _ in entry.writes {
    is_last_retry(failover.later, matches, at + 1, row, index.get(row))
  }
}

fn note_if_later(edit index: Map<Row, Size>, entry: Entry, at: Size) {
  claim every row: Row {
    index.get(row)
      == if entry.writes.has(row) {
        some(max((old index).get(row) else at, at))
      } else {
        (old index).get(row)
      }
  }

  for row, _ in entry.writes {
    edit last = index.get_or_insert(row, at)
    last = max(last, at)
  }
}

fn only_rows_written(index: Map<Row, Size>, entry: Entry) -> Map<Row, Size> {
  claim every row, _ in entry.writes { result.get(row) == index.get(row) }

  var kept = Map<Row, Size>()
  for row, _ in entry.writes {
    if index.get(row) is some(at) { kept[row] = at }
  }

  kept
}

// Returns a map for each stranded transaction. If that one could be replayed, it leads from each
// row that it writes to the last retry of a later transaction that wrote the row too.
pub fn find_retries_at_risk(failover: Failover, matches: [Match]) -> List<Map<Row, Size>> {
  require matches.size == failover.stranded.size
  claim result.size == failover.stranded.size
  claim every at, index in result { lists_retries_at_risk(failover, matches, at, index) }

  var at_risk = List.filled(failover.stranded.size, Map<Row, Size>())
  var last_retries = Map<Row, Size>(), is_noted = List.filled(failover.later.size, false)
  for at, found in reverse matches {
    invariant every row: Row {
      is_last_retry(failover.later, matches, at, row, last_retries.get(row))
    }

    invariant every retry, was_noted in is_noted {
      if was_noted { is_retry_from(matches, at, retry) }
    }

    invariant at_risk.size == failover.stranded.size and every done in at..failover.stranded.size {
      lists_retries_at_risk(failover, matches, done, at_risk[done])
    }

    if found is :unmatched {
      at_risk[at] = only_rows_written(last_retries, failover.stranded[at])
    }

    // Many transactions may share one large retry, so its rows are only visited once.
    if found is :retried(retry) and not is_noted[retry] {
      note_if_later(edit last_retries, failover.later[retry], retry)
      is_noted[retry] = true
    }
  }

  at_risk
}
