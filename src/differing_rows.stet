// Finds the rows that a repeated transaction and its retry didn't leave alike.
import ./classify { Verdict }
import ./failover { Failover }
import ./ignored_rows { is_ignored }
import ./log { Entry, Row }
import ./plan_rules
import ./rules

// Returns the rows that an entry wrote and `is_wanted` accepts, apart from the ignored ones.
fn heeded_writes(failover: Failover, entry: Entry, is_wanted: fn(Row) -> Bool) -> List<Row> {
  entry.writes.keys().filter(row => is_wanted(row) and not is_ignored(failover.ignored, row))
}

// Returns the rows that the original wrote and later[retry] didn't write alike, and then those that
// the retry wrote for none of its originals.
pub fn differing_rows(
  failover: Failover,
  extra_rows: ExtraRows,
  original: Entry,
  retry: Size,
) -> List<Row> {
  redo = failover.later[retry]
  own = heeded_writes(failover, original, row => redo.wrote(row) != original.wrote(row))
  extra =
    extra_rows.get(retry) else heeded_writes(failover, redo, row => not original.writes.has(row))
  own + extra
}

// ## Retries that several transactions share

spec fn is_only_original(verdicts: [Verdict], at: Int, retry: Size) -> Bool {
  every other, verdict in verdicts {
    if verdict is :repeated(index, _) and index == retry { other == at }
  }
}

// Returns the indexes of the retries that several transactions share.
fn find_shared_retries(verdicts: [Verdict], later_size: Size) -> Set<Size> {
  claim every at, verdict in verdicts {
    if verdict is :repeated(retry, _) and not result.has(retry) {
      is_only_original(verdicts, at, retry)
    }
  }

  var is_used = List.filled(later_size, false), shared = Set<Size>()
  for next, verdict in verdicts {
    invariant is_used.size == later_size and every at, done in verdicts[..next] {
      if done is :repeated(retry, _) {
        retry < later_size
          and is_used[retry]
          and (shared.has(retry) or is_only_original(verdicts[..next], at, retry))
      }
    }

    :repeated(retry, _) = verdict else continue
    if is_used[retry] { shared.add(retry) }
    is_used[retry] = true
  }

  shared
}

// Leads from each shared retry to the rows that it wrote and none of its originals did, apart from
// ignored ones. Many transactions may share one large retry, so it's only gone through once. A
// retry with one original is gone through once anyway, so it's quicker to leave that one out.
pub type ExtraRows = Map<Size, List<Row>>

pub spec fn lists_extra_rows(
  extra_rows: ExtraRows,
  failover: Failover,
  verdicts: [Verdict],
) -> Bool {
  (every at, verdict in verdicts {
    if verdict is :repeated(retry, _) and not extra_rows.has(retry) {
      is_only_original(verdicts, at, retry)
    }
  }) and every retry, rows in extra_rows { are_extra_rows(rows, failover, verdicts, retry) }
}

spec fn are_extra_rows(rows: [Row], failover: Failover, verdicts: [Verdict], retry: Size) -> Bool {
  retry < failover.later.size and every row: Row {
    rows.has(row)
      == (failover.later[retry].writes.has(row)
        and not plan_rules.an_original_wrote(failover, verdicts, retry, row)
        and not rules.is_ignored(failover.ignored, row))
  }
}

fn note_original(edit accounted_for: Set<(Size, Row)>, original: Entry, retry: Size) {
  claim every pair: (Size, Row) {
    accounted_for.has(pair)
      == ((old accounted_for).has(pair) or (pair.0 == retry and original.writes.has(pair.1)))
  }

  for row, _ in original.writes {
    invariant every pair: (Size, Row) {
      accounted_for.has(pair)
        == ((old accounted_for).has(pair)
          or (pair.0 == retry and original.writes.has(pair.1) and not _rest.has(pair.1)))
    }

    accounted_for.add((retry, row))
  }
}

pub fn find_extra_rows(failover: Failover, verdicts: [Verdict]) -> ExtraRows {
  claim lists_extra_rows(result, failover, verdicts)

  shared = find_shared_retries(verdicts, failover.later.size)
  var accounted_for = Set<(Size, Row)>()
  for at, verdict in verdicts {
    invariant every retry in shared {
      every row: Row {
        accounted_for.has((retry, row))
          == plan_rules.an_original_wrote(failover, verdicts[..at], retry, row)
      }
    }

    if verdict is :repeated(retry, _) and shared.has(retry) {
      note_original(edit accounted_for, failover.stranded[at], retry)
    }
  }

  var extra_rows: ExtraRows = Map()
  for retry in shared {
    invariant every done in shared { _rest.has(done) or extra_rows.has(done) }
    invariant every done, rows in extra_rows { are_extra_rows(rows, failover, verdicts, done) }

    extra_rows[retry] =
      heeded_writes(failover, failover.later[retry], row => not accounted_for.has((retry, row)))
  }

  extra_rows
}
