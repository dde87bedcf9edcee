// Decides which stranded transactions still apply on the new leader.
import ./failover { Failover }
import ./ignored_rows { is_ignored }
import ./later_work { LaterWork, lists_last_writes, note_writes }
import ./log { Entry, Position, Row }
import ./retries { Match, is_match, match_all }
import ./retries_at_risk { RetriesAtRisk, find_retries_at_risk, lists_retries_at_risk }
import ./rules

// Why a transaction can't be replayed, with the position of the other one that's involved.
pub type Conflict =
  | written_since(row: Row, new_position: Position)
  | read_since(row: Row, new_position: Position)
  | depends_on_conflict(row: Row, old_position: Position)
  | depends_on_dropped(row: Row, old_position: Position)
  | retried_differently(row: Row, old_position: Position)
  | request_reused(old_position: Position)
  | done_twice(new_position: Position)

// `retry` is an index into the new leader's later work.
pub type Verdict =
  | repeated(retry: Size, is_held_back: Bool)
  | recoverable
  | conflicting(List<Conflict>)
  | dropped

// A transaction is held back if it conflicts, is dropped, or depends on one that's held back.
// Nothing that's built on it can be replayed.
fn Verdict.is_held_back(self) -> Bool { self is :conflicting(_) | :dropped | :repeated(_, true) }

// The stranded transactions that have been judged so far, which are the first of the failover's.
type Review {
  failover: Failover,
  later: LaterWork,
  matches: List<Match>,
  retries_at_risk: RetriesAtRisk,
  verdicts: List<Verdict> = [],
  last_writers: Map<Row, Size> = Map(),

  // Whether the retry of a row's last writer left the same contents. Those may be large, so they're
  // compared once, and not for each transaction that touches the row.
  is_restored: Map<Row, Bool> = Map(),
}
  claim identical(@later.entries, @failover.later)
  claim @verdicts.size <= @failover.stranded.size
  claim lists_last_writes(@last_writers, @failover.stranded[..@verdicts.size])
  claim @failover.choices.size == @failover.stranded.size
    and @matches.size == @failover.stranded.size
  claim every at, found in @matches { is_match(@failover, at, found) }
  claim every at, _ in @matches {
    lists_retries_at_risk(@retries_at_risk, @failover, @matches, at)
  }
  claim every at, verdict in @verdicts { rules.all_hold(@failover, @verdicts[..at], verdict) }
  claim every row, source in @last_writers {
    if @verdicts[source] is :repeated(retry, _) {
      @is_restored.get(row)
        == (@later.entries[retry].wrote(row) == @failover.stranded[source].wrote(row))
    }
  }

// Returns how many of the new leader's entries the next stranded transaction's approval excuses.
fn Review.excused(self) -> Size {
  if @failover.choices[@verdicts.size] is :approve(seen) { seen } else { 0 }
}

// Returns what stops the next stranded transaction from reading this row, or from writing it.
fn Review.conflict_on(self, row: Str, is_written: Bool) -> Conflict? {
  claim if @has_held_back_writer(row) { result is not none }
  claim if @failover.stranded.get(@verdicts.size) is some(entry)
      and @matches[@verdicts.size] is :unmatched
      and rules.touches(entry, row)
      and entry.writes.has(row) == is_written {
    (result is not none) == rules.is_in_the_way(@failover, @verdicts, row)
  }

  claim if result is some(conflict) {
    rules.row_of(conflict) == row and rules.is_allowed_cause(@failover, conflict)
  }

  claim if result is some(conflict)
      and @failover.stranded.get(@verdicts.size) is some(entry)
      and @matches[@verdicts.size] is :unmatched
      and entry.writes.has(row) == is_written {
    rules.is_true(@failover, @verdicts, conflict)
  }

  // Rebuilding a row doesn't mend what was built on a transaction that won't be replayed.
  if is_ignored(@failover.ignored, row) and not @has_held_back_writer(row) { return none }

  source = @last_writers.get(row) else return @clash(row, is_written, restored_by: none)
  writer = @failover.stranded[source]
  match @verdicts[source] {
    :conflicting(_) | :repeated(_, true) => :depends_on_conflict(row, writer.position)
    :dropped => :depends_on_dropped(row, writer.position)
    :recoverable => none  // That one was cleared to write the row, and is replayed first.
    :repeated(retry, false) => {
      if @is_restored[row] { return @clash(row, is_written, restored_by: retry) }
      if retry >= @excused() { return :retried_differently(row, writer.position) }
      @clash(row, is_written, restored_by: none)
    }
  }
}

// Looks at the new leader's work on a row. If the retry `restored_by` left the row as it was on the
// old leader, only the work after that counts.
fn Review.clash(self, row: Str, is_written: Bool, restored_by: Size?) -> Conflict? {
  start = max(@excused(), if restored_by is some(retry) { retry + 1 } else { 0 })
  if @later.last_write(row) is some(at) and at >= start {
    return :written_since(row, @later.entries[at].position)
  }

  if not is_written { return none }

  // A later transaction's retry counts even if it was seen, or is the entry that restored the row.
  if @retries_at_risk.get(@verdicts.size)?.get(row) is some(at) and at >= (restored_by else 0) {
    return :written_since(row, @later.entries[at].position)
  }

  if @later.last_read(row) is some(at) and at >= start {
    return :read_since(row, @later.entries[at].position)
  }

  none
}

spec fn Review.is_conflict_of(self, entry: Entry, conflict: Conflict) -> Bool {
  rules.row_of(conflict) is some(row)
    and rules.touches(entry, row)
    and @conflict_on(row, entry.writes.has(row)) == conflict
}

fn Review.conflicts(self, entry: Entry) -> List<Conflict> {
  claim result.is_empty() == every row: Row {
    if rules.touches(entry, row) { @conflict_on(row, entry.writes.has(row)) is none }
  }

  claim every conflict in result { @is_conflict_of(entry, conflict) }
  claim every row: Row {
    if rules.touches(entry, row) and @conflict_on(row, entry.writes.has(row)) is some(conflict) {
      result.has(conflict)
    }
  }

  var conflicts = List<Conflict>()
  for row, _ in entry.writes {
    invariant every conflict in conflicts { @is_conflict_of(entry, conflict) }
    invariant every done, _ in entry.writes {
      if not _rest.has(done) and @conflict_on(done, true) is some(conflict) {
        conflicts.has(conflict)
      }
    }

    invariant conflicts.is_empty()
      == every done, _ in entry.writes { _rest.has(done) or @conflict_on(done, true) is none }

    if @conflict_on(row, is_written: true) is some(conflict) { conflicts.push(conflict) }
  }

  for row in entry.reads {
    invariant every conflict in conflicts { @is_conflict_of(entry, conflict) }
    invariant every done: Row {
      if (entry.writes.has(done) or (entry.reads.has(done) and not _rest.has(done)))
          and @conflict_on(done, entry.writes.has(done)) is some(conflict) {
        conflicts.has(conflict)
      }
    }

    invariant conflicts.is_empty() == every done: Row {
      if entry.writes.has(done) or (entry.reads.has(done) and not _rest.has(done)) {
        @conflict_on(done, entry.writes.has(done)) is none
      }
    }

    if entry.writes.has(row) { continue }
    if @conflict_on(row, is_written: false) is some(conflict) { conflicts.push(conflict) }
  }

  conflicts
}

fn Review.has_held_back_writer(self, row: Str) -> Bool {
  claim result == any at, verdict in @verdicts {
    rules.is_held_back(verdict) and @failover.stranded[at].writes.has(row)
  }

  @last_writers.get(row) is some(source) and @verdicts[source].is_held_back()
}

fn Review.depends_on_held_back(self, entry: Entry) -> Bool {
  entry.reads.any(row => @has_held_back_writer(row))
    or entry.writes.any((row, _) => @has_held_back_writer(row))
}

fn Review.judge(self, entry: Entry) -> Verdict {
  proved require @verdicts.size < @failover.stranded.size
    and identical(entry, @failover.stranded[@verdicts.size])
  claim rules.all_hold(@failover, @verdicts, result)

  match @matches[@verdicts.size] {
    :retried(retry) => :repeated(retry, @depends_on_held_back(entry))
    _ if @failover.choices[@verdicts.size] is :drop => :dropped
    :reused(earlier) => :conflicting([:request_reused(@failover.stranded[earlier].position)])
    :done_twice(other) => :conflicting([:done_twice(@later.entries[other].position)])
    :unmatched => {
      conflicts = @conflicts(entry)
      if conflicts.is_empty() { :recoverable } else { :conflicting(conflicts) }
    }
  }
}

fn note_retry(edit is_restored: Map<Row, Bool>, original: Entry, retry: Entry) {
  claim every row: Row {
    is_restored.get(row)
      == if original.writes.has(row) {
        some(retry.wrote(row) == original.wrote(row))
      } else {
        (old is_restored).get(row)
      }
  }

  for row, _ in original.writes { is_restored[row] = retry.wrote(row) == original.wrote(row) }
}

fn Review.judge_next(edit self) {
  claim identical(@failover, old @failover) and identical(@later, old @later)

  at = @verdicts.size
  entry = @failover.stranded[at]
  @verdicts.push(@judge(entry))
  note_writes(edit @last_writers, entry, at)
  if @verdicts[at] is :repeated(retry, _) {
    note_retry(edit @is_restored, entry, @later.entries[retry])
  }
}

// Returns a verdict for each stranded transaction.
pub fn classify(failover: Failover) -> List<Verdict> {
  proved require failover.has_valid_choices()
  claim result.size == failover.stranded.size
  claim every at, verdict in result { rules.all_hold(failover, result[..at], verdict) }

  work = LaterWork(failover.later)
  matches = match_all(failover, work)
  retries_at_risk = find_retries_at_risk(failover, matches)
  var review = Review { failover, later: work, matches, retries_at_risk }
  while review.verdicts.size < failover.stranded.size { review.judge_next() }
  review.verdicts
}
