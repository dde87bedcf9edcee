// Decides which stranded transactions still apply on the new leader.
import ./later_work { LaterWork }
import ./log { Entry, Position, Row }

// Why a transaction can't be replayed: the row, and the other transaction that's involved.
pub type Conflict =
  | written_since(row: Row, new_position: Position)
  | read_since(row: Row, new_position: Position)
  | depends_on_conflict(row: Row, old_position: Position)

pub type Verdict = recoverable | conflicting(List<Conflict>)

// The stranded transactions that have been judged so far, which are the first of `stranded`.
type Review {
  stranded: [Entry],
  later: LaterWork,
  verdicts: List<Verdict> = [],
  last_writers: Map<Row, Size> = Map(),
}

// Returns what stops the next stranded transaction from reading this row, or from writing it.
fn Review.conflict_on(self, row: Str, is_written: Bool) -> Conflict? {
  source = @last_writers.get(row) else return @clash_with_later_work(row, is_written)
  match @verdicts[source] {
    :conflicting(_) => :depends_on_conflict(row, @stranded[source].position)
    :recoverable => none  // That one was cleared to write the row, and is replayed first.
  }
}

fn Review.clash_with_later_work(self, row: Str, is_written: Bool) -> Conflict? {
  if @later.last_write(row) is some(at) { return :written_since(row, @later.entries[at].position) }
  if is_written and @later.last_read(row) is some(at) {
    return :read_since(row, @later.entries[at].position)
  }

  none
}

fn Review.conflicts(self, entry: Entry) -> List<Conflict> {
  var conflicts = List<Conflict>()
  for row, _ in entry.writes {
    if @conflict_on(row, is_written: true) is some(conflict) { conflicts.push(conflict) }
  }

  for row in entry.reads {
    if entry.writes.has(row) { continue }
    if @conflict_on(row, is_written: false) is some(conflict) { conflicts.push(conflict) }
  }

  conflicts
}

fn Review.judge(self, entry: Entry) -> Verdict {
  conflicts = @conflicts(entry)
  if conflicts.is_empty() { :recoverable } else { :conflicting(conflicts) }
}

fn Review.judge_next(edit self) {
  at = @verdicts.size
  entry = @stranded[at]
  @verdicts.push(@judge(entry))
  for row, _ in entry.writes { @last_writers[row] = at }
}

// Returns a verdict for each of `stranded`. Both logs begin after the shared entry, oldest first.
pub fn classify(stranded: [Entry], later: [Entry]) -> List<Verdict> {
  var review = Review { stranded, later: LaterWork(later) }
  while review.verdicts.size < stranded.size { review.judge_next() }
  review.verdicts
}
