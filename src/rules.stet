// What a verdict promises. Only claims use this, and it calls none of the code that it judges.
//
// In each rule, `before` has the verdicts of the first stranded transactions, and the one that's
// being judged is the next.
import ./classify { Conflict, Verdict, classify }
import ./failover { Failover }
import ./ignored_rows { Prefix }
import ./log { Entry, Row }

pub spec fn all_hold(failover: Failover, before: [Verdict], verdict: Verdict) -> Bool {
  holds_back_dependents(failover, before, verdict)
    and recognizes_retries(failover, before, verdict)
    and obeys_drop(failover, before, verdict)
    and spares_later_work(failover, before, verdict)
    and has_cause(failover, before, verdict)
    and explains_conflict(failover, before, verdict)
}

pub spec fn touches(entry: Entry, row: Row) -> Bool {
  entry.reads.has(row) or entry.writes.has(row)
}

pub spec fn same_request(a: Entry, b: Entry) -> Bool {
  a.request is not none and a.request == b.request
}

// Whether an entry read or overwrote something that an earlier one wrote.
pub spec fn depends_on(entry: Entry, earlier: Entry) -> Bool {
  any row, _ in earlier.writes { touches(entry, row) }
}

pub spec fn is_held_back(verdict: Verdict) -> Bool {
  verdict is :conflicting(_) | :dropped | :repeated(_, true)
}

// What depends on a transaction that's held back is held back too, and no other repeated one is.
pub spec fn holds_back_dependents(failover: Failover, before: [Verdict], verdict: Verdict) -> Bool {
  entry = failover.stranded.get(before.size) else return false
  depends_on_held_back = any earlier, its_verdict in before {
    is_held_back(its_verdict) and depends_on(entry, failover.stranded[earlier])
  }

  if depends_on_held_back { is_held_back(verdict) } else { verdict is not :repeated(_, true) }
}

// Whether an earlier stranded transaction has the same request. That's ignored if this one is
// redone.
pub spec fn is_reused(failover: Failover, at: Int) -> Bool {
  failover.stranded.get(at) is some(entry)
    and failover.choices.get(at) is not some(:redone(_))
    and any earlier in 0..at { same_request(entry, failover.stranded[earlier]) }
}

// Whether the transaction was redone by one entry, and later[other] is another with its request.
pub spec fn is_duplicate(failover: Failover, at: Int, other: Int) -> Bool {
  failover.stranded.get(at) is some(entry)
    and failover.choices.get(at) is some(:redone(retry))
    and 0 <= other < failover.later.size
    and other != retry
    and same_request(entry, failover.later[other])
}

pub spec fn is_first_duplicate(failover: Failover, at: Int, first: Int) -> Bool {
  is_duplicate(failover, at, first)
    and every other in 0..first { not is_duplicate(failover, at, other) }
}

pub spec fn is_done_twice(failover: Failover, at: Int) -> Bool {
  any other in 0..failover.later.size { is_duplicate(failover, at, other) }
}

// A redone transaction's retry is the entry that the reviewer named, unless it was done twice. Any
// other's is the new leader's first use of its request, unless that request is reused.
pub spec fn is_retry(failover: Failover, at: Int, retry: Int) -> Bool {
  entry = failover.stranded.get(at) else return false
  candidate = failover.later.get(retry) else return false
  if failover.choices.get(at) is some(:redone(named)) {
    return retry == named and not is_done_twice(failover, at)
  }

  not is_reused(failover, at)
    and same_request(entry, candidate)
    and every other in 0..retry { not same_request(entry, failover.later[other]) }
}

// Whether the transaction can't be replayed because of its request, whatever its rows hold.
pub spec fn has_request_conflict(failover: Failover, at: Int) -> Bool {
  is_reused(failover, at) or is_done_twice(failover, at)
}

// A transaction is repeated if it has a retry. One whose request is reused isn't replayed.
pub spec fn recognizes_retries(failover: Failover, before: [Verdict], verdict: Verdict) -> Bool {
  entry = failover.stranded.get(before.size) else return false
  is_retried = failover.choices.get(before.size) is some(:redone(_))
    or any other in failover.later { same_request(entry, other) }
  match verdict {
    :repeated(retry, _) => is_retry(failover, before.size, retry)
    :recoverable => not is_reused(failover, before.size) and not is_retried
    :conflicting(_) | :dropped => has_request_conflict(failover, before.size) or not is_retried
  }
}

// A transaction is dropped just when that was decided, unless it's repeated.
pub spec fn obeys_drop(failover: Failover, before: [Verdict], verdict: Verdict) -> Bool {
  verdict is :repeated(_, _)
    or (verdict is :dropped) == (failover.choices.get(before.size) is some(:drop))
}

// Whether replaying `entry` would ignore, overwrite or undermine what `other` did with this row.
pub spec fn clashes_on(entry: Entry, other: Entry, row: Row) -> Bool {
  (touches(entry, row) and other.writes.has(row))
    or (entry.writes.has(row) and other.reads.has(row))
}

// Returns the last of the first stranded transactions that wrote this row, and either won't be
// replayed or was approved. Those after it are replayed on top of whatever the new leader has in
// its place.
pub spec fn last_base_writer(failover: Failover, before: [Verdict], row: Row) -> Int? {
  claim if result is some(writer) { is_base_writer(failover, before, row, writer) }
  claim every at in 0..before.size {
    if is_base_writer(failover, before, row, at) { result is some(writer) and at <= writer }
  }

  if before.is_empty() { return none }
  last = before.size - 1
  if is_base_writer(failover, before, row, last) { return last }
  last_base_writer(failover, before[..last], row)
}

pub spec fn is_base_writer(failover: Failover, before: [Verdict], row: Row, at: Int) -> Bool {
  0 <= at < min(before.size, failover.stranded.size)
    and (before[at] is not :recoverable or is_approved(failover, at))
    and failover.stranded[at].writes.has(row)
}

pub spec fn is_approved(failover: Failover, at: Int) -> Bool {
  failover.choices.get(at) is some(:approve(_))
}

// Returns the index of the first of the new leader's entries that this transaction has no approval
// for.
pub spec fn first_unseen(failover: Failover, at: Int) -> Int {
  if failover.choices.get(at) is some(:approve(seen)) { seen } else { 0 }
}

// Whether nothing that the new leader did from later[start] on clashes with `entry` on this row.
pub spec fn is_quiet_from(failover: Failover, start: Int, entry: Entry, row: Row) -> Bool {
  every at, other in failover.later {
    if at >= start { not clashes_on(entry, other, row) }
  }
}

// Whether stranded[at] and later[retry] both wrote this row, and that's a later transaction's
// retry.
pub spec fn would_undo(failover: Failover, at: Int, retry: Int, row: Row) -> Bool {
  0 <= at < failover.stranded.size
    and failover.stranded[at].writes.has(row)
    and 0 <= retry < failover.later.size
    and failover.later[retry].writes.has(row)
    and any original in at + 1..failover.stranded.size { is_retry(failover, original, retry) }
}

pub spec fn spares_retries_from(failover: Failover, at: Int, start: Int, row: Row) -> Bool {
  every retry in start..failover.later.size { not would_undo(failover, at, retry, row) }
}

// Whether the transaction can be replayed, as far as a row that isn't ignored goes. It can build on
// an approved replay, or on a write whose own retry left the same contents or is excused by its
// approval.
pub spec fn is_clear(failover: Failover, before: [Verdict], row: Row) -> Bool {
  at = before.size
  entry = failover.stranded.get(at) else return false
  unseen = first_unseen(failover, at)
  is_all_excused =
    is_quiet_from(failover, unseen, entry, row) and spares_retries_from(failover, at, 0, row)

  writer = last_base_writer(failover, before, row) else return is_all_excused
  :repeated(retry, false) = before[writer] else return before[writer] is :recoverable
  redo = failover.later.get(retry) else return false
  if redo.wrote(row) != failover.stranded[writer].wrote(row) {
    return retry < unseen and is_all_excused
  }

  is_quiet_from(failover, max(retry + 1, unseen), entry, row)
    and spares_retries_from(failover, at, retry, row)
}

pub spec fn is_ignored(ignored: [Prefix], row: Row) -> Bool {
  any prefix in ignored { row.starts_with(prefix) }
}

// An ignored row is only in a replay's way if a transaction that's held back wrote it.
pub spec fn is_in_the_way(failover: Failover, before: [Verdict], row: Row) -> Bool {
  if not is_ignored(failover.ignored, row) { return not is_clear(failover, before, row) }
  any at, verdict in before {
    is_held_back(verdict) and at < failover.stranded.size and failover.stranded[at].writes.has(row)
  }
}

// No row of a recoverable transaction is in the way.
pub spec fn spares_later_work(failover: Failover, before: [Verdict], verdict: Verdict) -> Bool {
  entry = failover.stranded.get(before.size) else return false
  verdict is not :recoverable or every row: Row {
    if touches(entry, row) { not is_in_the_way(failover, before, row) }
  }
}

// Nothing conflicts except for its request, or for a row that's in the way.
pub spec fn has_cause(failover: Failover, before: [Verdict], verdict: Verdict) -> Bool {
  entry = failover.stranded.get(before.size) else return false
  verdict is not :conflicting(_)
    or has_request_conflict(failover, before.size)
    or any row: Row { touches(entry, row) and is_in_the_way(failover, before, row) }
}

// Whether the transaction that this conflict names did what it says, and no approval excuses that.
pub spec fn is_true(failover: Failover, before: [Verdict], conflict: Conflict) -> Bool {
  entry = failover.stranded.get(before.size) else return false
  unseen = first_unseen(failover, before.size)
  match conflict {
    :written_since(row, position) => any at, other in failover.later {
      other.position == position
        and other.writes.has(row)
        and (at >= unseen or would_undo(failover, before.size, at, row))
    }
    :read_since(row, position) => entry.writes.has(row) and any at, other in failover.later {
      other.position == position and other.reads.has(row) and at >= unseen
    }
    :depends_on_conflict(row, position) => any earlier, verdict in before {
      failover.stranded[earlier].position == position
        and failover.stranded[earlier].writes.has(row)
        and verdict is :conflicting(_) | :repeated(_, true)
    }
    :depends_on_dropped(row, position) => any earlier, verdict in before {
      failover.stranded[earlier].position == position
        and failover.stranded[earlier].writes.has(row)
        and verdict is :dropped
    }
    :retried_differently(row, position) => any earlier, verdict in before {
      failover.stranded[earlier].position == position
        and failover.stranded[earlier].writes.has(row)
        and verdict is :repeated(retry, _)
        and unseen <= retry < failover.later.size
        and failover.later[retry].wrote(row) != failover.stranded[earlier].wrote(row)
    }
    :done_twice(position) => any at, other in failover.later {
      other.position == position and is_first_duplicate(failover, before.size, at)
    }
    :request_reused(position) => any earlier in 0..before.size {
      failover.stranded[earlier].position == position
        and same_request(entry, failover.stranded[earlier])
    }
  }
}

pub spec fn row_of(conflict: Conflict) -> Row? {
  match conflict {
    :written_since(row, _)
      | :read_since(row, _)
      | :depends_on_conflict(row, _)
      | :depends_on_dropped(row, _)
      | :retried_differently(row, _) => row
    :request_reused(_) | :done_twice(_) => none
  }
}

// Nothing that the new leader did with an ignored row is a cause.
pub spec fn is_allowed_cause(failover: Failover, conflict: Conflict) -> Bool {
  row = row_of(conflict) else return true
  not is_ignored(failover.ignored, row)
    or conflict is :depends_on_conflict(_, _) | :depends_on_dropped(_, _)
}

// Each cause is true. A request that's reused or done twice is the only one. Otherwise they name
// just the rows that are in the way.
pub spec fn explains_conflict(failover: Failover, before: [Verdict], verdict: Verdict) -> Bool {
  entry = failover.stranded.get(before.size) else return false
  :conflicting(conflicts) = verdict else return true
  (every conflict in conflicts { is_true(failover, before, conflict) })
    and (every conflict in conflicts { is_allowed_cause(failover, conflict) })
    and is_reused(failover, before.size) == (conflicts is [:request_reused(_)])
    and is_done_twice(failover, before.size) == (conflicts is [:done_twice(_)])
    and (has_request_conflict(failover, before.size) or every row: Row {
      (any conflict in conflicts { row_of(conflict) == row })
        == (touches(entry, row) and is_in_the_way(failover, before, row))
    })
}

// Whether each transaction in the chain depends on the one before it.
pub spec fn is_chain(failover: Failover, chain: [Size]) -> Bool {
  (every at in chain { at < failover.stranded.size }) and every link in 1..chain.size {
    chain[link - 1] < chain[link]
      and depends_on(failover.stranded[chain[link]], failover.stranded[chain[link - 1]])
  }
}

// However long a chain of dependencies is, nothing on it after a conflict or a drop is recoverable.
pub proof fn no_chain_recovers(failover: Failover, chain: [Size]) {
  require failover.has_valid_choices(), is_chain(failover, chain), chain.size > 0
  claim if classify(failover)[chain[0]] is :conflicting(_) | :dropped {
    every at in chain { classify(failover)[at] is not :recoverable }
  }

  verdicts = classify(failover)
  if verdicts[chain[0]] is :conflicting(_) | :dropped {
    chain_is_held_back(failover, verdicts, chain, chain.size - 1)
  }
}

proof fn chain_is_held_back(failover: Failover, verdicts: [Verdict], chain: [Size], last: Int) {
  require is_chain(failover, chain), 0 <= last < chain.size, verdicts.size == failover.stranded.size
  require every at, verdict in verdicts { holds_back_dependents(failover, verdicts[..at], verdict) }
  require is_held_back(verdicts[chain[0]])
  claim every link in 0..=last { is_held_back(verdicts[chain[link]]) }

  if last > 0 { chain_is_held_back(failover, verdicts, chain, last - 1) }
}
