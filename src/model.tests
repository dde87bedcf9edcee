// Checks the verdicts against a slow model of README.md's rules, and by replaying them.
import random
import ./classify { Verdict, classify }
import ./decisions { Choice }
import ./failover { Failover }
import ./ignored_rows { Prefix }
import ./log { Entry }
import ./samples { log_of }

const rows: List<Text> = ["a", "b", "c", "d", "e", "f"]

// There are few rows, values and requests, so that they often meet.
fn random_words(edit rng: random.Rng) -> Text {
  var words = if rng.below(2) == 0 { "#{rng.below(6)}" } else { "" }
  for row in rows {
    if rng.below(6) == 0 { words += " {row}" }
    if rng.below(5) == 0 { words += " {row}={rng.below(2)}" }
  }

  words
}

fn random_choice(edit rng: random.Rng, later_size: Size) -> Choice {
  match rng.below(10) {
    0 => :drop
    1..=3 if later_size > 0 => :redone(rng.below(later_size))
    4..=6 => :approve(rng.below(later_size + 1))
    else => :undecided
  }
}

// No row's name begins with another's, so each of these matches just one row.
fn random_prefixes(edit rng: random.Rng) -> List<Prefix> {
  var prefixes = List<Prefix>()
  for _ in 0..=rng.below(3) { prefixes.push(rows[rng.below(rows.size)]) }
  prefixes
}

// About half of the new leader's transactions are copies of stranded ones. Each failover is checked
// with no decisions, and then with some. Each of those is checked with no rows ignored, and with
// some.
fn for_many_failovers(seed: u64, check: fn(Failover)) {
  var rng = random.new(seed)
  for _ in 0..30 {
    var stranded = List<Text>(), later = List<Text>()
    for _ in 0..=rng.below(7) { stranded.push(random_words(edit rng)) }
    for _ in 0..rng.below(4) {
      is_copy = rng.below(2) == 0
      later.push(if is_copy { stranded[rng.below(stranded.size)] } else { random_words(edit rng) })
    }

    old_log = log_of(stranded.map(words => words[..]))
    new_log = log_of(later.map(words => words[..]))
    var choices = List.filled(stranded.size, Choice.undecided)
    for _ in 0..5 {
      failover = Failover { stranded: old_log, later: new_log, choices, ignored: [] }
      check(failover)
      check(Failover { ..failover, ignored: random_prefixes(edit rng) })
      for edit choice in choices { choice = random_choice(edit rng, later.size) }
    }
  }
}

fn rows_of(entry: Entry) -> List<Text> {
  rows.filter(row => entry.reads.has(row) or entry.writes.has(row))
}

fn heeded_rows(entry: Entry, ignored: [Prefix]) -> List<Text> {
  rows_of(entry).filter(row => not ignored.any(prefix => prefix == row))
}

fn same_request(a: Entry, b: Entry) -> Bool { a.request is not none and a.request == b.request }

type Class = repeated | recoverable | conflicting | dropped

table class_of(verdict: Verdict) -> Class {
  :repeated(_, _) => :repeated
  :recoverable    => :recoverable
  :conflicting(_) => :conflicting
  :dropped        => :dropped
}

fn depends_on_held_back(failover: Failover, classes: [Class], at: Int) -> Bool {
  for earlier in 0..at {
    if not rows_of(failover.stranded[at]).any(row => failover.stranded[earlier].writes.has(row)) {
      continue
    }

    if classes[earlier] is :conflicting | :dropped
        or depends_on_held_back(failover, classes, earlier) {
      return true
    }
  }

  false
}

fn retry_of(failover: Failover, at: Int) -> Size? {
  entry = failover.stranded[at]
  if failover.choices[at] is :redone(retry) {
    others = failover.later[..retry] + failover.later[retry + 1..]
    return if others.any(other => same_request(entry, other)) { none } else { retry }
  }

  if failover.stranded[..at].any(other => same_request(entry, other)) { return none }
  failover.later.find_where(other => same_request(entry, other))
}

fn expected_class(failover: Failover, classes: [Class]) -> Class {
  at = classes.size
  entry = failover.stranded[at]
  is_reused = failover.stranded[..at].any(other => same_request(entry, other))
  if retry_of(failover, at) is not none { return :repeated }
  if failover.choices[at] is :redone(_) { return :conflicting }
  if failover.choices[at] is :drop { return :dropped }
  if is_reused or depends_on_held_back(failover, classes, at) { return :conflicting }

  is_blocked = heeded_rows(entry, failover.ignored).any(row => row_blocks(failover, classes, row))
  if is_blocked { :conflicting } else { :recoverable }
}

fn row_blocks(failover: Failover, classes: [Class], row: Str) -> Bool {
  at = classes.size
  is_written = failover.stranded[at].writes.has(row)
  seen = if failover.choices[at] is :approve(count) { count } else { 0 }

  // The work up to the retry `restored` doesn't count, and nor does what an approved writer saw.
  var restored = -1, different = -1, overwritten = 0
  for earlier, writer in failover.stranded[..at] {
    if not writer.writes.has(row) { continue }
    if retry_of(failover, earlier) is some(retry) {
      is_same = failover.later[retry].writes.get(row) == writer.writes.get(row)
      restored = if is_same { retry } else { -1 }
      different = if is_same { -1 } else { retry }
      overwritten = 0
    } else if failover.choices[earlier] is :approve(count) {
      overwritten = max(overwritten, count)
    }
  }

  for index, other in failover.later {
    if index > restored and index >= max(seen, overwritten) {
      if index == different or other.writes.has(row) { return true }
      if is_written and other.reads.has(row) { return true }
    }

    if index < restored or not is_written or not other.writes.has(row) { continue }
    for original in at + 1..failover.stranded.size {
      if retry_of(failover, original) == index { return true }
    }
  }

  false
}

test "the verdicts match a slow model" (seed: u64) {
  for_many_failovers(seed, failover => {
    var expected = List<Class>()
    for _ in failover.stranded { expected.push(expected_class(failover, expected)) }

    expect classify(failover).map(verdict => class_of(verdict)) == expected
  })
}

// A database whose missing rows are as they were at the shared entry.
type Database { values: Map<Text, Text> = Map(), requests: Set<Text> = Set() }

fn Database.apply(edit self, entry: Entry) {
  for row, value in entry.writes { @values[row] = value.normalized }
  if entry.request is some(request) { @requests.add(request) }
}

test "a replayed transaction finds its request not yet done, and its rows as they were unless approved" (
  seed: u64,
) {
  for_many_failovers(seed, failover => {
    var old_leader = Database {}, new_leader = Database {}
    for entry in failover.later { new_leader.apply(entry) }

    for at, verdict in classify(failover) {
      entry = failover.stranded[at]
      if verdict is :recoverable {
        expect failover.choices[at] is :approve(_)
          or heeded_rows(entry, failover.ignored)
            .all(row => new_leader.values.get(row) == old_leader.values.get(row))
        if entry.request is some(request) { expect not new_leader.requests.has(request) }
        new_leader.apply(entry)
      }

      old_leader.apply(entry)
    }
  })
}
