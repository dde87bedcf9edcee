// Checks the verdicts against a slow model of README.md's rules, and by replaying them.
import random
import ./classify { Verdict, classify }
import ./decisions { Choice }
import ./ignored_rows { Prefix }
import ./log { Entry }
import ./samples { log_of }

const rows: List<Text> = ["a", "b", "c", "d", "e", "f"]

// There are few rows, values and requests, so that they often meet.
fn random_words(edit rng: random.Rng) -> Text {
  var words = if rng.below(2) == 0 { "#{rng.below(6)}" } else { "" }
  for row in rows {
    if rng.below(6) == 0 { words += " {row}" }
    if rng.below(5) == 0 { words += " {row}={rng.below(2)}" }
  }

  words
}

fn random_choice(edit rng: random.Rng, later_size: Size) -> Choice {
  match rng.below(10) {
    0 => :drop
    1..=3 if later_size > 0 => :redone(rng.below(later_size))
    4..=6 => :approve(rng.below(later_size + 1))
    else => :undecided
  }
}

// No row's name begins with another's, so each of these matches just one row.
fn random_prefixes(edit rng: random.Rng) -> List<Prefix> {
  var prefixes = List<Prefix>()
  for _ in 0..=rng.below(3) { prefixes.push(rows[rng.below(rows.size)]) }
  prefixes
}

// About half of the new leader's transactions are copies of stranded ones. Each failover is checked
// with no decisions, and then with some. Each of those is checked with no rows ignored, and with
// some.
fn for_many_failovers(seed: u64, check: fn([Entry], [Entry], [Choice], [Prefix])) {
  var rng = random.new(seed)
  for _ in 0..30 {
    var stranded = List<Text>(), later = List<Text>()
    for _ in 0..=rng.below(7) { stranded.push(random_words(edit rng)) }
    for _ in 0..rng.below(4) {
      is_copy = rng.below(2) == 0
      later.push(if is_copy { stranded[rng.below(stranded.size)] } else { random_words(edit rng) })
    }

    old_log = log_of(stranded.map(words => words[..]))
    new_log = log_of(later.map(words => words[..]))
    var choices = List.filled(stranded.size, Choice.undecided)
    for _ in 0..5 {
      check(old_log, new_log, choices, [])
      check(old_log, new_log, choices, random_prefixes(edit rng))
      for edit choice in choices { choice = random_choice(edit rng, later.size) }
    }
  }
}

fn rows_of(entry: Entry) -> List<Text> {
  rows.filter(row => entry.reads.has(row) or entry.writes.has(row))
}

fn heeded_rows(entry: Entry, ignored: [Prefix]) -> List<Text> {
  rows_of(entry).filter(row => not ignored.any(prefix => prefix == row))
}

fn same_request(a: Entry, b: Entry) -> Bool { a.request is not none and a.request == b.request }

type Class = repeated | recoverable | conflicting | dropped

table class_of(verdict: Verdict) -> Class {
  :repeated(_, _) => :repeated
  :recoverable    => :recoverable
  :conflicting(_) => :conflicting
  :dropped        => :dropped
}

fn rests_on_conflict(stranded: [Entry], classes: [Class], at: Int) -> Bool {
  for earlier in 0..at {
    if not rows_of(stranded[at]).any(row => stranded[earlier].writes.has(row)) { continue }
    if classes[earlier] is :conflicting | :dropped
        or rests_on_conflict(stranded, classes, earlier) {
      return true
    }
  }

  false
}

fn retry_of(stranded: [Entry], later: [Entry], choices: [Choice], at: Int) -> Size? {
  entry = stranded[at]
  if choices[at] is :redone(retry) {
    others = later[..retry] + later[retry + 1..]
    return if others.any(other => same_request(entry, other)) { none } else { retry }
  }

  if stranded[..at].any(other => same_request(entry, other)) { return none }
  later.find_where(other => same_request(entry, other))
}

fn expected_class(
  stranded: [Entry],
  later: [Entry],
  choices: [Choice],
  ignored: [Prefix],
  classes: [Class],
) -> Class {
  at = classes.size
  entry = stranded[at]
  is_reused = stranded[..at].any(other => same_request(entry, other))
  if retry_of(stranded, later, choices, at) is not none { return :repeated }
  if choices[at] is :redone(_) { return :conflicting }
  if choices[at] is :drop { return :dropped }
  if is_reused or rests_on_conflict(stranded, classes, at) { return :conflicting }

  is_blocked =
    heeded_rows(entry, ignored).any(row => row_blocks(stranded, later, choices, classes, row))
  if is_blocked { :conflicting } else { :recoverable }
}

fn row_blocks(
  stranded: [Entry],
  later: [Entry],
  choices: [Choice],
  classes: [Class],
  row: Str,
) -> Bool {
  at = classes.size
  is_written = stranded[at].writes.has(row)
  seen = if choices[at] is :approve(count) { count } else { 0 }

  // The work up to the retry `restored` doesn't count, and nor does what an approved writer saw.
  var restored = -1, different = -1, overwritten = 0
  for earlier, writer in stranded[..at] {
    if not writer.writes.has(row) { continue }
    if retry_of(stranded, later, choices, earlier) is some(retry) {
      is_same = later[retry].writes.get(row) == writer.writes.get(row)
      restored = if is_same { retry } else { -1 }
      different = if is_same { -1 } else { retry }
      overwritten = 0
    } else if choices[earlier] is :approve(count) {
      overwritten = max(overwritten, count)
    }
  }

  for index, other in later {
    if index > restored and index >= max(seen, overwritten) {
      if index == different or other.writes.has(row) { return true }
      if is_written and other.reads.has(row) { return true }
    }

    if index < restored or not is_written or not other.writes.has(row) { continue }
    for original in at + 1..stranded.size {
      if retry_of(stranded, later, choices, original) == index { return true }
    }
  }

  false
}

test "the verdicts match a slow model" (seed: u64) {
  for_many_failovers(seed, (stranded, later, choices, ignored) => {
    var expected = List<Class>()
    for _ in stranded {
      expected.push(expected_class(stranded, later, choices, ignored, expected))
    }

    expect classify(stranded, later, choices, ignored).map(verdict => class_of(verdict)) == expected
  })
}

// A database whose missing rows are as they were at the shared entry.
type Database { values: Map<Text, Text> = Map(), requests: Set<Text> = Set() }

fn Database.apply(edit self, entry: Entry) {
  for row, value in entry.writes { @values[row] = value.normalized }
  if entry.request is some(request) { @requests.add(request) }
}

test "a replayed transaction finds its request not yet done, and its rows as they were unless approved" (
  seed: u64,
) {
  for_many_failovers(seed, (stranded, later, choices, ignored) => {
    var old_leader = Database {}, new_leader = Database {}
    for entry in later { new_leader.apply(entry) }

    for at, verdict in classify(stranded, later, choices, ignored) {
      entry = stranded[at]
      if verdict is :recoverable {
        expect choices[at] is :approve(_)
          or heeded_rows(entry, ignored)
            .all(row => new_leader.values.get(row) == old_leader.values.get(row))
        if entry.request is some(request) { expect not new_leader.requests.has(request) }
        new_leader.apply(entry)
      }

      old_leader.apply(entry)
    }
  })
}
