// A server's transaction log, and the part of it that has been read so far.
import json { RawJson }

pub type Position = Int where it >= 1

// Names a row, table included, such as "accounts/7".
pub type Row = Text

// A row's contents, which are null if it was deleted. People replay what was `sent`. Two servers
// may spell the same contents differently, so compare them by `normalized`.
pub type Value { pub readonly sent: RawJson, pub readonly normalized: Text }

pub fn Value.new(take sent: RawJson) -> Value {
  claim identical(result.sent, old sent)
  claim json.normalize((old sent).text()) returns spelling and result.normalized == spelling

  normalized = json.normalize(sent.text()) catch _ { panic("a RawJson from a page is valid JSON") }
  Value { sent, normalized }
}

// One committed transaction.
pub data Entry {
  position: Position,
  hash: Text,      // covers this entry and all those before it
  parent: Text?,   // the hash of the entry before
  request: Text?,  // the customer's idempotency key, which a retry sends again
  reads: Set<Row>,
  writes: Map<Row, Value>,
}

// Returns what this transaction wrote to a row, in the spelling that's compared.
pub fn Entry.wrote(self, row: Str) -> Str? { @writes.get(row)?.normalized }

// Whether the two are the same entry, however each spells its rows' contents.
pub fn Entry.is_like(self, other: Entry) -> Bool {
  // The claims about a search use this too, so it can't be loosened unnoticed.
  claim result
    == (@position == other.position
      and @hash == other.hash
      and @parent == other.parent
      and @request == other.request
      and @reads == other.reads
      and every row: Row { @wrote(row) == other.wrote(row) })

  @position == other.position
    and @hash == other.hash
    and @parent == other.parent
    and @request == other.request
    and @reads == other.reads
    and @writes.all((row, value) => other.wrote(row) == value.normalized)
    and other.writes.all((row, _) => @writes.has(row))
}

// Whether only its position and hashes tell this entry from any other heartbeat.
pub fn Entry.is_heartbeat(self) -> Bool {
  @request is none and @reads.is_empty() and @writes.is_empty()
}

// An entry that can't be the one just before the oldest that has been read.
pub type Break = wrong_position(expected: Int, found: Position) | wrong_hash(position: Position)

pub Break is Shown {
  fn text(self) -> LogLine {
    match self {
      :wrong_position(expected, found) => "it sent position {found} where {expected} belongs"
      :wrong_hash(position) =>
        "position {position} isn't the parent of the entry after it, so the log may have changed"
    }
  }
}

// The end of a log, newest entry first.
pub type Tail { pub readonly entries: List<Entry> }
  // No position is skipped or repeated.
  claim every at, entry in @entries { entry.position == @entries[0].position - at }

  // All the entries belong to one history.
  claim every at in 1..@entries.size { @entries[at - 1].parent == @entries[at].hash }

pub fn Tail.new() -> Tail { Tail { entries: [] } }

pub fn Tail.newest(self) -> Position? { @entries.first()?.position }

pub fn Tail.oldest(self) -> Position? { @entries.last()?.position }

pub fn Tail.at(self, position: Position) -> read Entry? {
  newest = try @newest()
  @entries.get(newest - position)
}

// The claims about a search use these lookups as its code does, so they have claims of their own.
pub proof fn lookups_are_right(tail: Tail, position: Position) {
  claim every entry in tail.entries { identical(tail.at(entry.position), some(entry)) }
  claim if tail.at(position) is some(entry) { entry.position == position }
  claim if tail.newest() is some(newest) and tail.oldest() is some(oldest) {
    (tail.at(position) is not none) == (oldest <= position <= newest)
  } else {
    tail.entries.is_empty()
  }
}

pub fn Tail.add_older(edit self, take entry: Entry) {
  claim if succeeds { identical(@entries, old @entries + [old entry]) }

  if @entries.last() is some(child) {
    expected = child.position - 1
    if entry.position != expected { fail Break.wrong_position(expected, entry.position) }
    if child.parent != entry.hash { fail Break.wrong_hash(entry.position) }
  }

  @entries.push(entry)
}

// Returns the entries after one that this tail has, oldest first.
pub fn Tail.into_entries_after(take self, position: Position) -> List<Entry> {
  require @at(position) is not none
  claim result.size == old @entries[0].position - position
  claim every at, entry in result { identical(entry, (old @entries)[result.size - 1 - at]) }
  claim every at, entry in result { entry.position == position + 1 + at }

  var entries = take @entries
  entries.truncate(entries[0].position - position)
  entries.reverse()
  entries
}
