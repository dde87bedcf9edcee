// Builds logs for the tests from a line of words for each transaction. In "#pay a b=5", the request
// is "pay", row a is read, and 5 is written to row b.
import codec
import json { RawJson }
import sha256
import ./fork { Search, search }
import ./log { Entry, Position, Value }

pub fn value_of(text: Str) -> Value { Value(RawJson.read_json(text) else panic("values are JSON")) }

// Returns the log of these transactions, oldest first, from position 1.
pub fn log_of(transactions: [Str]) -> List<Entry> {
  var entries = List<Entry>()
  for at, words in transactions {
    parent = entries.last()?.hash
    hash = codec.hex(sha256.sha256("{parent else ""} {words}")[..4])
    var entry = Entry {
      position: Position(at + 1),
      hash,
      parent,
      request: none,
      reads: Set(),
      writes: Map(),
    }

    for word in words.words() {
      if word.strip_prefix("#") is some(request) {
        entry.request = request
      } else if word.cut('=') is (row, some(value)) {
        entry.writes[row] = value_of(value)
      } else {
        entry.reads.add(word)
      }
    }

    entries.push(entry)
  }

  entries
}

// Returns the same log from a server whose hashes are only the position.
pub fn with_weak_hashes(take entries: List<Entry>) -> List<Entry> {
  for edit entry in entries {
    entry.hash = "{entry.position}"
    if entry.position > 1 { entry.parent = "{entry.position - 1}" }
  }

  entries
}

// Returns up to `size` entries from just before a position, newest first, as a server does.
pub fn page_of(entries: [Entry], before: Int?, size: Int) -> List<Entry> {
  entries
    .filter(entry => entry.position < (before else Int.max_value()))
    .last_items(size)
    .reversed()
}

pub fn entry_json(entry: Entry) -> Text {
  var writes = Map<Text, RawJson>()
  for row, value in entry.writes { writes[row] = value.sent }

  json.object()
    .put("position", entry.position)
    .put("hash", entry.hash)
    .put("parent", entry.parent)
    .put("request", entry.request)
    .put("reads", entry.reads.keys())
    .put("writes", writes)
    .finish()
}

// Each entry is already JSON, and goes in as it's spelled, even if that's wrong.
pub fn page_json(entries: [Text], server: Str = "db-1") -> Text {
  "\{\"server\": \"{server}\", \"entries\": [{entries.join(", ")}]}"
}

pub fn search_logs(old_log: [Entry], new_log: [Entry], page_size: Int = 2) -> Search {
  search((side, before) => {
    page_of(if side is :old_leader { old_log } else { new_log }, before, page_size)
  })
}
