// A page of a log as a server spells it, and the entries that it stands for.
import json { Json, RawJson }
import ./log { Entry, Position, Row, Value }

// An empty name would match every other empty one.
pub type Name = Text where not it.is_empty(), "can't be empty"

// `reads` has no default, since a transaction whose reads were left out could pass for recoverable.
pub data SentEntry is Json {
  position: Position,
  hash: Name,
  parent: Name?,
  request: Name?,
  reads: List<Row>,
  writes: Map<Row, RawJson>,
}

pub data Page is Json { server: Name, entries: List<SentEntry> }

// This is strict so that a misspelled "request" is refused, and doesn't hide the retries.
pub fn decode_page(body: [u8]) -> Page { json.decode_strict<Page>(body) }

pub spec fn is_last_decoded(page: Page) -> Bool {
  last json.decode_strict<Page> returned decoded and identical(decoded, page)
}

pub spec fn is_as_sent(entry: Entry, sent: SentEntry) -> Bool {
  entry.position == sent.position
    and entry.hash == sent.hash
    and entry.parent == sent.parent
    and entry.request == sent.request
    and (every row: Row { entry.reads.has(row) == sent.reads.has(row) })
    and (every row: Row { entry.writes.has(row) == sent.writes.has(row) })
    and every row, raw in sent.writes {
      entry.writes.get(row) is some(value)
        and identical(value.sent, raw)
        and json.normalize(raw.text()) returns spelling
        and entry.wrote(row) == spelling
    }
}

pub fn entry_from(take sent: SentEntry) -> Entry {
  claim is_as_sent(result, old sent)

  var writes = Map<Row, Value>()
  for row, raw in sent.writes { writes[row] = Value(raw) }

  Entry {
    position: sent.position,
    hash: sent.hash,
    parent: sent.parent,
    request: sent.request,
    reads: Set.of(sent.reads),
    writes,
  }
}
