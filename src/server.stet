// Reads pages of one database server's log over HTTP.
import error
import json { Json, RawJson }
import web
import ./log { Entry, Position, Row, Value }

// An empty name would match every other empty one.
type Name = Text where not it.is_empty(), "can't be empty"

// `reads` has no default, since a transaction whose reads were left out could pass for recoverable.
data SentEntry is Json {
  position: Position,
  hash: Name,
  parent: Name?,
  request: Name?,
  reads: List<Row>,
  writes: Map<Row, RawJson>,
}

data Page is Json { server: Name, entries: List<SentEntry> }

spec fn is_as_sent(entry: Entry, sent: SentEntry) -> Bool {
  entry.position == sent.position
    and entry.hash == sent.hash
    and entry.parent == sent.parent
    and entry.request == sent.request
    and (every row: Row { entry.reads.has(row) == sent.reads.has(row) })
    and (every row: Row { entry.writes.has(row) == sent.writes.has(row) })
    and every row, raw in sent.writes {
      entry.writes.get(row) is some(value)
        and identical(value.sent, raw)
        and json.normalize(raw.text()) returns spelling
        and entry.wrote(row) == spelling
    }
}

fn entry_from(take sent: SentEntry) -> Entry {
  claim is_as_sent(result, old sent)

  var writes = Map<Row, Value>()
  for row, raw in sent.writes { writes[row] = Value(raw) }

  Entry {
    position: sent.position,
    hash: sent.hash,
    parent: sent.parent,
    request: sent.request,
    reads: Set.of(sent.reads),
    writes,
  }
}

pub type PageSize = Int where it >= 1

// `name` is what the server calls itself, once it has sent a page.
pub type Server { api: web.Client, page_size: PageSize, pub readonly name: Text? }

// Reading a log changes nothing, so a call that fails can simply be made again.
pub fn Server.new(url: Url, auth: web.Auth?, page_size: PageSize) -> Server {
  retry = web.Retry { statuses: [429, 500, 502, 503, 504] }
  Server {
    api: web.Client { site: web.site(url), auth, timeout: 1m, retry },
    page_size,
    name: none,
  }
}

// Returns the entries from just before a position, or from the end of the log, newest first.
pub fn Server.page(edit self, before: Position?) -> List<Entry> {
  claim if succeeds {
    last json.decode_strict<Page> returned sent
      and result.size == sent.entries.size
      and every at, entry in result { is_as_sent(entry, sent.entries[at]) }
  }

  // One transaction may be very large, so a page may be as large as JSON can be.
  call = web.Request { decompress: true, allow_close_delimited: true, max_body: json.max_size }
  response = match before {
    some(position) => @api.request("/log?limit={@page_size}&before={position}", call)
    none => @api.request("/log?limit={@page_size}", call)
  }

  // This is strict so that a misspelled "request" is refused, and doesn't hide the retries.
  Page { server, entries } = json.decode_strict<Page>(response.body)
  if @name is some(name) and name != server {
    fail error.other("it called itself {name}, and then {server}")
  }

  @name = server
  var page = List<Entry>()
  for sent in take entries { page.push(entry_from(sent)) }
  page
}
