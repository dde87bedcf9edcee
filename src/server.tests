import web
import ./samples { page_json }

fn empty_page(server: Str = "db-1") -> web.SendResult { web.reply(200, page_json([], server)) }

fn read_replies(take replies: List<web.SendResult>) -> List<Entry> {
  var http = web.FakeHttp { replies }
  var server = Server("https://db.example", none, 50)
  with Http = edit http { server.page(none) }
}

pub fn read_entries(entry: Str) -> List<Entry> {
  read_replies([web.reply(200, page_json([entry]))])
}

// A reply that has no length, and ends when the connection does.
fn streamed(body: [u8]) -> web.SendResult {
  :response(web.Response { status: 200, body, maybe_truncated: true })
}

test "pages are asked for by position, and asked for again after a server error" {
  var http = web.FakeHttp { replies: [empty_page(), web.reply(500), empty_page()] }
  var server = Server("https://db.example/admin", none, 50)
  with Http = edit http { expect server.page(none) == [] and server.page(7) == [] }

  expect server.name == "db-1"
  expect http.sent.all(sent => sent.header("accept-encoding") == "gzip")
  expect http.sent.map(sent => sent.url) == [
    "https://db.example/admin/log?limit=50",
    "https://db.example/admin/log?limit=50&before=7",
    "https://db.example/admin/log?limit=50&before=7",
  ]
}

test "a page that's cut off, or that the server timed out on, is asked for again" {
  fault = each(streamed(page_json([]).first_bytes(23)), web.reply(408))
  expect read_replies([fault, empty_page()]) == []
}

test "a cut page that begins with a byte-order mark is asked for again" {
  page = "\u{feff}" + page_json([])
  expect read_replies([streamed(page.first_bytes(20)), streamed(page)]) == []
}

test "a page is read the same wherever it's first cut, however it begins and is sent" {
  row = `[-1.5e+3, true, false, null, "é😀\"\\\u00e9\ud83d\ude00\ud800 }]}", {"b": {}}]`
  entry = "\{\"position\": 12, \"hash\": \"h\", \"reads\": [], \"writes\": \{\"é\": {row}}}"
  start = each("", "\u{feff}") + each("", " \r\n\t")
  page = start + page_json([entry])
  maybe_truncated = each(false, true)
  whole = read_entries(entry)
  for size in 0..page.size {
    cut = web.Response { status: 200, body: page.bytes[..size], maybe_truncated }
    expect read_replies([:response(cut), streamed(page)]) == whole
  }
}

test "a reply that isn't a page at all isn't taken for one that was cut off" {
  expect read_replies([streamed("<html>"), empty_page()]) fails json.Error { .. }
}

test "a page that's too large isn't asked for again, even if it's gzipped" {
  :response(start) = web.reply(200, "\{", [("content-encoding", each("identity", "gzip"))])
    else panic("a reply is a response")
  too_large = web.Response { ..start, truncated: true, truncation_accepted: true }
  expect read_replies([:response(too_large), empty_page()]) fails error.Error { .. }
}

test "a 204 isn't asked for again, even if it says that it's gzipped" {
  no_content = web.reply(204, "", [("content-encoding", each("identity", "gzip"))])
  expect read_replies([no_content, empty_page()]) fails json.Error { .. }
}

// The ways that a call can go wrong, though the next one may work.
type Fault = turned_away(u8) | cut_off(u8) | broke_off | timed_out

fn Fault.reply(self, page: [u8]) -> web.SendResult {
  statuses: [u16; 6] = [408, 429, 500, 502, 503, 504]
  match self {
    :turned_away(choice) => web.reply(statuses[choice % 6])
    :cut_off(size) => streamed(page[..Int(size) % page.size])
    :broke_off => :truncated(200, :ended_early)
    :timed_out => :timed_out
  }
}

test "a page is read after any three passing faults, and given up after four" (faults: [Fault; 4]) {
  entry = `{"position": 1, "hash": "h", "reads": ["é"], "writes": {"a": [1.5e3, null]}}`
  page = page_json([entry])
  replies = faults.map(fault => fault.reply(page)) + [streamed(page)]
  for first in 1..=4 { expect read_replies(replies[first..]) == read_entries(entry) }
  expect read_replies(replies) fails error.Error { .. }
}

test "pages from two servers behind one address are refused" {
  var http = web.FakeHttp { replies: [empty_page(), empty_page("db-2")] }
  var server = Server("https://db.example", none, 50)
  with Http = edit http {
    _ = server.page(none)
    expect server.page(7) fails error.Error { .. }
  }
}
