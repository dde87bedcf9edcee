// Reads pages of one database server's log over HTTP, and calls again if that fails.
import error
import json
import web
import ./log { Entry, Position }
import ./log_page { Page, entry_from, is_as_sent, is_last_decoded }
import ./replies { Contents, read_reply }

pub type PageSize = Int where it >= 1

// `name` is what the server calls itself, once it has sent a page.
pub type Server { api: web.Client, page_size: PageSize, pub readonly name: Text? }

pub fn Server.new(url: Url, auth: web.Auth?, page_size: PageSize) -> Server {
  Server { api: web.Client { site: web.site(url), auth }, page_size, name: none }
}

// Reading a log changes nothing, so a call that fails can simply be made again. A Client's own
// retries have a budget, which would end a long search of a flaky server.
fn Server.get(self, path: Url) -> Page {
  claim if succeeds { is_last_decoded(result) }

  // One transaction may be very large, so a page may be as large as JSON can be.
  call = web.Request {
    headers: [("accept-encoding", "gzip")],
    timeout: 1m,
    max_body: json.max_size,
    allow_close_delimited: true,
    truncate_body: true,  // Otherwise a 429 or 503 whose body broke off isn't tried again.
  }

  retry = web.Retry { statuses: [408, 429, 500, 502, 503, 504], retry_truncated: true }

  // `with_retries` only takes each try's answer, so the last one's contents are kept here.
  var last_contents: Contents? = none
  answer = web.with_retries(call, retry, () => {
    reply = read_reply(@api.send(path, call))
    last_contents = take reply.contents
    reply.answer
  })

  if answer.status() is some(300..=399) {
    fail error.other("redirects aren't followed, so give that server's own address")
  }

  _ = answer.require_success(call).full_body()  // This also fails if the page is too large.
  match take last_contents {
    some(:page(page)) => page
    some(:not_a_page(problem)) => fail problem
    none => panic("a successful response with its full body has contents")
  }
}

// Returns the entries from just before a position, or from the end of the log, newest first.
pub fn Server.page(edit self, before: Position?) -> List<Entry> {
  claim if succeeds {
    last json.decode_strict<Page> returned sent
      and result.size == sent.entries.size
      and every at, entry in result { is_as_sent(entry, sent.entries[at]) }
  }

  // All the pages that are accepted come from one server.
  claim if succeeds {
    last json.decode_strict<Page> returned sent and @name == sent.server
  }

  claim old @name is none or @name == old @name

  Page { server, entries } = match before {
    some(position) => @get("/log?limit={@page_size}&before={position}")
    none => @get("/log?limit={@page_size}")
  }

  if @name is some(name) and name != server {
    fail error.other("it called itself {name}, and then {server}")
  }

  @name = server
  var page = List<Entry>()
  for sent in take entries { page.push(entry_from(sent)) }
  page
}
