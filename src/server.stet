// Reads pages of one database server's log over HTTP.
import error
import gzip
import json
import web
import ./log { Entry, Position }
import ./log_page { Page, decode_page, entry_from, is_as_sent }

pub type PageSize = Int where it >= 1

// `name` is what the server calls itself, once it has sent a page.
pub type Server { api: web.Client, page_size: PageSize, pub readonly name: Text? }

pub fn Server.new(url: Url, auth: web.Auth?, page_size: PageSize) -> Server {
  Server { api: web.Client { site: web.site(url), auth }, page_size, name: none }
}

fn is_gzipped(response: web.Response) -> Bool {
  [coding] = response.headers.all("content-encoding") else return false
  coding.equals_no_case_ascii("gzip") or coding.equals_no_case_ascii("x-gzip")
}

// A Request's own `decompress` also applies to error pages. If one is cut off, its Retry-After is
// lost, and a 429 or 503 isn't tried again. So this only decompresses a successful reply.
fn decompress_page(take answer: web.SendResult) -> web.SendResult {
  if edit answer is :response(response)
      and response.ok()
      and is_gzipped(response)
      and not response.truncated
      and not response.body.is_empty() {
    response.body = gzip.decompress(
      response.body,
      json.max_size,
      allow_trailing_data: true,
    ) catch e {
      if e is :too_big { return :too_large(response.status, :decompressed) }
      return :truncated(response.status, :bad_gzip)
    }
  }

  answer
}

// Whether this could be the start of a page, but isn't a whole one. Only its JSON can show that,
// since a body may have no length, or the one that a proxy gave to the part that it got.
fn is_cut_off(response: web.Response) -> Bool {
  if response.status == 204 or response.truncated { return false }  // It's empty, or too large.

  body = response.body.trim_partial_char()
  start = (body.strip_prefix("\u{feff}") else body).trim_start()
  if start.is_empty() { return true }
  if start[0] != '{' { return false }

  // With no length, any broken JSON counts, such as a part of a page and then an error message.
  if response.maybe_truncated {
    return json.find_error(start, from_request: false)?.cause == :not_json
  }

  start.utf8() is some(text)
    and json.complete_partial(text) is some(completed)
    and not text.starts_with(completed)
}

// Sets `page` if the reply is one. Only other replies are looked at for a cut, so that a good page
// isn't parsed twice.
fn Server.send_once(self, path: Url, call: web.Request, edit page: Page?) -> web.SendResult {
  answer = decompress_page(@api.send(path, call))
  :response(response) = answer else return answer
  if not response.ok() { return answer }

  page = decode_page(response.full_body()) catch _ { none }
  if page is none and is_cut_off(response) { return :truncated(response.status, :ended_early) }
  answer
}

// Reading a log changes nothing, so a call that fails can simply be made again. A Client's own
// retries have a budget, which would end a long search of a flaky server.
fn Server.get(self, path: Url) -> Page {
  // One transaction may be very large, so a page may be as large as JSON can be.
  call = web.Request {
    headers: [("accept-encoding", "gzip")],
    timeout: 1m,
    max_body: json.max_size,
    allow_close_delimited: true,
    truncate_body: true,  // Otherwise a 429 or 503 whose body broke off isn't tried again.
  }

  retry = web.Retry { statuses: [408, 429, 500, 502, 503, 504], retry_truncated: true }
  var page: Page? = none
  answer = web.with_retries(call, retry, () => @send_once(path, call, edit page))
  if answer.status() is some(300..=399) {
    fail error.other("redirects aren't followed, so give that server's own address")
  }

  response = answer.require_success(call)
  page else decode_page(response.full_body())  // This fails with what's wrong.
}

// Returns the entries from just before a position, or from the end of the log, newest first.
pub fn Server.page(edit self, before: Position?) -> List<Entry> {
  claim if succeeds {
    last json.decode_strict<Page> returned sent
      and result.size == sent.entries.size
      and every at, entry in result { is_as_sent(entry, sent.entries[at]) }
  }

  // All the pages that are accepted come from one server.
  claim if succeeds {
    last json.decode_strict<Page> returned sent and @name == sent.server
  }

  claim old @name is none or @name == old @name

  Page { server, entries } = match before {
    some(position) => @get("/log?limit={@page_size}&before={position}")
    none => @get("/log?limit={@page_size}")
  }

  if @name is some(name) and name != server {
    fail error.other("it called itself {name}, and then {server}")
  }

  @name = server
  var page = List<Entry>()
  for sent in take entries { page.push(entry_from(sent)) }
  page
}
