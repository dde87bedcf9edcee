// Finds what one reply holds. It may be gzipped, and may have been cut off on its way.
import gzip
import json
import web
import ./log_page { Page, decode_page, is_last_decoded }

pub type Contents = page(Page) | not_a_page(json.Error)

// `answer` says how the call went, and counts a cut that only the body shows as `:truncated`. There
// are `contents` just if it's a successful response with all of its body.
pub data Reply { answer: web.SendResult, contents: Contents? = none }

fn is_gzipped(response: web.Response) -> Bool {
  [coding] = response.headers.all("content-encoding") else return false
  coding.equals_no_case_ascii("gzip") or coding.equals_no_case_ascii("x-gzip")
}

// Whether this could be the start of a page, but isn't a whole one. Only its JSON can show that,
// since a body may have no length, or the one that a proxy gave to the part that it got.
fn is_cut_off(response: web.Response) -> Bool {
  if response.status == 204 { return false }  // That status says that it's meant to be empty.

  body = response.body.trim_partial_char()
  start = (body.strip_prefix("\u{feff}") else body).trim_start()
  if start.is_empty() { return true }
  if start[0] != '{' { return false }

  // With no length, any broken JSON counts, such as a part of a page and then an error message.
  if response.maybe_truncated {
    return json.find_error(start, from_request: false)?.cause == :not_json
  }

  start.utf8() is some(text)
    and json.complete_partial(text) is some(completed)
    and not text.starts_with(completed)
}

// A cut is only looked for once decoding has failed, so that a good page isn't parsed twice.
fn read_plain(take response: web.Response) -> Reply {
  page = decode_page(response.body) catch e {
    if is_cut_off(response) {
      return Reply { answer: :truncated(response.status, :ended_early) }
    }

    return Reply { answer: :response(response), contents: :not_a_page(e) }
  }

  Reply { answer: :response(response), contents: :page(page) }
}

fn read_gzipped(take response: web.Response) -> Reply {
  // An empty body would count as bad gzip, and so as a cut, even in a 204.
  if response.body.is_empty() { return read_plain(response) }

  response.body = gzip.decompress(response.body, json.max_size, allow_trailing_data: true) catch e {
    if e is :too_big {
      return Reply { answer: :too_large(response.status, :decompressed) }
    }

    return Reply { answer: :truncated(response.status, :bad_gzip) }
  }

  read_plain(response)
}

pub fn read_reply(take answer: web.SendResult) -> Reply {
  claim if result.contents is some(:page(page)) { is_last_decoded(page) }

  match take answer {
    // An error page isn't decompressed, as it would be by a Request's own `decompress`. If it were
    // cut off, that would lose its Retry-After, and a 429 or 503 wouldn't be tried again.
    :response(response) if not response.ok() => Reply { answer: :response(response) }

    // This is the start of a page that's too large. It looks cut, but asking again won't help.
    :response(response) if response.truncated => Reply { answer: :response(response) }

    :response(response) if is_gzipped(response) => read_gzipped(response)
    :response(response) => read_plain(response)
    failed => Reply { answer: failed }
  }
}
