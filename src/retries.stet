// Finds each stranded transaction's retry. That depends on no verdict, so it's done for all of them
// before any is judged.
import ./later_work { LaterWork, lists_requests }
import ./log { Entry }
import ./rules

// `retry` is an index into the new leader's later work, and `earlier` into the stranded work.
pub type Match = retried(retry: Size) | reused(earlier: Size) | unmatched

pub spec fn is_match(stranded: [Entry], later: [Entry], at: Int, found: Match) -> Bool {
  entry = stranded.get(at) else return false
  match found {
    :retried(retry) => rules.is_retry(stranded, later, at, retry)
    :reused(earlier) => earlier < at and rules.same_request(entry, stranded[earlier])
    :unmatched => not rules.is_reused(stranded, at)
      and every other in later { not rules.same_request(entry, other) }
  }
}

// `requests` has those of the stranded transactions before this one.
fn match_of(entry: Entry, requests: Map<Text, Size>, later: LaterWork) -> Match {
  request = entry.request else return :unmatched

  // This may be a duplicate, or a second step that no retry stands for. Only a person can tell.
  if requests.get(request) is some(earlier) { return :reused(earlier) }
  if later.retry_of(request) is some(retry) { :retried(retry) } else { :unmatched }
}

pub fn match_all(stranded: [Entry], later: LaterWork) -> List<Match> {
  claim result.size == stranded.size
  claim every at, found in result { is_match(stranded, later.entries, at, found) }

  var matches = List<Match>(), requests = Map<Text, Size>()
  for at, entry in stranded {
    invariant lists_requests(requests, stranded[..at])

    matches.push(match_of(entry, requests, later))
    if entry.request is some(request) { requests[request] = at }
  }

  matches
}
