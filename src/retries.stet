// Finds each stranded transaction's retry. That depends on no verdict, so it's done for all of them
// before any is judged.
import ./decisions { Choice }
import ./failover { Failover }
import ./later_work { LaterWork, lists_requests }
import ./log { Entry }
import ./rules

// `retry` and `other` are indexes into the new leader's later work, and `earlier` into the stranded
// work.
pub type Match = retried(retry: Size) | reused(earlier: Size) | done_twice(other: Size) | unmatched

pub spec fn is_match(failover: Failover, at: Int, found: Match) -> Bool {
  entry = failover.stranded.get(at) else return false
  match found {
    :retried(retry) => rules.is_retry(failover, at, retry)
    :done_twice(other) => rules.is_first_duplicate(failover, at, other)
    :reused(earlier) => rules.is_reused(failover, at)
      and earlier < at
      and rules.same_request(entry, failover.stranded[earlier])
    :unmatched => failover.choices.get(at) is not some(:redone(_))
      and not rules.is_reused(failover, at)
      and every other in failover.later { not rules.same_request(entry, other) }
  }
}

// `requests` has those of the stranded transactions before this one.
fn match_of(entry: Entry, choice: Choice, requests: Map<Text, Size>, later: LaterWork) -> Match {
  if choice is :redone(retry) {
    if entry.request is some(request) and later.other_use(request, retry) is some(other) {
      return :done_twice(other)
    }

    return :retried(retry)
  }

  request = entry.request else return :unmatched

  // This may be a duplicate, or a second step that no retry stands for. Only a person can tell.
  if requests.get(request) is some(earlier) { return :reused(earlier) }
  if later.retry_of(request) is some(retry) { :retried(retry) } else { :unmatched }
}

pub fn match_all(failover: Failover, later: LaterWork) -> List<Match> {
  proved require failover.has_valid_choices() and identical(later.entries, failover.later)
  claim result.size == failover.stranded.size
  claim every at, found in result { is_match(failover, at, found) }

  var matches = List<Match>(), requests = Map<Text, Size>()
  for at, entry in failover.stranded {
    invariant lists_requests(requests, failover.stranded[..at])

    matches.push(match_of(entry, failover.choices[at], requests, later))
    if entry.request is some(request) { requests[request] = at }
  }

  matches
}
