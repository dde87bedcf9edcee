// Searches two logs backward for their last shared entry.
import ./log { Entry, Position, Tail }

pub table Side | title: LogLine {
  old_leader   | "the old leader"
  new_leader   | "the new leader"
}

// One server's pages don't fit together.
pub type BrokenLog { pub side: Side, pub reason: log.Break }

// Both servers have the same hash at this position, but for different transactions.
pub type Contradiction { pub position: Position }

// A finished search.
pub type Search {
  pub readonly old_log: Tail,
  pub readonly new_log: Tail,
  pub readonly compared_back_to: Position?,  // none if no position was found in both logs
  pub readonly shared: Position?,
}
  // Both servers sent the shared entry, with the same hash, parent, request, reads and writes.
  claim if @shared is some(position) { agree_at(@old_log, @new_log, position) }

  // It's the last one that they share. If there's none, nothing that was compared is shared.
  claim every position: Position {
    if @compared_back_to is some(oldest) and position >= oldest and @shared != position {
      not agree_at(@old_log, @new_log, position)
    }
  }
  claim @shared is none or @shared == @compared_back_to

  // Without one, the search stopped at the oldest position that was read from both servers.
  claim if @compared_back_to is some(oldest) { both_have(@old_log, @new_log, oldest) }
  claim every position: Position {
    if @shared is none and both_have(@old_log, @new_log, position) {
      @compared_back_to is some(oldest) and oldest <= position
    }
  }

  // Nothing that was read from both servers shows a difference before the shared entry.
  claim if @shared is some(position) { agree_up_to(@old_log, @new_log, position) }

spec fn agree_at(old_log: Tail, new_log: Tail, position: Position) -> Bool {
  old_log.at(position) is some(a) and new_log.at(position) is some(b) and a.is_like(b)
}

spec fn both_have(old_log: Tail, new_log: Tail, position: Position) -> Bool {
  old_log.at(position) is not none and new_log.at(position) is not none
}

spec fn agree_up_to(old_log: Tail, new_log: Tail, last: Position) -> Bool {
  every position: Position {
    if position <= last and both_have(old_log, new_log, position) {
      agree_at(old_log, new_log, position)
    }
  }
}

spec fn differ_at(old_log: Tail, new_log: Tail, position: Position) -> Bool {
  old_log.at(position) is some(a) and new_log.at(position) is some(b) and a.hash != b.hash
}

// Whether the hashes differ at each position after this one, up to the end of the shorter log.
spec fn differ_after(old_log: Tail, new_log: Tail, last: Int) -> Bool {
  every position: Position {
    if last < position <= min(old_log.newest() else 0, new_log.newest() else 0) {
      differ_at(old_log, new_log, position)
    }
  }
}

spec fn has_grown(before: Tail, after: Tail) -> Bool {
  before.entries.size <= after.entries.size
    and every at, entry in before.entries { identical(after.entries[at], entry) }
}

// Whether `entries` are a right answer from a server whose log is `whole`. A page may be of any
// length, but is only empty if there's nothing older.
spec fn is_page_of(whole: Tail, before: Position?, entries: [Entry]) -> Bool {
  first = if before is some(position) { (whole.newest() else 0) - position + 1 } else { 0 }
  appear_in(whole, first, entries) and (entries.size > 0 or first == whole.entries.size)
}

spec fn appear_in(whole: Tail, first: Int, entries: [Entry]) -> Bool {
  0 <= first
    and first + entries.size <= whole.entries.size
    and every at, entry in entries { identical(whole.entries[first + at], entry) }
}

// Whether no call has failed so far, and this server has answered each of its own from `whole`.
spec fn serves(side: Side, whole: Tail) -> Bool {
  read_page never failed and every read_page(asked, before, _) returned entries {
    if asked == side { is_page_of(whole, before, entries) }
  }
}

spec fn both_serve(old_whole: Tail, new_whole: Tail) -> Bool {
  serves(:old_leader, old_whole) and serves(:new_leader, new_whole)
}

// Whether the two logs are alike up to any position where they have the same hash.
spec fn have_true_hashes(old_log: Tail, new_log: Tail) -> Bool {
  every position: Position {
    if both_have(old_log, new_log, position) and not differ_at(old_log, new_log, position) {
      agree_up_to(old_log, new_log, position)
    }
  }
}

// Whether the log has only heartbeats after `position`, up to `last`.
spec fn is_idle(whole: Tail, position: Position, last: Position) -> Bool {
  every entry in whole.entries {
    if position < entry.position <= last {
      entry.request is none and entry.reads.size == 0 and entry.writes.size == 0
    }
  }
}

// Whether the tail is the end of `whole`, with its newest entry if it has any.
spec fn is_end_of(tail: Tail, whole: Tail) -> Bool {
  has_grown(tail, whole) and tail.newest() == whole.newest()
}

// Claims can't name the calls of a parameter, so every page is read through this.
fn read_page<E>(
  side: Side,
  before: Position?,
  page: fn(Side, Position?) -> List<Entry> fails E,
) -> List<Entry> {
  page(side, before)
}

fn read_end<E>(side: Side, page: fn(Side, Position?) -> List<Entry> fails E) -> Tail {
  claim every whole: Tail {
    if serves(side, whole) { succeeds and is_end_of(result, whole) }
  }

  var tail = Tail()
  add_page(edit tail, side, read_page(side, none, page))
  tail
}

// Reads pages until the tail reaches back to `position`. Returns false if the log ends first.
fn reach<E>(
  edit tail: Tail,
  side: Side,
  position: Position,
  page: fn(Side, Position?) -> List<Entry> fails E,
) -> Bool {
  claim has_grown(old tail, tail)
  claim if succeeds and tail.oldest() is some(oldest) { result == (oldest <= position) }
  claim every whole: Tail {
    if serves(side, whole) and is_end_of(old tail, whole) {
      succeeds and is_end_of(tail, whole) and (result or whole.at(position) is none)
    }
  }

  while tail.oldest() is some(oldest) and oldest > position {
    entries = read_page(side, oldest, page)
    if entries.is_empty() { return false }
    add_page(edit tail, side, entries)
  }

  true
}

fn add_page(edit tail: Tail, side: Side, take entries: List<Entry>) {
  claim has_grown(old tail, tail)
  claim if succeeds { identical(tail.entries, old tail.entries + old entries) }
  claim every whole: Tail {
    if has_grown(old tail, whole) and appear_in(whole, old tail.entries.size, old entries) {
      succeeds
    }
  }

  for at, entry in take entries {
    invariant identical(tail.entries, old tail.entries + (old entries)[..at])

    tail.add_older(entry) catch reason { fail BrokenLog { side, reason } }
  }
}

fn is_shared(old_entry: Entry, new_entry: Entry) -> Bool {
  if old_entry.hash != new_entry.hash { return false }
  if not old_entry.is_like(new_entry) { fail Contradiction { position: old_entry.position } }
  true
}

// Heartbeats are alike on any two servers, so a weak hash is all that would make one look shared.
// This reads both logs back to the last entry that did something, for `check_history` to compare.
fn read_past_heartbeats<E>(
  edit old_log: Tail,
  edit new_log: Tail,
  shared: Position,
  page: fn(Side, Position?) -> List<Entry> fails E,
) {
  proved require both_have(old_log, new_log, shared)
  claim has_grown(old old_log, old_log) and has_grown(old new_log, new_log)
  claim every old_whole: Tail, new_whole: Tail {
    if both_serve(old_whole, new_whole)
        and is_end_of(old old_log, old_whole)
        and is_end_of(old new_log, new_whole) {
      succeeds
        and is_end_of(old_log, old_whole)
        and is_end_of(new_log, new_whole)
        and every position: Position {
          if position <= shared
              and both_have(old_whole, new_whole, position)
              and is_idle(old_whole, position, shared) {
            both_have(old_log, new_log, position)
          }
        }
    }
  }

  for position in reverse 1..shared {
    invariant both_have(old_log, new_log, position)
    invariant every old_whole: Tail, new_whole: Tail {
      if both_serve(old_whole, new_whole)
          and is_end_of(old old_log, old_whole)
          and is_end_of(old new_log, new_whole) {
        is_end_of(old_log, old_whole) and is_end_of(new_log, new_whole)
      }
    }

    child = old_log.at(position + 1) else panic("the old log reaches this position")
    if not child.is_heartbeat() { return }
    if not reach(edit old_log, :old_leader, position, page) { return }
    if not reach(edit new_log, :new_leader, position, page) { return }
  }
}

// A shared hash says that all the entries before it are alike too. A hash that doesn't cover them
// would hide stranded work, so this checks those that have been read from both servers.
fn check_history(old_log: Tail, new_log: Tail, shared: Position) {
  proved require both_have(old_log, new_log, shared)
  claim succeeds == agree_up_to(old_log, new_log, shared)
  claim every old_whole: Tail, new_whole: Tail {
    if is_end_of(old_log, old_whole)
        and is_end_of(new_log, new_whole)
        and agree_up_to(old_whole, new_whole, shared) {
      succeeds
    }
  }

  for position in reverse 1..=shared {
    old_entry = old_log.at(position) else return
    new_entry = new_log.at(position) else return
    if not old_entry.is_like(new_entry) { fail Contradiction { position } }
  }
}

// `page` returns a server's entries from just before a position, or from the end of its log if that
// is none. They come newest first, and there are none if the server has nothing older.
pub fn search<E>(page: fn(Side, Position?) -> List<Entry> fails E) -> Search {
  // Servers that keep to the API are never refused.
  claim every old_whole: Tail, new_whole: Tail {
    if both_serve(old_whole, new_whole) and have_true_hashes(old_whole, new_whole) { succeeds }
  }

  // What was read from each server is the end of its own log.
  claim every old_whole: Tail, new_whole: Tail {
    if succeeds and both_serve(old_whole, new_whole) {
      is_end_of(result.old_log, old_whole) and is_end_of(result.new_log, new_whole)
    }
  }

  // If the logs share an entry, however far back, the last such entry is found.
  claim every old_whole: Tail, new_whole: Tail, position: Position {
    if succeeds and both_serve(old_whole, new_whole) and agree_at(old_whole, new_whole, position) {
      result.shared is some(shared) and shared >= position
    }
  }

  // Whatever the hashes are, a difference that only heartbeats follow is never passed over.
  claim every old_whole: Tail, new_whole: Tail, position: Position {
    if succeeds
        and both_serve(old_whole, new_whole)
        and result.shared is some(shared)
        and position <= shared
        and both_have(old_whole, new_whole, position)
        and is_idle(old_whole, position, shared) {
      agree_at(old_whole, new_whole, position)
    }
  }

  // The old leader goes first, so that an entry which reaches the new leader in between isn't taken
  // for a stranded one.
  var old_log = read_end(:old_leader, page)
  var new_log = read_end(:new_leader, page)

  var compared_back_to: Position? = none
  start = min(old_log.newest() else 0, new_log.newest() else 0)
  for position in reverse 1..=start {
    invariant (compared_back_to else start + 1) == position + 1
    invariant start == min(old_log.newest() else 0, new_log.newest() else 0)
    invariant differ_after(old_log, new_log, position)

    invariant every old_whole: Tail, new_whole: Tail {
      if both_serve(old_whole, new_whole) {
        is_end_of(old_log, old_whole) and is_end_of(new_log, new_whole)
      }
    }

    if not reach(edit old_log, :old_leader, position, page) { break }
    prove differ_after(old_log, new_log, position)
    if not reach(edit new_log, :new_leader, position, page) { break }
    prove differ_after(old_log, new_log, position)

    compared_back_to = position
    old_entry = old_log.at(position) else panic("the old log reaches this position")
    new_entry = new_log.at(position) else panic("the new log reaches this position")
    prove every old_whole: Tail, new_whole: Tail {
      if both_serve(old_whole, new_whole)
          and have_true_hashes(old_whole, new_whole)
          and old_entry.hash == new_entry.hash {
        agree_up_to(old_whole, new_whole, position) and old_entry.is_like(new_entry)
      }
    }

    if is_shared(old_entry, new_entry) {
      read_past_heartbeats(edit old_log, edit new_log, position, page)
      check_history(old_log, new_log, position)
      return Search { old_log, new_log, compared_back_to, shared: position }
    }
  }

  prove if compared_back_to is some(oldest) { differ_after(old_log, new_log, oldest - 1) }
  proof if compared_back_to is some(oldest) { none_is_shared(old_log, new_log, oldest - 1) }
  Search { old_log, new_log, compared_back_to, shared: none }
}

proof fn none_is_shared(old_log: Tail, new_log: Tail, last: Int) {
  require differ_after(old_log, new_log, last)
  claim every position: Position {
    if position > last { not agree_at(old_log, new_log, position) }
  }
}

// Whether `entries` are all that the tail has after this position, each once and in order.
spec fn is_rest_of(tail: Tail, position: Position, entries: [Entry]) -> Bool {
  tail.newest() == position + entries.size and every at, entry in entries {
    entry.position == position + 1 + at and identical(tail.at(entry.position), some(entry))
  }
}

// The shared entry, and what each server did after it, oldest first.
pub data Fork { shared: Entry, stranded: List<Entry>, later: List<Entry> }

// Whether each server's positions count up from the shared entry.
pub spec fn is_numbered(fork: Fork) -> Bool {
  (every at, entry in fork.stranded { entry.position == fork.shared.position + 1 + at })
    and every at, entry in fork.later { entry.position == fork.shared.position + 1 + at }
}

pub fn Search.into_fork(take self) -> Fork? {
  claim (result is none) == (old @shared is none)
  claim if result is some(fork) {
    old @shared == fork.shared.position
      and identical((old @old_log).at(fork.shared.position), some(fork.shared))
      and is_rest_of(old @old_log, fork.shared.position, fork.stranded)
      and is_rest_of(old @new_log, fork.shared.position, fork.later)
  }

  position = try @shared
  Search { old_log, new_log, .. } = take self
  shared = copy old_log.at(position) else panic("the shared entry was read")
  Fork {
    shared,
    stranded: old_log.into_entries_after(position),
    later: new_log.into_entries_after(position),
  }
}
