// Searches two logs backward for their last shared entry.
import ./log { Entry, Position, Tail }

pub table Side | title: LogLine {
  old_leader   | "the old leader"
  new_leader   | "the new leader"
}

// One server's pages don't fit together.
pub type BrokenLog { pub side: Side, pub reason: log.Break }

// Both servers have the same hash at this position, but for different transactions.
pub type Contradiction { pub position: Position }

// A finished search.
pub type Search {
  pub readonly old_log: Tail,
  pub readonly new_log: Tail,
  pub readonly compared_back_to: Position?,  // none if no position was found in both logs
  pub readonly shared: Position?,
}
  // Both servers sent the shared entry, with the same hash, parent, request, reads and writes.
  claim if @shared is some(position) { agree_at(@old_log, @new_log, position) }

  // It's the last one that they share. If there's none, nothing that was compared is shared.
  claim every position: Position {
    if @compared_back_to is some(oldest) and position >= oldest and @shared != position {
      not agree_at(@old_log, @new_log, position)
    }
  }
  claim @shared is none or @shared == @compared_back_to

  // Nothing that was read from both servers shows a difference before the shared entry.
  claim if @shared is some(position) { agree_up_to(@old_log, @new_log, position) }

spec fn agree_at(old_log: Tail, new_log: Tail, position: Position) -> Bool {
  old_log.at(position) is some(a) and new_log.at(position) is some(b) and a == b
}

spec fn both_have(old_log: Tail, new_log: Tail, position: Position) -> Bool {
  old_log.at(position) is not none and new_log.at(position) is not none
}

spec fn agree_up_to(old_log: Tail, new_log: Tail, last: Position) -> Bool {
  every position: Position {
    if position <= last and both_have(old_log, new_log, position) {
      agree_at(old_log, new_log, position)
    }
  }
}

spec fn differ_at(old_log: Tail, new_log: Tail, position: Position) -> Bool {
  old_log.at(position) is some(a) and new_log.at(position) is some(b) and a.hash != b.hash
}

spec fn has_grown(before: Tail, after: Tail) -> Bool {
  before.entries.size <= after.entries.size
    and every at, entry in before.entries { identical(after.entries[at], entry) }
}

// Reads pages until the tail reaches back to `position`. Returns false if the log ends first.
fn reach<E>(
  edit tail: Tail,
  side: Side,
  position: Position,
  page: fn(Side, Position?) -> List<Entry> fails E,
) -> Bool {
  claim has_grown(old tail, tail)
  claim if succeeds and result and tail.oldest() is some(oldest) { oldest <= position }

  while tail.oldest() is some(oldest) and oldest > position {
    entries = page(side, oldest)
    if entries.is_empty() { return false }
    add_page(edit tail, side, entries)
  }

  true
}

fn add_page(edit tail: Tail, side: Side, take entries: List<Entry>) {
  claim has_grown(old tail, tail)

  for entry in take entries {
    tail.add_older(entry) catch reason { fail BrokenLog { side, reason } }
  }
}

fn is_shared(old_entry: Entry, new_entry: Entry) -> Bool {
  if old_entry.hash != new_entry.hash { return false }
  if old_entry != new_entry { fail Contradiction { position: old_entry.position } }
  true
}

// Heartbeats are alike on any two servers, so a weak hash is all that would make one look shared.
// This reads both logs back to the last entry that did something, for `check_history` to compare.
fn read_past_heartbeats<E>(
  edit old_log: Tail,
  edit new_log: Tail,
  shared: Position,
  page: fn(Side, Position?) -> List<Entry> fails E,
) {
  claim has_grown(old old_log, old_log) and has_grown(old new_log, new_log)

  for position in reverse 1..shared {
    child = old_log.at(position + 1) else panic("the old log reaches this position")
    if not child.is_heartbeat() { return }
    if not reach(edit old_log, :old_leader, position, page) { return }
    if not reach(edit new_log, :new_leader, position, page) { return }
  }
}

// A shared hash says that all the entries before it are alike too. A hash that doesn't cover them
// would hide stranded work, so this checks those that have been read from both servers.
fn check_history(old_log: Tail, new_log: Tail, shared: Position) {
  proved require both_have(old_log, new_log, shared)
  claim succeeds == agree_up_to(old_log, new_log, shared)

  for position in reverse 1..=shared {
    old_entry = old_log.at(position) else return
    new_entry = new_log.at(position) else return
    if old_entry != new_entry { fail Contradiction { position } }
  }
}

// `page` returns a server's entries from just before a position, or from the end of its log if that
// is none. They come newest first, and there are none if the server has nothing older.
pub fn search<E>(page: fn(Side, Position?) -> List<Entry> fails E) -> Search {
  // The old leader goes first, so that an entry which reaches the new leader in between isn't taken
  // for a stranded one.
  var old_log = Tail(), new_log = Tail()
  add_page(edit old_log, :old_leader, page(:old_leader, none))
  add_page(edit new_log, :new_leader, page(:new_leader, none))

  var compared_back_to: Position? = none
  start = min(old_log.newest() else 0, new_log.newest() else 0)
  for position in reverse 1..=start {
    invariant (compared_back_to else start + 1) == position + 1
    invariant every done: Position {
      if position < done <= start { differ_at(old_log, new_log, done) }
    }

    if not reach(edit old_log, :old_leader, position, page) { break }
    if not reach(edit new_log, :new_leader, position, page) { break }

    compared_back_to = position
    old_entry = old_log.at(position) else panic("the old log reaches this position")
    new_entry = new_log.at(position) else panic("the new log reaches this position")
    if is_shared(old_entry, new_entry) {
      read_past_heartbeats(edit old_log, edit new_log, position, page)
      check_history(old_log, new_log, position)
      return Search { old_log, new_log, compared_back_to, shared: position }
    }
  }

  Search { old_log, new_log, compared_back_to, shared: none }
}

// Whether `entries` are all that the tail has after this position, each once and in order.
spec fn is_rest_of(tail: Tail, position: Position, entries: [Entry]) -> Bool {
  tail.newest() == position + entries.size and every at, entry in entries {
    entry.position == position + 1 + at and identical(tail.at(entry.position), some(entry))
  }
}

// The shared entry, and what each server did after it, oldest first.
pub data Fork { shared: Entry, stranded: List<Entry>, later: List<Entry> }

pub fn Search.into_fork(take self) -> Fork? {
  claim (result is none) == (old @shared is none)
  claim if result is some(fork) {
    old @shared == fork.shared.position
      and is_rest_of(old @old_log, fork.shared.position, fork.stranded)
      and is_rest_of(old @new_log, fork.shared.position, fork.later)
  }

  position = try @shared
  Search { old_log, new_log, .. } = take self
  shared = copy old_log.at(position) else panic("the shared entry was read")
  Fork {
    shared,
    stranded: old_log.into_entries_after(position),
    later: new_log.into_entries_after(position),
  }
}
