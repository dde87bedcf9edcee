import ./samples { log_of, page_of, search_logs, value_of, with_weak_hashes }

fn shared_by(old_log: [Str], new_log: [Str]) -> Position? {
  search_logs(log_of(old_log), log_of(new_log), each(1, 2, 100)).shared
}

test "the last shared entry is found, whichever log is longer" {
  expect shared_by(["a=1", "b=1", "c=1", "d=1", "e=1"], ["a=1", "b=1", "x=1"]) == 2
  expect shared_by(["a=1", "b=1"], ["a=1", "x=1", "y=1", "z=1"]) == 1
}

test "one log may be the start of the other" {
  expect shared_by(["a=1", "b=1", "c=1"], ["a=1"]) == 1
  expect shared_by(["a=1", "b=1"], ["a=1", "b=1", "c=1"]) == 2
}

test "matching positions aren't shared history" {
  search = search_logs(log_of(["a=1", "b=1"]), log_of(["a=2", "b=2"]))
  expect search.shared is none and search.compared_back_to == 1
}

test "the same transaction at the same position isn't shared if what came before differs" {
  expect shared_by(["a=1", "b=1", "#pay c=1"], ["a=1", "x=1", "#pay c=1"]) == 1
}

test "the same hash for different transactions is refused" {
  old_log = log_of(["a=1", "b=1"])
  var new_log = copy old_log
  new_log[1].writes["b"] = value_of("2")
  expect search_logs(old_log, new_log) fails Contradiction { position: 2 }
}

test "a difference that was read before the shared entry is refused" {
  last = each("", "#pay c=1")
  old_log = with_weak_hashes(log_of(["a=1", "b=1", "z=1", last]))
  new_log = with_weak_hashes(log_of(["a=1", each("b=2", "a b=1", "#pay b=1"), "z=1", last, "d=1"]))
  expect search_logs(old_log, new_log, each(4, 100)) fails Contradiction { position: 2 }
}

test "heartbeats don't hide the difference before them, wherever a page ends" {
  old_log = with_weak_hashes(log_of(["a=1", "b=1", "", "", ""]))
  new_log = with_weak_hashes(log_of(["a=1", each("b=2", ""), "", "", ""]))
  expect search_logs(old_log, new_log, each(1..=5)) fails Contradiction { position: 2 }
  expect search_logs(new_log, old_log, 1) fails Contradiction { position: 2 }
}

test "heartbeats are read back to the last entry that did something, and no further" {
  entries = log_of(["a=1", each("b", "b=1", "#pay"), "", ""])
  search = search_logs(entries, entries, 1)
  expect search.shared == 4 and search.old_log.oldest() == 2 and search.new_log.oldest() == 2
}

test "a heartbeat is shared even if a log has nothing else" {
  expect shared_by(["", "", "a=1"], ["", ""]) == 2

  entries = log_of(["a=1", "", ""])
  expect search_logs(entries[1..], entries, 1).shared == 3
  expect search_logs(entries, entries[1..], 1).shared == 3
}

test "an empty log shares nothing" {
  expect shared_by([], ["a=1"]) is none and shared_by(["a=1"], []) is none
}

test "a log that was trimmed past the fork shares nothing" {
  old_log = log_of(["a=1", "b=1", "c=1"])
  new_log = log_of(["a=1", "x=1", "y=1", "z=1"])
  search = search_logs(old_log, new_log[1..])
  expect search.shared is none and search.compared_back_to == 2
  expect search_logs(old_log, new_log[3..]).compared_back_to is none

  trimmed_old = search_logs(old_log[1..], new_log)
  expect trimmed_old.shared is none and trimmed_old.compared_back_to == 2
}

test "an entry that reaches both servers between their first pages isn't stranded" {
  entries = log_of(["a=1", "b=1"])
  var committed = 0
  found = search((_, before) => {
    committed = min(committed + 1, 2)
    page_of(entries[..committed], before, 10)
  })

  expect found.into_fork()?.stranded == []
}

test "a server that sends the same page again is refused" {
  old_log = log_of(["a=1", "b=1", "c=1"])
  new_log = log_of(["a=1"])
  expect search(
    (side, _) => page_of(if side is :old_leader { old_log } else { new_log }, none, 1)
  ) fails BrokenLog { side: :old_leader, reason: :wrong_position(2, 3) }
}

test "no page is read once the shared entry is found" {
  entries = log_of(["a=1", "b=1", "c=1", "d=1", "e=1"])
  search = search_logs(entries, entries[..4])
  expect search.shared == 4 and search.old_log.oldest() == 4 and search.new_log.oldest() == 3
}

type Small = Int where 1 <= it <= 4

test "the search agrees with a forward comparison" (
  start: List<Bool>,
  old_end: List<Bool>,
  new_end: List<Bool>,
  page_size: Small,
) {
  old_words = (start + old_end).map(flag => if flag { "a=1" } else { "a=2" })
  new_words = (start + new_end).map(flag => if flag { "a=1" } else { "a=2" })
  var common = 0
  while old_words.get(common) is some(words) and new_words.get(common) == words { common += 1 }

  search = search_logs(log_of(old_words), log_of(new_words), page_size)
  expect (search.shared else 0) == common
  if search.into_fork() is some(fork) {
    expect fork.stranded == log_of(old_words)[common..]
      and fork.later == log_of(new_words)[common..]
  }
}

test "the shared entry is found if both trimmed logs still have it, however short the pages are" (
  common: Small,
  old_end: List<Bool>,
  new_end: List<Bool>,
  page_sizes: [Small; 3],
) {
  start = ["a=1", "", "b=1", ""].first_items(common)
  old_log = log_of(start + ["old=1"] + old_end.map(flag => if flag { "a=1" } else { "" }))
  new_log = log_of(start + new_end.map(flag => if flag { "a=1" } else { "" }))
  for old_trim in 0..=common {
    for new_trim in 0..=common {
      var calls = 0
      found = search((side, before) => {
        calls += 1
        kept = if side is :old_leader { old_log[old_trim..] } else { new_log[new_trim..] }
        page_of(kept, before, page_sizes[calls % 3])
      })

      expect found.shared == if max(old_trim, new_trim) < common { some(common) } else { none }
    }
  }
}
