// An index of what the new leader has done since the shared entry.
import ./log { Entry, Row }

// The maps hold indexes into `entries`, which is oldest first.
pub type LaterWork {
  pub readonly entries: [Entry],
  last_writes: Map<Row, Size>,
  last_reads: Map<Row, Size>,
  requests: Map<Text, Size>,
  second_uses: Map<Text, Size>,  // of the requests that were carried out more than once
}
  claim lists_last_writes(@last_writes, @entries)
  claim lists_last_reads(@last_reads, @entries)
  claim lists_requests(@requests, @entries)
  claim every at, entry in @entries {
    if entry.request is some(request) { @requests.get(request) is some(first) and first <= at }
  }
  claim lists_second_uses(@second_uses, @requests, @entries)

pub spec fn lists_last_writes(index: Map<Row, Size>, entries: [Entry]) -> Bool {
  (every row, at in index { at < entries.size and entries[at].writes.has(row) })
    and every at, entry in entries {
      every row, _ in entry.writes { index.get(row) is some(last) and last >= at }
    }
}

spec fn lists_last_reads(index: Map<Row, Size>, entries: [Entry]) -> Bool {
  (every row, at in index { at < entries.size and entries[at].reads.has(row) })
    and every at, entry in entries {
      every row in entry.reads { index.get(row) is some(last) and last >= at }
    }
}

pub spec fn lists_requests(index: Map<Text, Size>, entries: [Entry]) -> Bool {
  (every request, at in index { at < entries.size and entries[at].request == request })
    and every entry in entries {
      if entry.request is some(request) { index.has(request) }
    }
}

spec fn lists_second_uses(
  index: Map<Text, Size>,
  firsts: Map<Text, Size>,
  entries: [Entry],
) -> Bool {
  (every request, at in index {
    at < entries.size
      and entries[at].request == request
      and firsts.get(request) is some(first)
      and first < at
  })
    and every at, entry in entries {
      if entry.request is some(request) and firsts.get(request) != at {
        index.get(request) is some(second) and second <= at
      }
    }
}

// Points the index at `at` for each of the rows that this entry wrote.
pub fn note_writes(edit index: Map<Row, Size>, entry: Entry, at: Size) {
  claim every row: Row {
    index.get(row) == if entry.writes.has(row) { some(at) } else { (old index).get(row) }
  }

  for row, _ in entry.writes { index[row] = at }
}

fn note_reads(edit index: Map<Row, Size>, entry: Entry, at: Size) {
  claim every row: Row {
    index.get(row) == if entry.reads.has(row) { some(at) } else { (old index).get(row) }
  }

  for row in entry.reads { index[row] = at }
}

pub fn LaterWork.new(entries: [Entry]) -> LaterWork {
  claim identical(result.entries, entries)

  var last_writes = Map<Row, Size>(), last_reads = Map<Row, Size>()
  var requests = Map<Text, Size>(), second_uses = Map<Text, Size>()
  for at, entry in entries {
    invariant lists_last_writes(last_writes, entries[..at])
    invariant lists_last_reads(last_reads, entries[..at])
    invariant lists_requests(requests, entries[..at])
    invariant lists_second_uses(second_uses, requests, entries[..at])

    note_writes(edit last_writes, entry, at)
    note_reads(edit last_reads, entry, at)
    request = entry.request else continue
    if not requests.has(request) {
      requests[request] = at
    } else if not second_uses.has(request) {
      second_uses[request] = at
    }
  }

  LaterWork { entries, last_writes, last_reads, requests, second_uses }
}

pub fn LaterWork.last_write(self, row: Str) -> Size? { @last_writes.get(row) }

pub fn LaterWork.last_read(self, row: Str) -> Size? { @last_reads.get(row) }

// Returns the first transaction that carried out this request.
pub fn LaterWork.retry_of(self, request: Str) -> Size? { @requests.get(request) }

// Returns the first that carried it out, apart from the one at index `known`.
pub fn LaterWork.other_use(self, request: Str, known: Size) -> Size? {
  first = try @requests.get(request)
  if first == known { @second_uses.get(request) } else { first }
}
