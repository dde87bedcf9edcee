// An index of what the new leader has done since the shared entry.
import ./log { Entry, Row }

// The maps hold indexes into `entries`, which is oldest first.
pub type LaterWork {
  pub readonly entries: [Entry],
  last_writes: Map<Row, Size>,
  last_reads: Map<Row, Size>,
  requests: Map<Text, Size>,
}

pub fn LaterWork.new(entries: [Entry]) -> LaterWork {
  var last_writes = Map<Row, Size>(), last_reads = Map<Row, Size>(), requests = Map<Text, Size>()
  for at, entry in entries {
    for row, _ in entry.writes { last_writes[row] = at }
    for row in entry.reads { last_reads[row] = at }
    if entry.request is some(request) and not requests.has(request) { requests[request] = at }
  }

  LaterWork { entries, last_writes, last_reads, requests }
}

pub fn LaterWork.last_write(self, row: Str) -> Size? { @last_writes.get(row) }

pub fn LaterWork.last_read(self, row: Str) -> Size? { @last_reads.get(row) }

// Returns the first transaction that carried out this request.
pub fn LaterWork.retry_of(self, request: Str) -> Size? { @requests.get(request) }
