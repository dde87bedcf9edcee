// The review plan, as it's written in JSON.
import json { Json, RawJson }
import ./classify { Conflict, Verdict, classify }
import ./decisions { Action, Decisions, all_fit, choices_for }
import ./differing_rows { ExtraRows, differing_rows, find_extra_rows, lists_extra_rows }
import ./failover { Failover }
import ./fork { Fork, Search, is_numbered }
import ./ignored_rows { Prefix }
import ./log { Entry, Position, Row }
import ./plan_rules { failover_of }

// Without a shared entry, `stranded` is null and not empty, so that nobody reads "nothing was
// lost".
pub data Plan {
  summary: Text,
  old_leader: Examined,
  new_leader: Examined,
  compared_back_to: Position?,
  last_shared_entry: SharedEntry?,
  ignored: List<Prefix> = [],  // left out of the JSON if it's empty
  stranded: List<Item>?,
}

pub Plan is Json {
  writes_null = true
  omits_defaults = true
}

// The position is none if the server's log is empty.
pub data Examined { server: Text, last_position_examined: Position? }
pub Examined is Json { writes_null = true }

pub data SharedEntry is Json { position: Position, hash: Text }

pub type Class = repeated | recoverable | conflicting | dropped
pub type Decided = drop | redone | approve

// One stranded transaction, with all that's needed to replay it.
pub data Item is Json {
  position: Position,
  verdict: Class,
  decision: Decided?,
  note: Text?,
  retry: Retry?,
  conflicts: List<Reason>?,
  hash: Text,
  request: Text?,
  reads: List<Row>,
  writes: Map<Row, RawJson>,
}

pub data Retry is Json {
  new_position: Position,
  differing_rows: List<Row>,
  depends_on_conflict: Bool,  // whether the original is held back, even if that's by a drop
}

pub data Reason is Json {
  cause: Text,
  row: Row? = none,
  old_position: Position? = none,
  new_position: Position? = none,
}

fn reason_for(conflict: Conflict) -> Reason {
  match conflict {
    :written_since(row, new_position) => Reason { cause: "written_since", row, new_position }
    :read_since(row, new_position) => Reason { cause: "read_since", row, new_position }
    :depends_on_conflict(row, old_position) => Reason {
      cause: "depends_on_conflict",
      row,
      old_position,
    }
    :depends_on_dropped(row, old_position) => Reason {
      cause: "depends_on_dropped",
      row,
      old_position,
    }
    :retried_differently(row, old_position) => Reason {
      cause: "retried_differently",
      row,
      old_position,
    }
    :done_twice(new_position) => Reason { cause: "done_twice", new_position }
    :request_reused(old_position) => Reason { cause: "request_reused", old_position }
  }
}

table class_of(verdict: Verdict) -> Class {
  :repeated(_, _) => :repeated
  :recoverable    => :recoverable
  :conflicting(_) => :conflicting
  :dropped        => :dropped
}

table word_for(action: Action) -> Decided {
  :drop       => :drop
  :redone(_)  => :redone
  :approve(_) => :approve
}

fn retry_for(failover: Failover, verdicts: [Verdict], extra_rows: ExtraRows, at: Size) -> Retry? {
  proved require lists_extra_rows(extra_rows, failover, verdicts)
  claim plan_rules.shows_retry(result, failover, verdicts, at)

  :repeated(index, is_held_back) = verdicts[at] else return none
  Retry {
    new_position: failover.later[index].position,
    differing_rows: differing_rows(failover, extra_rows, failover.stranded[at], index),
    depends_on_conflict: is_held_back,
  }
}

fn raw_writes(entry: Entry) -> Map<Row, RawJson> {
  claim plan_rules.shows_writes(result, entry)

  var writes = Map<Row, RawJson>()
  for row, value in entry.writes { writes[row] = value.sent }
  writes
}

fn item_for(entry: Entry, verdict: Verdict, take retry: Retry?, decisions: Decisions) -> Item {
  claim plan_rules.shows_entry(result, entry)
  claim plan_rules.shows_decision(result, decisions)
  claim plan_rules.shows_verdict(result, verdict) and identical(result.retry, old retry)

  decision = decisions.get(entry.position)
  Item {
    position: entry.position,
    verdict: class_of(verdict),
    decision: decision.map(given => word_for(given.action)),
    note: decision?.note,
    retry,
    conflicts: if verdict is :conflicting(all) { all.map(each => reason_for(each)) } else { none },
    hash: entry.hash,
    request: entry.request,
    reads: entry.reads.keys(),
    writes: raw_writes(entry),
  }
}

fn items_for(fork: Fork, decisions: Decisions, ignored: [Prefix]) -> List<Item> {
  proved require is_numbered(fork)
  claim succeeds == all_fit(decisions, fork)
  claim if succeeds {
    choices_for(decisions, fork) returns choices
      and plan_rules.shows_all(
        result,
        failover_of(fork, choices, ignored),
        decisions,
        classify(failover_of(fork, choices, ignored)),
      )
  }

  var items = List<Item>()
  choices = choices_for(decisions, fork)
  failover = Failover { stranded: fork.stranded, later: fork.later, choices, ignored }
  verdicts = classify(failover)
  extra_rows = find_extra_rows(failover, verdicts)
  for at, verdict in verdicts {
    retry = retry_for(failover, verdicts, extra_rows, at)
    items.push(item_for(failover.stranded[at], verdict, retry, decisions))
  }

  items
}

fn summarize(shared: Position, items: [Item]) -> Text {
  if items.is_empty() {
    return "Nothing is stranded: the new leader has the old one's last entry."
  }

  var counts = List<Text>()
  for class in Class.all {
    count = items.count(item => item.verdict == class)
    if count > 0 or class is not :dropped { counts.push("{count.with_commas()} {class.name}") }
  }

  "{items.size.with_noun("transaction", "transactions")} stranded after position {shared}: {counts.join(", ")}."
}

fn explain_no_fork(compared_back_to: Position?) -> Text {
  reason = match compared_back_to {
    none => "the logs have no position in common"
    some(1) => "the logs differ from their first entry"
    some(position) => "the logs differ back to position {position}, and one has nothing older"
  }

  "No shared entry was found, so nothing is classified: {reason}."
}

fn in_order_once(ignored: [Prefix]) -> List<Prefix> {
  claim plan_rules.lists_each_once(result, ignored)

  var prefixes = ignored.sorted()
  prefixes.dedup()
  prefixes
}

pub fn make_plan(
  take search: Search,
  decisions: Decisions,
  ignored: [Prefix],
  old_server: Str,
  new_server: Str,
) -> Plan {
  // There's a plan unless a decision doesn't fit. Without a shared entry, none is checked.
  claim if (old search).into_fork() returns found {
    fails == (found is some(fork) and not all_fit(decisions, fork))
  }

  claim if succeeds {
    result.old_leader.last_position_examined == (old search).old_log.newest()
      and result.new_leader.last_position_examined == (old search).new_log.newest()
      and result.old_leader.server == old_server
      and result.new_leader.server == new_server
  }

  claim if succeeds and result.last_shared_entry is some(shared) {
    (old search).old_log.at(shared.position)?.hash == shared.hash
  }

  claim if succeeds {
    result.compared_back_to == (old search).compared_back_to
      and result.last_shared_entry?.position == (old search).shared
      and (result.stranded is none) == ((old search).shared is none)
  }

  claim if succeeds { plan_rules.lists_each_once(result.ignored, ignored) }

  // Each position from the shared entry to the end of the old log is listed exactly once.
  claim if succeeds and result.stranded is some(items) and (old search).shared is some(shared) {
    result.old_leader.last_position_examined == shared + items.size
      and every at, item in items { item.position == shared + 1 + at }
  }

  // Each item is the old leader's own transaction, with the verdict that `classify` gives it.
  claim if succeeds and (old search).into_fork() returns some(fork) {
    result.stranded is some(items)
      and choices_for(decisions, fork) returns choices
      and plan_rules.shows_all(
        items,
        failover_of(fork, choices, ignored),
        decisions,
        classify(failover_of(fork, choices, ignored)),
      )
  }

  var plan = Plan {
    summary: explain_no_fork(search.compared_back_to),
    old_leader: Examined { server: old_server, last_position_examined: search.old_log.newest() },
    new_leader: Examined { server: new_server, last_position_examined: search.new_log.newest() },
    compared_back_to: search.compared_back_to,
    last_shared_entry: none,
    ignored: in_order_once(ignored),
    stranded: none,
  }

  fork = search.into_fork() else return plan

  items = items_for(fork, decisions, ignored)
  plan.summary = summarize(fork.shared.position, items)
  plan.last_shared_entry = SharedEntry { position: fork.shared.position, hash: fork.shared.hash }
  plan.stranded = items
  plan
}
