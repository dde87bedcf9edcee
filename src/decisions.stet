// What the reviewer has decided about the stranded transactions.
import ./fork { Fork, is_numbered }
import ./log { Entry }

pub type Action = drop | redone(new_position: Int) | approve(seen_through: Int)

pub data Decision { hash: Text, note: Text?, action: Action }

// Each is under the position that it's for. Nothing in them has been checked against the logs.
pub type Decisions = Map<Int, Decision>

// ## Checking them against the logs

// A decision that has been checked. `retry` is an index into the new leader's later work, and
// `seen` is how many entries of that work the reviewer has seen.
pub type Choice = undecided | drop | redone(retry: Size) | approve(seen: Size)

// Whether there's a choice for each stranded transaction, and each retry exists.
pub spec fn are_in_range(choices: [Choice], stranded: [Entry], later: [Entry]) -> Bool {
  choices.size == stranded.size and every choice in choices {
    if choice is :redone(retry) { retry < later.size }
  }
}

pub type Problem =
  | not_stranded
  | wrong_hash
  | redone_too_early(shared: Int)
  | redone_too_late(last: Int)
  | seen_too_early(shared: Int)
  | seen_too_late(last: Int)

// A decision that doesn't fit the logs.
pub type Misfit { pub position: Int, pub problem: Problem }

pub Misfit is Shown {
  fn text(self) -> LogLine {
    reason: LogLine = match @problem {
      :not_stranded => "that position isn't stranded"
      :wrong_hash => "its hash isn't that transaction's own"
      :redone_too_early(shared) => "its new_position is at or before the shared entry, {shared}"
      :redone_too_late(last) =>
        "its new_position is beyond the new leader's last position examined, {last}"
      :seen_too_early(shared) => "its seen_through is before the shared entry, {shared}"
      :seen_too_late(last) =>
        "its seen_through is beyond the new leader's last position examined, {last}"
    }

    "can't use the decision for position {@position}: {reason}"
  }
}

pub spec fn all_fit(decisions: Decisions, fork: Fork) -> Bool {
  every position, decision in decisions { fits(position, decision, fork) }
}

spec fn fits(position: Int, decision: Decision, fork: Fork) -> Bool {
  shared = fork.shared.position
  fork.stranded.get(position - shared - 1)?.hash == decision.hash and match decision.action {
    :drop => true
    :redone(new_position) => shared < new_position <= shared + fork.later.size
    :approve(seen_through) => shared <= seen_through <= shared + fork.later.size
  }
}

// Whether this is what was decided for the transaction with this position and hash.
pub spec fn is_choice_for(
  choice: Choice,
  entry: Entry,
  decisions: Decisions,
  later: [Entry],
) -> Bool {
  decision = decisions.get(entry.position) else return choice is :undecided
  decision.hash == entry.hash and match decision.action {
    :drop => choice is :drop
    :redone(new_position) => choice is :redone(retry) and later.get(retry)?.position == new_position
    :approve(seen_through) => choice is :approve(seen)
      and every at, other in later { (at < seen) == (other.position <= seen_through) }
  }
}

fn checked_choice(position: Int, decision: Decision, fork: Fork) -> Choice {
  shared = fork.shared.position
  if position <= shared { fail Problem.not_stranded }
  entry = fork.stranded.get(position - shared - 1) else fail Problem.not_stranded
  if entry.hash != decision.hash { fail Problem.wrong_hash }

  last = shared + fork.later.size
  match decision.action {
    :drop => :drop
    :redone(new_position) => {
      if new_position <= shared { fail Problem.redone_too_early(shared) }
      if new_position > last { fail Problem.redone_too_late(last) }
      :redone(new_position - shared - 1)
    }
    :approve(seen_through) => {
      if seen_through < shared { fail Problem.seen_too_early(shared) }
      if seen_through > last { fail Problem.seen_too_late(last) }
      :approve(seen_through - shared)
    }
  }
}

// Returns a choice for each stranded transaction.
pub fn choices_for(decisions: Decisions, fork: Fork) -> List<Choice> {
  proved require is_numbered(fork)
  claim succeeds == all_fit(decisions, fork)
  claim if succeeds {
    are_in_range(result, fork.stranded, fork.later) and every at, choice in result {
      is_choice_for(choice, fork.stranded[at], decisions, fork.later)
    }
  }

  var choices = List.filled(fork.stranded.size, Choice.undecided)
  for position, decision in decisions {
    choice = checked_choice(position, decision, fork) catch problem {
      fail Misfit { position, problem }
    }

    choices[position - fork.shared.position - 1] = choice
  }

  choices
}
