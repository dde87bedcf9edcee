// Decodes the file that --decisions names.
import json { Json }
import ./decisions { Decision, Decisions }

// Each kind has a record of its own, so that a field of another kind is refused.
type Written = drop(Drop) | redone(Redone) | approve(Approve)
data Drop { position: Int, hash: Text, note: Text? }
data Redone { position: Int, hash: Text, note: Text?, new_position: Int }
data Approve { position: Int, hash: Text, note: Text?, seen_through: Int }

Written is Json { tag = :member("decision") }

fn Written.position(self) -> Int {
  match self {
    :drop(given) => given.position
    :redone(given) => given.position
    :approve(given) => given.position
  }
}

fn Written.decision(self) -> Decision {
  match self {
    :drop(Drop { hash, note, .. }) => Decision { hash, note, action: :drop }
    :redone(Redone { hash, note, new_position, .. }) => Decision {
      hash,
      note,
      action: :redone(new_position),
    }
    :approve(Approve { hash, note, seen_through, .. }) => Decision {
      hash,
      note,
      action: :approve(seen_through),
    }
  }
}

spec fn is_as_written(position: Int, decision: Decision, written: Written) -> Bool {
  fields = (position, decision.hash, decision.note)
  match written {
    :drop(given) => fields == (given.position, given.hash, given.note) and decision.action is :drop
    :redone(given) => fields == (given.position, given.hash, given.note)
      and decision.action == :redone(given.new_position)
    :approve(given) => fields == (given.position, given.hash, given.note)
      and decision.action == :approve(given.seen_through)
  }
}

spec fn decisions_are(decisions: Decisions, list: [Written]) -> Bool {
  decisions.size == list.size
    and (every written in list {
      any position, decision in decisions { is_as_written(position, decision, written) }
    })
    and every position, decision in decisions {
      any written in list { is_as_written(position, decision, written) }
    }
}

pub type DecidedTwice { pub position: Int }

// They're put in order of position, so that the list's order can't change which one is refused.
pub fn parse_decisions(contents: [u8]) -> Decisions {
  // No decision is lost, changed or made up.
  claim if succeeds {
    last json.decode_strict<List<Written>> returned list and decisions_are(result, list)
  }

  var listed = json.decode_strict<List<Written>>(contents)
  listed.sort_by_int(written => written.position())

  var decisions: Decisions = Map()
  for at, written in listed {
    invariant decisions_are(decisions, listed[..at])

    position = written.position()
    if decisions.has(position) { fail DecidedTwice { position } }
    decisions[position] = written.decision()
  }

  decisions
}
