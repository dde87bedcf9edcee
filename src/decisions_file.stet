// Decodes the file that --decisions names.
import json { Json }
import ./decisions { Decision, Decisions }

// Each kind has a record of its own, so that a field of another kind is refused.
type Written = drop(Drop) | redone(Redone) | approve(Approve)
data Drop { position: Int, hash: Text, note: Text? }
data Redone { position: Int, hash: Text, note: Text?, new_position: Int }
data Approve { position: Int, hash: Text, note: Text?, seen_through: Int }

Written is Json { tag = :member("decision") }

fn with_position(written: Written) -> (Int, Decision) {
  match written {
    :drop(Drop { position, hash, note }) => (position, Decision { hash, note, action: :drop })
    :redone(Redone { position, hash, note, new_position }) =>
      (position, Decision { hash, note, action: :redone(new_position) })
    :approve(Approve { position, hash, note, seen_through }) =>
      (position, Decision { hash, note, action: :approve(seen_through) })
  }
}

pub type DecidedTwice { pub position: Int }

// They're put in order of position, so that the list's order can't change which one is refused.
pub fn parse_decisions(contents: [u8]) -> Decisions {
  var listed = json.decode_strict<List<Written>>(contents).map(written => with_position(written))
  listed.sort_by(((position, _)) => position)

  var decisions: Decisions = Map()
  for (position, decision) in take listed {
    if decisions.has(position) { fail DecidedTwice { position } }
    decisions[position] = decision
  }

  decisions
}
