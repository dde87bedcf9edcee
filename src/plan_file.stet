// Prints a plan, or saves it at --out. The plan that's there may be the last copy of what it lists,
// since the old leader forgets those transactions when it rejoins as a standby.
import io
import json { Json, RawJson }
import ./plan { Item, Plan }

// Nothing else is read from an earlier plan, so one that a reviewer has edited is still protected.
data EarlierPlan is Json { stranded: List<RawJson> }
data Listed is Json { position: Int, hash: Text }

// Returns the transactions that a file lists, which are none if it isn't a plan.
fn listed_in(contents: [u8]) -> List<Listed> {
  earlier = json.decode<EarlierPlan>(contents) catch _ { return [] }
  earlier.stranded.filter_map(item => json.try_decode<Listed>(item.text()))
}

spec fn lists(plan: Plan, listed: Listed) -> Bool {
  plan.stranded is some(items) and any item in items {
    item.position == listed.position and item.hash == listed.hash
  }
}

pub type WouldLose { pub position: Int }

fn check_keeps_all(plan: Plan, earlier: [Listed]) {
  claim succeeds == (every listed in earlier { lists(plan, listed) })

  // It names the lowest position that would be lost.
  claim if fails WouldLose(lost) {
    (any listed in earlier { listed.position == lost.position and not lists(plan, listed) })
      and every listed in earlier { listed.position >= lost.position or lists(plan, listed) }
  }

  items: [Item] = if plan.stranded is some(all) { all } else { [] }
  kept = Set.of(items.map(item => Listed { position: item.position, hash: item.hash }))
  lost = earlier.filter(listed => not kept.has(listed))
  if lost.min_by(listed => listed.position) is some(lowest) {
    fail WouldLose { position: lowest.position }
  }
}

fn plan_text(plan: Plan) -> Text {
  var text = json.pretty(json.encode(plan))
  text.add("\n")
  text
}

// Returns what's to take the place of a file's contents.
fn replacement(contents: [u8], plan: Plan) -> List<u8> {
  claim succeeds == (every listed in listed_in(contents) { lists(plan, listed) })

  check_keeps_all(plan, listed_in(contents))
  plan_text(plan).into_bytes()
}

fn save_file(plan: Plan, path: Path) {
  // Updates take turns, so another run can't save its plan between the check and the write.
  io.update(path, contents => replacement(contents else [], plan)) catch io.Error(e) {
    if e.reason is not :invalid | :denied { fail e }

    // A stream such as /dev/stdout looks like a file if it's redirected to one, but can't be
    // updated. If the file really is out of reach, this fails too.
    contents = io.read(path) catch io.Error { reason: :missing, .. } { [] }
    text = replacement(contents, plan)
    io.save_or_print(path, add => add(text))
  }
}

// Only a file can hold an earlier plan, so a pipe or a device is just written.
pub fn save(plan: Plan, path: Path) {
  if (io.stat(path)?.kind else :file) is :file {
    save_file(plan, path)
  } else {
    io.save_or_print(path, add => add(plan_text(plan)))
  }
}

pub fn print(plan: Plan) { io.with_stdout(add => add(plan_text(plan))) }
