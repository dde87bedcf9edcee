// Tests --decisions, on the whole program.
import json
import server/scenarios { Peers, checkpoint, read_file, set_peer, write_file }
import ./fake_servers { Databases }
import ./main { compare, is_refused, with_tool }
import ./samples { log_of }

with scenarios
with Peers = Databases()

// Writes decisions.json. Each decision has its position, that of the old leader's entry whose hash
// it gives, and its other fields.
pub fn decide(decisions: [(Int, Int, Str)]) {
  entries = log_of(Peers.transactions["db-1"].map(words => words[..]))
  objects = decisions.map(((position, hashed, rest)) => {
    "\{\"position\": {position}, \"hash\": \"{entries[hashed - 1].hash}\", {rest}}"
  })

  write_file("decisions.json", "[{objects.join(", ")}]")
}

pub const drop = `"decision": "drop"`

test "a second round follows the decisions, in any order" {
  with_tool(() => {
    Peers.set("db-2", ["z=1", "z=2", "stock stock=3", "#pay a=1", "cart=7"])
    decisions = [
      (4, 4, `"decision": "redone", "new_position": 5`),
      (5, 5, `"decision": "approve", "seen_through": 3`),
      (6, 6, `"decision": "drop", "note": "refunded"`),
    ]
    decide(decisions)
    run = compare("--decisions decisions.json")
    expect run.exit_code == 0
    expect run.stderr.ends_with(": 2 repeated, 1 recoverable, 0 conflicting, 1 dropped.\n")
    expect json.parse(run.stdout).at("stranded").item(3).at("note").text() == "refunded"

    decide(decisions.reversed())
    expect compare("--decisions decisions.json") == run
  })
}

test "an empty list of decisions changes nothing" {
  with_tool(() => {
    decide([])
    expect compare("--decisions decisions.json") == compare()
  })
}

test "a bad file of decisions is refused before any server is called" {
  with_tool(() => {
    write_file("plan.json", "earlier")
    write_file("unseen.json", `[{"position": 4, "hash": "6a31", "decision": "approve"}]`)
    write_file(
      "mixed.json",
      `[{"position": 4, "hash": "6a31", "decision": "drop", "new_position": 7}]`,
    )
    write_file(
      "twice.json",
      `[{"position": 4071, "hash": "6a31", "decision": "drop"},`
        + `{"position": 5, "hash": "af29", "decision": "drop"},`
        + `{"position": 4071, "hash": "6a31", "decision": "redone", "new_position": 7}]`,
    )
    write_file("keep.json", `[{"position": 2, "hash": "6a31", "decision": "keep"}]`)
    (file, problem) = each(
      ("absent.json", "no such file"),
      ("unseen.json", "seen_through"),
      ("mixed.json", "new_position"),
      ("twice.json", "position 4071"),
      ("keep.json", "[0].decision"),
    )

    contents = read_file(file)
    since = checkpoint()
    run = compare("--decisions {file} --out plan.json")
    expect is_refused(run, 5, file) and run.stderr.contains(problem)
    expect since.outgoing_calls("GET /log") == [] and read_file("plan.json") == "earlier"
    expect read_file(file) == contents
  })
}

test "a decision that doesn't fit the logs is named, and an earlier plan is kept" {
  with_tool(() => {
    Peers.set("db-1", ["z=1", "#p b a=1", "a c=1", "b d=1"])
    Peers.set("db-2", ["z=1", "a=9 b=9"])
    write_file("plan.json", "earlier")
    (decision, problem) = each(
      ((2, 3, drop), "position 2: its hash isn't"),
      ((1, 1, drop), "position 1: that position isn't stranded"),
      (
        (2, 2, `"decision": "approve", "seen_through": 0`),
        "position 2: its seen_through is before",
      ),
      (
        (2, 2, `"decision": "approve", "seen_through": 3`),
        "position 2: its seen_through is beyond",
      ),
      ((2, 2, `"decision": "redone", "new_position": 1`), "position 2: its new_position is at or"),
      ((2, 2, `"decision": "redone", "new_position": 3`), "position 2: its new_position is beyond"),
    )
    decide([decision])
    expect is_refused(compare("--decisions decisions.json --out plan.json"), 5, problem)
    expect read_file("plan.json") == "earlier"
  })
}

test "a decision's position isn't checked until the logs have been read" {
  with_tool(() => {
    zero = `[{"position": 0, "hash": "6a31", "decision": "drop", "note": null}]`
    write_file("zero.json", zero)
    expect is_refused(compare("--decisions zero.json"), 5, "that position isn't stranded")

    set_peer("db-1", :down)
    expect is_refused(compare("--decisions zero.json"), 3, "old leader")
    expect read_file("zero.json") == zero
  })
}

test "without a shared entry, the decisions aren't checked against the logs" {
  with_tool(() => {
    Peers.set("db-2", ["y=1"])
    decide([(99, 1, drop)])
    run = compare("--decisions decisions.json")
    expect run.exit_code == 1 and run == compare()
  })
}
