// Tests --out, on the whole program.
import json
import server/scenarios {
  Peers, check_concurrent, main_host, peer_address, read_file, remove_file, run_command, set_peer,
  write_file,
}
import ./decisions { decide, drop }
import ./fake_servers { Databases }
import ./main { compare, is_refused, with_tool }

with scenarios
with Peers = Databases()

// Saves plan.json, which lists positions 2 and 3, and returns what it holds.
fn save_first_plan() -> Text {
  Peers.set("db-1", ["z=1", "a=1", "b=1"])
  Peers.set("db-2", ["z=1", "c=1"])
  expect compare("--out plan.json").exit_code == 0
  read_file("plan.json") else panic("the plan was saved")
}

test "a plan that can't be saved is reported" {
  with_tool(() => {
    expect is_refused(compare("--out missing/plan.json"), 4, "can't write the plan")
  })
}

test "whatever fails, the saved plan is the whole plan or there is none" {
  with_tool(() => {
    expected = compare().stdout
    run = simulate(() => compare("--page-size 2 --out plan.json"))
    saved = read_file("plan.json")
    expect saved == expected or (saved is none and run.exit_code != 0)
  })
}

test "exit codes 2, 3 and 5 come before any trouble with --out" {
  with_tool(() => {
    first = save_first_plan()
    if each(false, true) {
      main_host().edit_disk(disk => { disk.denied = ["plan.json"] })
    }

    options = "--decisions decisions.json --ignore stock/ --ignore sessions/ --out plan.json"
    decide([(3, 3, drop)])
    Peers.set("db-1", ["z=1", "a=1"])
    expect is_refused(compare(options), 5, "position 3")

    decide([(2, 2, `"decision": "redone", "new_position": 2`)])
    expect is_refused(compare(options), 4, "plan.json")

    same = peer_address("db-2")
    expect is_refused(run_command("--old {same} --new {same} {options}"), 2, "both lead to")

    set_peer("db-1", :down)
    expect is_refused(compare(options), 3, "old leader") and read_file("plan.json") == first
  })
}

// ## Sparing the decisions

test "the plan doesn't replace the decisions" {
  with_tool(() => {
    decide([])
    expect is_refused(compare("--decisions decisions.json --out ./decisions.json"), 2, "same file")
    expect read_file("decisions.json") == "[]"
  })
}

const one_drop = `[{"position": 2, "hash": "6a31", "decision": "drop"}]`

test "the decisions as --out are refused before the search, and a path below them isn't" {
  with_tool(() => {
    write_file("mine.json", one_drop)
    set_peer("db-1", :down)
    expect is_refused(compare("--decisions mine.json --out ./mine.json"), 2, "same file")
    expect is_refused(compare("--decisions mine.json --out mine.json/plan.json"), 3, "old leader")
    expect read_file("mine.json") == one_drop
  })
}

test "a plan that's given as both --decisions and --out is refused as bad decisions" {
  with_tool(() => {
    Peers.set("db-1", ["z=1"])
    plan = compare().stdout
    write_file("plan.json", plan)
    expect is_refused(compare("--decisions plan.json --out plan.json"), 5, "plan.json")
    expect read_file("plan.json") == plan
  })
}

test "whatever fails, the decisions aren't replaced" {
  with_tool(() => {
    decide([])
    expect simulate(() => compare("--decisions decisions.json --out decisions.json")).exit_code != 0
    expect read_file("decisions.json") == "[]"
  })
}

// ## Replacing an earlier plan

test "a plan isn't replaced by one that lacks a transaction of it" {
  with_tool(() => {
    first = save_first_plan()
    (old_log, lost) = each(("z=1 c=1", 2), ("z=1 a=1", 3), ("z=1 a=1 b=2", 3))
    Peers.set("db-1", old_log.words().map(word => "{word}"))
    run = compare("--out plan.json")
    expect is_refused(run, 4, "plan.json") and run.stderr.contains("position {lost}")
    expect run.stderr.contains("choose another path") and read_file("plan.json") == first
  })
}

test "a plan without a shared entry has to be saved elsewhere" {
  with_tool(() => {
    first = save_first_plan()
    Peers.trim_new_log()
    run = compare("--out plan.json")
    expect is_refused(run, 4, "plan.json") and run.stderr.contains("position 2")
    expect read_file("plan.json") == first
    expect compare("--out other.json").exit_code == 1
    expect read_file("other.json") == compare().stdout
  })
}

test "a plan is replaced by one with other verdicts, decisions or prefixes, or more transactions" {
  with_tool(() => {
    first = save_first_plan()
    Peers.set("db-2", ["z=1", "c=1", "a=9"])
    decide([(3, 3, drop)])
    run = compare("--decisions decisions.json --out plan.json")
    expect run.exit_code == 0 and run.stderr.ends_with("0 recoverable, 1 conflicting, 1 dropped.\n")
    expect read_file("plan.json") == compare("--decisions decisions.json").stdout

    expect compare("--ignore a --out plan.json").exit_code == 0
    expect read_file("plan.json") == compare("--ignore a").stdout

    write_file("plan.json", first)
    Peers.set("db-1", ["z=1", "a=1", "b=1", "d=1"])
    Peers.set("db-2", ["z=1", "c=1"])
    longer = compare("--out plan.json")
    expect longer.exit_code == 0 and longer.stderr.starts_with("3 transactions stranded")
    expect read_file("plan.json") == compare().stdout
  })
}

test "a file that lists no transaction is replaced" {
  with_tool(() => {
    first = save_first_plan()
    Peers.set("db-2", ["y=1"])
    write_file("plan.json", each("", "earlier", compare().stdout))
    expect save_first_plan() == first
  })
}

// Returns the position and hash of each transaction in a plan.
fn transactions_in(plan: Str) -> List<(Int, Text)> {
  json.parse(plan)
      .at("stranded")
      .opt_list(f: item => (item.at("position").int(), item.at("hash").text()))
    else []
}

// In each round, the old leader's log is the start of one history, and may then go its own way.
// The new leader has the start of that history too.
type Length = Int where 0 <= it <= 4
data Round { old_length: Length, old_strays: Bool, new_length: Length }

test "however the logs change, a plan is saved just if it loses nothing" (rounds: [Round; 4]) {
  with_tool(() => {
    for round in rounds {
      var old_log: List<Text> = List.filled(round.old_length, "a=1")
      if round.old_strays { old_log.push("b=1") }
      Peers.set("db-1", old_log)
      Peers.set("db-2", List.filled(round.new_length, "a=1"))

      earlier = read_file("plan.json")
      printed = compare()
      kept = transactions_in(printed.stdout)
      run = compare("--out plan.json")
      if earlier is some(plan)
          and transactions_in(plan).filter(item => not kept.has(item)).min() is some(lost) {
        expect is_refused(run, 4, "position {lost.0}") and read_file("plan.json") == earlier
      } else {
        expect run.exit_code == printed.exit_code and read_file("plan.json") == printed.stdout
      }
    }
  })
}

test "of two runs that save at once, neither loses what the other saved" {
  _ = peer_address("db-3")
  with_tool(() => {
    _ = save_first_plan()
    if each(false, true) { remove_file("plan.json") }
    Peers.set("db-1", ["z=1", "a=1", "b=1", "d=1"])
    Peers.set("db-3", ["z=1", "a=1", "b=1", "e=1"])
    rest = "--new {peer_address("db-2")} --out plan.json"
    check_concurrent("--old {peer_address("db-1")} {rest}", "--old {peer_address("db-3")} {rest}")
  })
}

test "a plan that a reviewer has edited is still protected, from its lowest position" {
  with_tool(() => {
    items = `{"position": 9, "hash": "h9", "owner": "ann"}, "to do", {"hash": "h8", "position": 8}`
    edited = "\u{feff}\{\"checked\": true, \"stranded\": [{items}]}"
    write_file("plan.json", edited)
    expect is_refused(compare("--out plan.json"), 4, "position 8")
    expect read_file("plan.json") == edited
  })
}

test "a file that can't be read isn't replaced" {
  with_tool(() => {
    write_file("plan.json", "earlier")
    main_host().edit_disk(disk => { disk.denied = ["plan.json"] })
    expect is_refused(compare("--out plan.json"), 4, "plan.json")
    expect read_file("plan.json") == "earlier"
  })
}

test "whatever fails, a plan whose transactions would be lost is kept" {
  with_tool(() => {
    first = save_first_plan()
    Peers.set("db-1", ["z=1", "a=1"])
    expect simulate(() => compare("--out plan.json")).exit_code != 0
    expect read_file("plan.json") == first
  })
}

test "a plan is protected whatever its rows hold" {
  with_tool(() => {
    contents = each(`"\ud800"`, "1e999", "[".repeat(200) + "]".repeat(200), `{"position":1}`)
    Peers.set("db-1", ["z=1", "a={contents}"])
    expect compare("--out plan.json").exit_code == 0
    Peers.set("db-1", ["z=1"])
    expect is_refused(compare("--out plan.json"), 4, "position 2")
  })
}
