// These tests run the real main against two fake servers, on a simulated machine.
import json
import server/scenarios {
  Behavior, CommandResult, Peers, check_concurrent, main_host, peer_address, read_file, remove_file,
  run_command, set_peer, set_peer_behavior, write_file,
}
import ./decisions { decide, drop }
import ./fake_servers { Databases }
import ./samples { entry_json, log_of, page_json, with_weak_hashes }

with scenarios
with Peers = Databases()

const usual_summary =
  "4 transactions stranded after position 2: 1 repeated, 1 recoverable, 2 conflicting.\n"

const whole_plan: [u8] = embed "golden/plan.json"

// ## Running the tool

pub fn with_tool(scene: fn()) {
  for name in ["db-1", "db-2"] { _ = peer_address(name) }  // This creates the servers.
  scenarios.run(main, autostart: false, scene)
}

pub fn compare(options: Str = "", variables: Str = "") -> CommandResult {
  run_command("{variables} --old {peer_address("db-1")} --new {peer_address("db-2")} {options}")
}

// Whether this is a name from a library, such as web.Request.max_body. A place in the user's
// own list of decisions, such as "[0].seen_through", isn't one.
fn is_name_in_code(word: Str) -> Bool {
  not word.starts_with(`"[`) and word.cut('.').1 is some(rest) and rest.contains("_")
}

pub fn is_refused(run: CommandResult, exit_code: Int, message: Str) -> Bool {
  expect not run.stderr.words().any(word => is_name_in_code(word))
  run.exit_code == exit_code and run.stdout == "" and run.stderr.contains(message)
}

// ## Tests

test "the plan is the same for any page size, printed or saved" {
  with_tool(() => {
    run = compare()
    expect run.exit_code == 0 and run.stderr == usual_summary
    expect json.parse(run.stdout).at("stranded").item(1).at("writes").json() == `{"cart":7}`

    expect compare("--page-size {each(1, 2, 3)} --out plan.json")
      == CommandResult { stderr: usual_summary }
    expect read_file("plan.json") == run.stdout
  })
}

test "every part of the plan is written, under its own name" {
  with_tool(() => {
    Peers.set("db-1", ["z=1", "#pay z a=1 b=1", "#note z cart=7", "b order=1"])
    Peers.set("db-2", ["z=1", "y=1", "y=2", "y=3", "#pay z a=1 b=2"])
    expect json.normalize(compare().stdout) == json.normalize(whole_plan)
  })
}

test "the plan has a row's contents as the old leader spelled them" {
  with_tool(() => {
    number = each("123456789012345678901234", "10.0", "19.90", "-0.0")
    Peers.set("db-1", ["z=1", "balance={number}"])
    Peers.set("db-2", ["z=1"])
    expect compare().stdout.contains("\"balance\": {number}\n")
  })
}

test "spelling doesn't keep an entry from being shared" {
  with_tool(() => {
    Peers.weaken_hashes()  // The usual ones cover the spelling.
    Peers.set("db-1", [`z={"a":1.50,"b":2}`])
    Peers.set("db-2", [`z={"b":2,"a":1.5}`])
    expect compare().stderr.starts_with("Nothing is stranded")
  })
}

test "work that's committed during the search is beyond the stated positions" {
  with_tool(() => {
    Peers.start_work()
    run = compare("--page-size 1")
    plan = json.parse(run.stdout)
    expect run.stderr == usual_summary
    expect plan.at("old_leader").at("last_position_examined").int() == 6
    expect plan.at("new_leader").at("last_position_examined").int() == 4
  })
}

test "unrelated logs give a plan with nothing classified, and exit code 1" {
  with_tool(() => {
    Peers.set("db-2", ["y=1", "z=2"])
    run = compare()
    expect run.exit_code == 1 and run.stdout.contains(`"stranded": null`)
  })
}

test "a server with an empty log gives a saved plan with nothing classified, and exit code 1" {
  with_tool(() => {
    (name, member) = each(("db-1", "old_leader"), ("db-2", "new_leader"))
    Peers.set(name, [])
    expect compare("--out plan.json").exit_code == 1

    plan = json.parse(read_file("plan.json") else "")
    expect plan.at(member).json() == "\{\"server\":\"{name}\",\"last_position_examined\":null}"
    expect plan.at("stranded").json() == "null"
  })
}

test "a log whose history is rewritten between two pages is refused" {
  with_tool(() => {
    Peers.start_rewriting()
    expect is_refused(compare("--page-size 2"), 3, "the old leader: position 4 isn't the parent")
  })
}

test "a server that ignores the position is refused" {
  with_tool(() => {
    entry = entry_json(log_of(List<Str>.filled(9, ""))[8])
    set_peer_behavior("db-1", Behavior { body: page_json([entry]) })
    expect is_refused(compare(), 3, "the old leader: it sent position 9 where 8 belongs")
  })
}

test "a hash that's only the position proves nothing" {
  with_tool(() => {
    for name in ["db-1", "db-2"] {
      entry = entry_json(with_weak_hashes(log_of([name]))[0])
      set_peer_behavior(name, Behavior { body: page_json([entry], name) })
    }

    expect is_refused(compare(), 3, "the same hash for different transactions at position 1")
  })
}

test "a heartbeat that both servers have doesn't hide the difference before it" {
  with_tool(() => {
    Peers.weaken_hashes()
    Peers.set("db-1", ["z=1", "a=1", ""])
    Peers.set("db-2", ["z=1", "a=2", ""])
    run = compare(each("", "--page-size 1"))
    expect is_refused(run, 3, "the same hash for different transactions at position 2")
  })
}

test "a plan that can't be saved is reported" {
  with_tool(() => {
    expect is_refused(compare("--out missing/plan.json"), 4, "can't write the plan")
  })
}

test "whatever fails, the saved plan is the whole plan or there is none" {
  with_tool(() => {
    expected = compare().stdout
    run = simulate(() => compare("--page-size 2 --out plan.json"))
    saved = read_file("plan.json")
    expect saved == expected or (saved is none and run.exit_code != 0)
  })
}

test "the plan doesn't replace the decisions" {
  with_tool(() => {
    decide([])
    expect is_refused(compare("--decisions decisions.json --out ./decisions.json"), 2, "same file")
    expect read_file("decisions.json") == "[]"
  })
}

// ## Replacing an earlier plan

// Saves plan.json, which lists positions 2 and 3, and returns what it holds.
fn save_first_plan() -> Text {
  Peers.set("db-1", ["z=1", "a=1", "b=1"])
  Peers.set("db-2", ["z=1", "c=1"])
  expect compare("--out plan.json").exit_code == 0
  read_file("plan.json") else panic("the plan was saved")
}

test "a plan isn't replaced by one that lacks a transaction of it" {
  with_tool(() => {
    first = save_first_plan()
    (old_log, lost) = each(("z=1 c=1", 2), ("z=1 a=1", 3), ("z=1 a=1 b=2", 3))
    Peers.set("db-1", old_log.words().map(word => "{word}"))
    run = compare("--out plan.json")
    expect is_refused(run, 4, "plan.json") and run.stderr.contains("position {lost}")
    expect run.stderr.contains("choose another path") and read_file("plan.json") == first
  })
}

test "a plan without a shared entry has to be saved elsewhere" {
  with_tool(() => {
    first = save_first_plan()
    Peers.trim_new_log()
    run = compare("--out plan.json")
    expect is_refused(run, 4, "plan.json") and run.stderr.contains("position 2")
    expect read_file("plan.json") == first
    expect compare("--out other.json").exit_code == 1
    expect read_file("other.json") == compare().stdout
  })
}

test "a plan is replaced by one with other verdicts, decisions or prefixes, or more transactions" {
  with_tool(() => {
    first = save_first_plan()
    Peers.set("db-2", ["z=1", "c=1", "a=9"])
    decide([(3, 3, drop)])
    run = compare("--decisions decisions.json --out plan.json")
    expect run.exit_code == 0 and run.stderr.ends_with("0 recoverable, 1 conflicting, 1 dropped.\n")
    expect read_file("plan.json") == compare("--decisions decisions.json").stdout

    expect compare("--ignore a --out plan.json").exit_code == 0
    expect read_file("plan.json") == compare("--ignore a").stdout

    write_file("plan.json", first)
    Peers.set("db-1", ["z=1", "a=1", "b=1", "d=1"])
    Peers.set("db-2", ["z=1", "c=1"])
    longer = compare("--out plan.json")
    expect longer.exit_code == 0 and longer.stderr.starts_with("3 transactions stranded")
    expect read_file("plan.json") == compare().stdout
  })
}

test "a file that lists no transaction is replaced" {
  with_tool(() => {
    first = save_first_plan()
    Peers.set("db-2", ["y=1"])
    write_file("plan.json", each("", "earlier", compare().stdout))
    expect save_first_plan() == first
  })
}

// Returns the position and hash of each transaction in a plan.
fn transactions_in(plan: Str) -> List<(Int, Text)> {
  json.parse(plan)
      .at("stranded")
      .opt_list(f: item => (item.at("position").int(), item.at("hash").text()))
    else []
}

// In each round, the old leader's log is the start of one history, and may then go its own way.
// The new leader has the start of that history too.
type Length = Int where 0 <= it <= 4
data Round { old_length: Length, old_strays: Bool, new_length: Length }

test "however the logs change, a plan is saved just if it loses nothing" (rounds: [Round; 4]) {
  with_tool(() => {
    for round in rounds {
      var old_log: List<Text> = List.filled(round.old_length, "a=1")
      if round.old_strays { old_log.push("b=1") }
      Peers.set("db-1", old_log)
      Peers.set("db-2", List.filled(round.new_length, "a=1"))

      earlier = read_file("plan.json")
      printed = compare()
      kept = transactions_in(printed.stdout)
      run = compare("--out plan.json")
      if earlier is some(plan)
          and transactions_in(plan).filter(item => not kept.has(item)).min() is some(lost) {
        expect is_refused(run, 4, "position {lost.0}") and read_file("plan.json") == earlier
      } else {
        expect run.exit_code == printed.exit_code and read_file("plan.json") == printed.stdout
      }
    }
  })
}

test "of two runs that save at once, neither loses what the other saved" {
  _ = peer_address("db-3")
  with_tool(() => {
    _ = save_first_plan()
    if each(false, true) { remove_file("plan.json") }
    Peers.set("db-1", ["z=1", "a=1", "b=1", "d=1"])
    Peers.set("db-3", ["z=1", "a=1", "b=1", "e=1"])
    rest = "--new {peer_address("db-2")} --out plan.json"
    check_concurrent("--old {peer_address("db-1")} {rest}", "--old {peer_address("db-3")} {rest}")
  })
}

test "a plan that a reviewer has edited is still protected, from its lowest position" {
  with_tool(() => {
    items = `{"position": 9, "hash": "h9", "owner": "ann"}, "to do", {"hash": "h8", "position": 8}`
    edited = "\u{feff}\{\"checked\": true, \"stranded\": [{items}]}"
    write_file("plan.json", edited)
    expect is_refused(compare("--out plan.json"), 4, "position 8")
    expect read_file("plan.json") == edited
  })
}

test "a file that can't be read isn't replaced" {
  with_tool(() => {
    write_file("plan.json", "earlier")
    main_host().edit_disk(disk => { disk.denied = ["plan.json"] })
    expect is_refused(compare("--out plan.json"), 4, "plan.json")
    expect read_file("plan.json") == "earlier"
  })
}

test "whatever fails, a plan whose transactions would be lost is kept" {
  with_tool(() => {
    first = save_first_plan()
    Peers.set("db-1", ["z=1", "a=1"])
    expect simulate(() => compare("--out plan.json")).exit_code != 0
    expect read_file("plan.json") == first
  })
}

test "a plan is protected whatever its rows hold" {
  with_tool(() => {
    contents = each(`"\ud800"`, "1e999", "[".repeat(200) + "]".repeat(200), `{"position":1}`)
    Peers.set("db-1", ["z=1", "a={contents}"])
    expect compare("--out plan.json").exit_code == 0
    Peers.set("db-1", ["z=1"])
    expect is_refused(compare("--out plan.json"), 4, "position 2")
  })
}

test "exit codes 2, 3 and 5 come before any trouble with --out" {
  with_tool(() => {
    first = save_first_plan()
    if each(false, true) {
      main_host().edit_disk(disk => { disk.denied = ["plan.json"] })
    }

    options = "--decisions decisions.json --ignore stock/ --ignore sessions/ --out plan.json"
    decide([(3, 3, drop)])
    Peers.set("db-1", ["z=1", "a=1"])
    expect is_refused(compare(options), 5, "position 3")

    decide([(2, 2, `"decision": "redone", "new_position": 2`)])
    expect is_refused(compare(options), 4, "plan.json")

    same = peer_address("db-2")
    expect is_refused(run_command("--old {same} --new {same} {options}"), 2, "both lead to")

    set_peer("db-1", :down)
    expect is_refused(compare(options), 3, "old leader") and read_file("plan.json") == first
  })
}
