// These tests run the real main against two fake servers, on a simulated machine. So do those in
// options.tests, decisions.tests, failed_calls.tests and plan_file.tests, with the helpers here.
import json
import server/scenarios {
  Behavior, CommandResult, Peers, peer_address, read_file, run_command, set_peer_behavior,
}
import ./fake_servers { Databases }
import ./samples { entry_json, log_of, page_json, with_weak_hashes }

with scenarios
with Peers = Databases()

// ## Running the tool

pub fn with_tool(scene: fn()) {
  for name in ["db-1", "db-2"] { _ = peer_address(name) }  // This creates the servers.
  scenarios.run(main, autostart: false, scene)
}

pub fn compare(options: Str = "", variables: Str = "") -> CommandResult {
  run_command("{variables} --old {peer_address("db-1")} --new {peer_address("db-2")} {options}")
}

// Whether this is a name from a library, such as web.Request.max_body. A place in the user's
// own list of decisions, such as "[0].seen_through", isn't one.
fn is_name_in_code(word: Str) -> Bool {
  not word.starts_with(`"[`) and word.cut('.').1 is some(rest) and rest.contains("_")
}

pub fn is_refused(run: CommandResult, exit_code: Int, message: Str) -> Bool {
  expect not run.stderr.words().any(word => is_name_in_code(word))
  run.exit_code == exit_code and run.stdout == "" and run.stderr.contains(message)
}

// ## The plan

const usual_summary =
  "4 transactions stranded after position 2: 1 repeated, 1 recoverable, 2 conflicting.\n"

const whole_plan: [u8] = embed "golden/plan.json"

test "the plan is the same for any page size, printed or saved" {
  with_tool(() => {
    run = compare()
    expect run.exit_code == 0 and run.stderr == usual_summary
    expect json.parse(run.stdout).at("stranded").item(1).at("writes").json() == `{"cart":7}`

    expect compare("--page-size {each(1, 2, 3)} --out plan.json")
      == CommandResult { stderr: usual_summary }
    expect read_file("plan.json") == run.stdout
  })
}

test "every part of the plan is written, under its own name" {
  with_tool(() => {
    Peers.set("db-1", ["z=1", "#pay z a=1 b=1", "#note z cart=7", "b order=1"])
    Peers.set("db-2", ["z=1", "y=1", "y=2", "y=3", "#pay z a=1 b=2"])
    expect json.normalize(compare().stdout) == json.normalize(whole_plan)
  })
}

test "the plan has a row's contents as the old leader spelled them" {
  with_tool(() => {
    number = each("123456789012345678901234", "10.0", "19.90", "-0.0")
    Peers.set("db-1", ["z=1", "balance={number}"])
    Peers.set("db-2", ["z=1"])
    expect compare().stdout.contains("\"balance\": {number}\n")
  })
}

test "spelling doesn't keep an entry from being shared" {
  with_tool(() => {
    Peers.weaken_hashes()  // The usual ones cover the spelling.
    Peers.set("db-1", [`z={"a":1.50,"b":2}`])
    Peers.set("db-2", [`z={"b":2,"a":1.5}`])
    expect compare().stderr.starts_with("Nothing is stranded")
  })
}

test "work that's committed during the search is beyond the stated positions" {
  with_tool(() => {
    Peers.start_work()
    run = compare("--page-size 1")
    plan = json.parse(run.stdout)
    expect run.stderr == usual_summary
    expect plan.at("old_leader").at("last_position_examined").int() == 6
    expect plan.at("new_leader").at("last_position_examined").int() == 4
  })
}

test "unrelated logs give a plan with nothing classified, and exit code 1" {
  with_tool(() => {
    Peers.set("db-2", ["y=1", "z=2"])
    run = compare()
    expect run.exit_code == 1 and run.stdout.contains(`"stranded": null`)
  })
}

test "a server with an empty log gives a saved plan with nothing classified, and exit code 1" {
  with_tool(() => {
    (name, member) = each(("db-1", "old_leader"), ("db-2", "new_leader"))
    Peers.set(name, [])
    expect compare("--out plan.json").exit_code == 1

    plan = json.parse(read_file("plan.json") else "")
    expect plan.at(member).json() == "\{\"server\":\"{name}\",\"last_position_examined\":null}"
    expect plan.at("stranded").json() == "null"
  })
}

// ## Logs that don't fit together

test "a log whose history is rewritten between two pages is refused" {
  with_tool(() => {
    Peers.start_rewriting()
    expect is_refused(compare("--page-size 2"), 3, "the old leader: position 4 isn't the parent")
  })
}

test "a server that ignores the position is refused" {
  with_tool(() => {
    entry = entry_json(log_of(List<Str>.filled(9, ""))[8])
    set_peer_behavior("db-1", Behavior { body: page_json([entry]) })
    expect is_refused(compare(), 3, "the old leader: it sent position 9 where 8 belongs")
  })
}

test "a hash that's only the position proves nothing" {
  with_tool(() => {
    for name in ["db-1", "db-2"] {
      entry = entry_json(with_weak_hashes(log_of([name]))[0])
      set_peer_behavior(name, Behavior { body: page_json([entry], name) })
    }

    expect is_refused(compare(), 3, "the same hash for different transactions at position 1")
  })
}

test "a heartbeat that both servers have doesn't hide the difference before it" {
  with_tool(() => {
    Peers.weaken_hashes()
    Peers.set("db-1", ["z=1", "a=1", ""])
    Peers.set("db-2", ["z=1", "a=2", ""])
    run = compare(each("", "--page-size 1"))
    expect is_refused(run, 3, "the same hash for different transactions at position 2")
  })
}
