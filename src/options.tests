// Tests the options and the tokens, on the whole program.
import json
import server/scenarios {
  Peers, checkpoint, peer_address, read_file, run_command, set_peer, write_file,
}
import ./fake_servers { Databases }
import ./main { compare, is_refused, with_tool }

with scenarios
with Peers = Databases()

test "a wrong command line is refused" {
  with_tool(() => {
    expect is_refused(
      run_command("--old db-1 --new db-2"),
      2,
      "--old has to be an http or https URL",
    )
    expect is_refused(compare("--page-size 0"), 2, "--page-size")
    expect is_refused(run_command(""), 2, "--old")
    expect is_refused(run_command("--old {peer_address("db-1")}"), 2, "--new")
  })
}

test "a wrong URL is refused before the decisions are read" {
  with_tool(() => {
    rest = "--new ftp://127.0.0.1/new --decisions absent.json"
    expect is_refused(run_command("--old {peer_address("db-1")} {rest}"), 2, "--new")
  })
}

test "an option that's given twice is refused before any file is read or server called" {
  with_tool(() => {
    one = `[{"position": 2, "hash": "6a31", "decision": "redone", "new_position": 2}]`
    write_file("one.json", one)
    write_file("two.json", `[{"position": 3, "hash": "af29", "decision": "drop"}]`)
    options: Text = each(
      "--decisions one.json --decisions two.json",
      "--decisions absent.json --ignore stock/ --decisions absent.json",
      "--decisions one.json --decisions two.json --out one.json",
      "--decisions one.json --decisions=one.json",
      "--out first.json --out second.json",
      "--page-size 1000 --page-size 1000",
      "--old {peer_address("db-1")}",
      "--new {peer_address("db-2")}",
    )

    since = checkpoint()
    expect is_refused(compare(options), 2, "{options.cut(' ').0} was given twice")
    expect since.outgoing_calls("GET /log") == [] and read_file("one.json") == one
  })
}

test "two addresses of one server are refused" {
  with_tool(() => {
    run = run_command("--old {peer_address("db-2")} --new {peer_address("db-2")}/")
    expect is_refused(run, 2, "both lead to the server db-2")
  })
}

// ## Tokens

test "each token goes to its own server" {
  with_tool(() => {
    since = checkpoint()
    expect compare(variables: "OLD_LEADER_TOKEN=token-1 NEW_LEADER_TOKEN=token-2").exit_code == 0
    [to_old, to_new] = since.outgoing_calls("GET /log") else panic("there's a call to each server")
    expect to_old.contains("token-1") and not to_old.contains("token-2")
    expect to_new.contains("token-2") and not to_new.contains("token-1")
  })
}

test "a token isn't sent to another machine over plain HTTP" {
  with_tool(() => {
    since = checkpoint()
    variable = each("OLD_LEADER_TOKEN", "NEW_LEADER_TOKEN")
    run = run_command("{variable}=token-1 --old http://db-1.example --new http://db-2.example")
    expect is_refused(run, 2, "can only be sent to an https address")
    expect not run.stderr.contains("token-1") and since.outgoing_calls("GET /log") == []
  })
}

// ## Ignored rows

test "each --ignore counts, and the plan lists them" {
  with_tool(() => {
    Peers.set("db-2", ["z=1", "z=2", "stock stock=3", "#pay a=1", "cart=8"])
    expect compare().stderr.ends_with("1 repeated, 0 recoverable, 3 conflicting.\n")
    expect compare("--ignore sto").stderr.ends_with("1 repeated, 2 recoverable, 1 conflicting.\n")

    run = compare("--ignore sto --ignore cart --ignore sto")
    expect run.exit_code == 0
      and run.stderr.ends_with("1 repeated, 3 recoverable, 0 conflicting.\n")
    expect json.normalize(json.parse(run.stdout).at("ignored").json()) == `["cart","sto"]`
  })
}

test "logs that differ only on an ignored row share no entry" {
  with_tool(() => {
    Peers.set("db-1", ["stock=1"])
    Peers.set("db-2", ["stock=2"])
    run = compare("--ignore stock")
    expect run.exit_code == 1 and json.parse(run.stdout).at("ignored").item(0).text() == "stock"

    Peers.weaken_hashes()
    expect is_refused(compare("--ignore stock"), 3, "the same hash for different transactions")
  })
}

test "an empty prefix is refused before any server is called" {
  with_tool(() => {
    since = checkpoint()
    expect is_refused(compare(each(`--ignore ""`, `--ignore stock/ --ignore ""`)), 2, "--ignore")
    expect since.outgoing_calls("GET /log") == []
  })
}

test "with --ignore, other failures keep their exit codes" {
  with_tool(() => {
    set_peer("db-1", :down)
    expect is_refused(
      compare("--ignore stock/ --ignore sessions/ --ignore stock/"),
      3,
      "old leader",
    )
    expect is_refused(compare("--ignore stock/ --decisions absent.json"), 5, "absent.json")
  })
}
