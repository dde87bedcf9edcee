import ./samples { log_of, search_logs }

fn plan_for(old_log: [Str], new_log: [Str]) -> Plan {
  make_plan(search_logs(log_of(old_log), log_of(new_log)), "db-1", "db-2")
}

// Returns one member of each stranded transaction as JSON, or "" where it's left out.
fn members(plan: Plan, name: Str) -> List<Text> {
  document = json.parse(json.encode(plan))
  var found = List<Text>()
  for item in document.at("stranded").items() {
    found.push(if item.at(name).has_value() { item.at(name).json() } else { "" })
  }

  found
}

test "the plan lists the stranded transactions in order, and says how far it looked" {
  plan = plan_for(["z=1", "z=2", "#pay a=1", "z b=null", "c=1"], ["z=1", "z=2", "c=2", "#pay a=1"])
  expect plan.summary
    == "3 transactions stranded after position 2: 1 repeated, 1 recoverable, 1 conflicting."
  expect plan.old_leader == Examined { server: "db-1", last_position_examined: 5 }
  expect plan.new_leader == Examined { server: "db-2", last_position_examined: 4 }
  expect plan.compared_back_to == 2 and plan.last_shared_entry?.position == 2
  expect members(plan, "position") == ["3", "4", "5"]
  expect members(plan, "verdict") == [`"repeated"`, `"recoverable"`, `"conflicting"`]
  expect members(plan, "reads") == ["[]", `["z"]`, "[]"]
  expect members(plan, "writes") == [`{"a":1}`, `{"b":null}`, `{"c":1}`]
}

test "a retry's differences are named" {
  plan = plan_for(["z=1", "#pay a=1 b=1 c=1"], ["z=1", "y=1", "#pay a=1 b=2 d=1"])
  expect members(plan, "retry")
    == [`{"new_position":3,"differing_rows":["b","c","d"],"depends_on_conflict":false}`]
}

test "a retry that only spells a row differently left the same contents" {
  plan = plan_for(["z=1", "#pay a=1.50", "a b=1"], ["z=1", "#pay a=1.5"])
  expect members(plan, "retry")[0].contains(`"differing_rows":[]`)
  expect members(plan, "verdict")[1] == `"recoverable"`
}

test "each conflict names its row and the other transaction" {
  plan = plan_for(["z=1", "a=1 b=1", "b", "#pay c=1", "c", "#pay"], ["z=1", "a=2", "b", "#pay c=2"])
  expect members(plan, "conflicts") == [
    `[{"cause":"written_since","row":"a","new_position":2},`
      + `{"cause":"read_since","row":"b","new_position":3}]`,
    `[{"cause":"depends_on_conflict","row":"b","old_position":2}]`,
    "",
    `[{"cause":"retried_differently","row":"c","old_position":4}]`,
    `[{"cause":"request_reused","old_position":4}]`,
  ]
}

test "a clean failover strands nothing" {
  plan = plan_for(["a=1"], ["a=1", "a=2"])
  expect plan.summary.starts_with("Nothing is stranded")
  expect json.encode(plan).ends_with(`"stranded":[]}`)
}

test "without a shared entry, the plan doesn't pass for an empty one" {
  plan = plan_for(["a=1", "b=1"], ["a=2"])
  expect plan.summary.ends_with("the logs differ from their first entry.")
  expect plan.old_leader.last_position_examined == 2
  expect json.encode(plan)
    .ends_with(`"compared_back_to":1,"last_shared_entry":null,"stranded":null}`)
  expect plan_for(["a=1"], []).summary.ends_with("the logs have no position in common.")
}

test "a log that was trimmed isn't said to differ from its first entry" {
  search = search_logs(log_of(["a=1", "b=1", "c=1"]), log_of(["a=1", "x=1", "y=1"])[1..])
  expect make_plan(search, "db-1", "db-2").summary
    .ends_with("the logs differ back to position 2, and one has nothing older.")
}

test "the summary counts each verdict by itself" {
  plan = plan_for(["z=1", "#pay a=1", "b=1", "c=1", "x=1", "x", "x"], ["z=1", "x=2", "#pay a=1"])
  expect plan.summary
    == "6 transactions stranded after position 1: 1 repeated, 2 recoverable, 3 conflicting."
}

test "a row's contents are written exactly" {
  value = each(
    "9007199254740993",
    "1e+400",
    `"\ud800\n"`,
    `{"a":[null,{}]}`,
    "[".repeat(200) + "]".repeat(200),
  )
  expect json.encode(plan_for(["z=1", "a={value}"], ["z=1"])).ends_with("\{\"a\":{value}}}]}")
}
