import ./decisions { Decision, Misfit }
import ./samples { log_of, search_logs }

// Each decision has the hash of the old leader's entry at its position, if there is one.
fn plan_for(
  old_log: [Str],
  new_log: [Str],
  actions: [(Int, Action)] = [],
  note: Text? = none,
  ignored: [Prefix] = [],
) -> Plan {
  entries = log_of(old_log)
  var decisions: Decisions = Map()
  for (position, action) in actions {
    hash = entries.first_where(entry => entry.position == position)?.hash else "none"
    decisions[position] = Decision { hash, note, action }
  }

  make_plan(search_logs(entries, log_of(new_log)), decisions, ignored, "db-1", "db-2")
}

// Returns one member of each stranded transaction as JSON, or "" where it's left out.
fn members(plan: Plan, name: Str) -> List<Text> {
  document = json.parse(json.encode(plan))
  var found = List<Text>()
  for item in document.at("stranded").items() {
    found.push(if item.at(name).has_value() { item.at(name).json() } else { "" })
  }

  found
}

test "the plan lists the stranded transactions in order, and says how far it looked" {
  plan = plan_for(["z=1", "z=2", "#pay a=1", "z b=null", "c=1"], ["z=1", "z=2", "c=2", "#pay a=1"])
  expect plan.summary
    == "3 transactions stranded after position 2: 1 repeated, 1 recoverable, 1 conflicting."
  expect plan.old_leader == Examined { server: "db-1", last_position_examined: 5 }
  expect plan.new_leader == Examined { server: "db-2", last_position_examined: 4 }
  expect plan.compared_back_to == 2 and plan.last_shared_entry?.position == 2
  expect members(plan, "position") == ["3", "4", "5"]
  expect members(plan, "verdict") == [`"repeated"`, `"recoverable"`, `"conflicting"`]
  expect members(plan, "reads") == ["[]", `["z"]`, "[]"]
  expect members(plan, "writes") == [`{"a":1}`, `{"b":null}`, `{"c":1}`]
}

test "a retry's differences are named" {
  plan = plan_for(["z=1", "#pay a=1 b=1 c=1"], ["z=1", "y=1", "#pay a=1 b=2 d=1"])
  expect members(plan, "retry")
    == [`{"new_position":3,"differing_rows":["b","c","d"],"depends_on_conflict":false}`]
}

test "a retry that only spells a row differently left the same contents" {
  plan = plan_for(["z=1", "#pay a=1.50", "a b=1"], ["z=1", "#pay a=1.5"])
  expect members(plan, "retry")[0].contains(`"differing_rows":[]`)
  expect members(plan, "verdict")[1] == `"recoverable"`
}

test "each conflict names its row and the other transaction" {
  plan = plan_for(["z=1", "a=1 b=1", "b", "#pay c=1", "c", "#pay"], ["z=1", "a=2", "b", "#pay c=2"])
  expect members(plan, "conflicts") == [
    `[{"cause":"written_since","row":"a","new_position":2},`
      + `{"cause":"read_since","row":"b","new_position":3}]`,
    `[{"cause":"depends_on_conflict","row":"b","old_position":2}]`,
    "",
    `[{"cause":"retried_differently","row":"c","old_position":4}]`,
    `[{"cause":"request_reused","old_position":4}]`,
  ]
}

test "a clean failover strands nothing" {
  plan = plan_for(["a=1"], ["a=1", "a=2"])
  expect plan.summary.starts_with("Nothing is stranded")
  expect json.encode(plan).ends_with(`"stranded":[]}`)
}

test "without a shared entry, the plan doesn't pass for an empty one" {
  plan = plan_for(["a=1", "b=1"], ["a=2"])
  expect plan.summary.ends_with("the logs differ from their first entry.")
  expect plan.old_leader.last_position_examined == 2
  expect json.encode(plan)
    .ends_with(`"compared_back_to":1,"last_shared_entry":null,"stranded":null}`)
  expect plan_for(["a=1"], []).summary.ends_with("the logs have no position in common.")
}

test "a log that was trimmed isn't said to differ from its first entry" {
  search = search_logs(log_of(["a=1", "b=1", "c=1"]), log_of(["a=1", "x=1", "y=1"])[1..])
  expect make_plan(search, Map(), [], "db-1", "db-2").summary
    .ends_with("the logs differ back to position 2, and one has nothing older.")
}

test "the summary counts each verdict by itself" {
  plan = plan_for(["z=1", "#pay a=1", "b=1", "c=1", "x=1", "x", "x"], ["z=1", "x=2", "#pay a=1"])
  expect plan.summary
    == "6 transactions stranded after position 1: 1 repeated, 2 recoverable, 3 conflicting."
}

test "a row's contents are written exactly" {
  value = each(
    "9007199254740993",
    "1e+400",
    `"\ud800\n"`,
    `{"a":[null,{}]}`,
    "[".repeat(200) + "]".repeat(200),
  )
  expect json.encode(plan_for(["z=1", "a={value}"], ["z=1"])).ends_with("\{\"a\":{value}}}]}")
}

// ## Decisions

// The new leader has overwritten a and b, and then done `more`.
fn decided(actions: [(Int, Action)], more: [Str] = [], note: Text? = none) -> Plan {
  var new_log: List<Str> = ["z=1", "a=9 b=9"]
  new_log.extend(more)
  plan = plan_for(["z=1", "#p b a=1", "a c=1", "b d=1"], new_log, actions, note)
  expect members(plan, "conflicts")[2] == `[{"cause":"written_since","row":"b","new_position":2}]`
  plan
}

test "an approval frees what was built on it, and only it shows a decision" {
  plan = decided([(2, :approve(2))])
  expect members(plan, "verdict") == [`"recoverable"`, `"recoverable"`, `"conflicting"`]
  expect members(plan, "decision") == [`"approve"`, "", ""]
  expect members(plan, "note") == ["", "", ""]
  expect plan.summary.ends_with("2 recoverable, 1 conflicting.")
}

test "a transaction that still conflicts shows its decision and note" {
  plan = decided([(3, :approve(2))], note: "fine")
  expect members(plan, "verdict")[0] == `"conflicting"`
  expect members(plan, "conflicts")[1]
    == `[{"cause":"depends_on_conflict","row":"a","old_position":2}]`
  expect members(plan, "decision") == ["", `"approve"`, ""]
  expect members(plan, "note") == ["", `"fine"`, ""]
}

test "a dropped transaction is counted, and named by what depends on it" {
  plan = decided([(2, :drop), (3, :approve(2))], note: "refunded")
  expect members(plan, "verdict")[0] == `"dropped"` and members(plan, "note")[0] == `"refunded"`
  expect members(plan, "conflicts")[..2]
    == ["", `[{"cause":"depends_on_dropped","row":"a","old_position":2}]`]
  expect plan.summary
    == "3 transactions stranded after position 1: 0 repeated, 0 recoverable, 2 conflicting, 1 dropped."
}

test "work after seen_through still counts" {
  plan = decided([(2, :approve(2))], ["a"])
  expect members(plan, "conflicts")[0] == `[{"cause":"read_since","row":"a","new_position":3}]`
  expect members(plan, "verdict")[1] == `"conflicting"`
}

test "a customer's retry overrides an approval or a drop" {
  (action, word) = each((Action.approve(3), `"approve"`), (Action.drop, `"drop"`))
  plan = decided([(2, action)], ["#p b a=1"])
  expect members(plan, "decision")[0] == word
  expect members(plan, "retry")[0].starts_with(`{"new_position":3,`)
  expect plan.summary.ends_with("1 repeated, 1 recoverable, 1 conflicting.")
}

test "a redone transaction shows how its retry differs" {
  old_log = ["z=1", "#p a=1", "a c=1"]
  same = plan_for(old_log, ["z=1", "a=1"], [(2, :redone(2))])
  expect members(same, "decision") == [`"redone"`, ""]
  expect members(same, "retry")[0]
    == `{"new_position":2,"differing_rows":[],"depends_on_conflict":false}`
  expect members(same, "verdict") == [`"repeated"`, `"recoverable"`]

  different = plan_for(old_log, ["z=1", "a=5"], [(2, :redone(2))])
  expect members(different, "retry")[0].contains(`"differing_rows":["a"]`)
  expect members(different, "conflicts")[1]
    == `[{"cause":"retried_differently","row":"a","old_position":2}]`

  approved = plan_for(old_log, ["z=1", "a=5"], [(2, :redone(2)), (3, :approve(2))])
  expect members(approved, "verdict") == [`"repeated"`, `"recoverable"`]
}

test "a transaction that was both redone and retried was done twice" {
  plan = plan_for(["z=1", "#p a=1", "a c=1"], ["z=1", "a=1", "#p a=1"], [(2, :redone(2))])
  expect members(plan, "conflicts") == [
    `[{"cause":"done_twice","new_position":3}]`,
    `[{"cause":"depends_on_conflict","row":"a","old_position":2}]`,
  ]
}

test "a retry that two transactions share isn't undone by one between them" {
  var actions: List<(Int, Action)> = [(2, :redone(2)), (4, :redone(2))]
  if each(false, true) { actions.push((3, :approve(2))) }
  plan = plan_for(["z=1", "a=1", "a=2", "a=1", "a c=1"], ["z=1", "#fix a=1"], actions)
  expect members(plan, "verdict") == [`"repeated"`, `"conflicting"`, `"repeated"`, `"conflicting"`]
  expect members(plan, "conflicts")[1] == `[{"cause":"written_since","row":"a","new_position":2}]`
  expect members(plan, "retry")[2].ends_with(`"depends_on_conflict":true}`)
  expect members(plan, "conflicts")[3]
    == `[{"cause":"depends_on_conflict","row":"a","old_position":4}]`
}

// Returns each stranded transaction's `differing_rows` in one line, or "-" if it isn't repeated.
fn differences(plan: Plan) -> List<Text> {
  items = plan.stranded else panic("there's a shared entry")
  items.map(item => if item.retry is some(retry) { retry.differing_rows.join(" ") } else { "-" })
}

test "a shared retry doesn't differ by the rows of its other originals" {
  actions: List<(Int, Action)> = [(2, :redone(2)), (3, :redone(2))]
  plan = plan_for(["z=1", "a=1", "b=1"], ["z=1", "a=1 b=2 c=1"], actions)
  expect differences(plan) == ["c", "b c"]
}

test "a row that several originals wrote differs for each that the retry doesn't match" {
  plan = plan_for(
    ["z=1", "#p a=1 b=1", "a=2", "a c=1"],
    ["z=1", "#p e=1 c=1 a=2 d=1"],
    [(3, :redone(2)), (4, :redone(2))],
  )
  expect differences(plan) == ["a b e d", "e d", "e d"]
}

test "only a repeated transaction with the same retry accounts for a row" {
  old_log = ["z=1", "a=1", "#p b=1"]
  new_log = ["z=1", "a=1 b=1", "#p b=1"]
  expect differences(plan_for(old_log, new_log, [(2, :redone(2))])) == ["b", ""]

  // The second was done twice, so it isn't repeated.
  expect differences(plan_for(old_log, new_log, [(2, :redone(2)), (3, :redone(2))])) == ["b", "-"]
}

test "a decision has to be for a stranded position" {
  position = each(Int.min_value(), 0, 1, 5, Int.max_value())
  expect decided([(position, :drop)]) fails Misfit { problem: :not_stranded, .. }
}

test "a decision's positions on the new leader have to be ones that were examined" {
  expect decided([(2, :redone(1))]) fails Misfit { position: 2, problem: :redone_too_early(1) }
  expect decided([(2, :redone(3))]) fails Misfit { position: 2, problem: :redone_too_late(2) }
  expect decided([(2, :approve(0))]) fails Misfit { position: 2, problem: :seen_too_early(1) }
  expect decided([(2, :approve(3))]) fails Misfit { position: 2, problem: :seen_too_late(2) }
  expect members(decided([(2, :approve(1))]), "conflicts") == members(decided([]), "conflicts")
}

// ## Ignored rows

fn shop_plan(ignored: [Prefix]) -> Plan {
  plan_for(
    ["z=1", "stock/a stock/a=4 orders/1=1", "orders/1 notes/1=1", "stock/b=2 stockists/1=1"],
    ["z=1", "stock/b stock/a=3 stockists/1=9"],
    ignored: ignored,
  )
}

test "ignored rows are left out of the causes, but not out of the reads and writes" {
  plan = shop_plan(["stock/"])
  expect members(plan, "verdict") == [`"recoverable"`, `"recoverable"`, `"conflicting"`]
  expect members(plan, "reads")[0] == `["stock/a"]`
  expect members(plan, "writes")[0] == `{"stock/a":4,"orders/1":1}`
  expect members(plan, "conflicts")[2]
    == `[{"cause":"written_since","row":"stockists/1","new_position":2}]`
  expect plan.summary
    == "3 transactions stranded after position 1: 0 repeated, 2 recoverable, 1 conflicting."
}

test "a prefix needn't end at a slash, and several can be given" {
  all_recoverable = List<Text>.filled(3, `"recoverable"`)
  expect members(shop_plan(["stock"]), "verdict") == all_recoverable

  plan = shop_plan(["stockists/", "stock/", "stock/"])
  expect members(plan, "verdict") == all_recoverable
  expect json.encode(plan).contains(`"ignored":["stock/","stockists/"]`)
}

test "a prefix that matches nothing is listed, and changes nothing else" {
  plan = shop_plan(["Stock/"])
  expect members(plan, "verdict") == List<Text>.filled(3, `"conflicting"`)
  expect json.encode(plan).contains(`"ignored":["Stock/"]`)
  expect json.encode(plan).replace(`"ignored":["Stock/"],`, "") == json.encode(shop_plan([]))
}

test "the prefixes are listed in byte order, even without a shared entry" {
  plan = plan_for(["a=1"], ["a=2"], ignored: ["😀", "b", "ab", "Ａ", "a", "B", "b"])
  expect json.encode(plan).ends_with(`"ignored":["B","a","ab","b","Ａ","😀"],"stranded":null}`)
}

test "a retry doesn't differ on an ignored row" {
  old_log = ["z=1", "#p stock/a=4 orders/1=1", "stock/a orders/1 notes/1=1"]
  new_log = ["z=1", "#p stock/a=2 orders/1=1"]
  ignoring = plan_for(old_log, new_log, ignored: ["stock/"])
  expect differences(ignoring) == ["", "-"] and members(ignoring, "verdict")[1] == `"recoverable"`

  heeding = plan_for(old_log, new_log)
  expect differences(heeding) == ["stock/a", "-"] and not json.encode(heeding).contains("ignored")
  expect members(heeding, "conflicts")[1]
    == `[{"cause":"retried_differently","row":"stock/a","old_position":2}]`
}

test "an ignored row doesn't differ whichever of the two wrote it" {
  plan = plan_for(["z=1", "#p s/a=1 b=1"], ["z=1", "#p s/c=1 d=1"], ignored: ["s/"])
  expect differences(plan) == ["b d"]
}

test "a shared retry doesn't differ on an ignored row" {
  plan = plan_for(
    ["z=1", "s/a=1 b=1", "c=1"],
    ["z=1", "s/a=2 b=2 c=1 s/d=1 e=1"],
    [(2, :redone(2)), (3, :redone(2))],
    ignored: ["s/"],
  )
  expect differences(plan) == ["b e", "e"]
}

test "an approved replay may undo a later retry on an ignored row" {
  plan = plan_for(
    ["z=1", "stock/a=4 x=1", "#q stock/a=3"],
    ["z=1", "x=9", "#q stock/a=4"],
    [(2, :approve(2))],
    ignored: ["stock/"],
  )
  expect members(plan, "verdict") == [`"recoverable"`, `"repeated"`]
  expect members(plan, "retry")[1]
    == `{"new_position":3,"differing_rows":[],"depends_on_conflict":false}`
}
