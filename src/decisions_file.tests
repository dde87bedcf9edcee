test "each kind of decision is read, in order of position" {
  decisions = parse_decisions(
    `[{"position": 9, "hash": "h9", "decision": "approve", "seen_through": 0, "note": null},`
      + `{"decision": "drop", "position": 2, "hash": "h2", "note": "refunded"},`
      + `{"position": 5, "hash": "h5", "new_position": 7, "note": "", "decision": "redone"}]`
  )
  expect decisions.keys() == [2, 5, 9]
  expect decisions[2] == Decision { hash: "h2", note: "refunded", action: :drop }
  expect decisions[5] == Decision { hash: "h5", note: "", action: :redone(7) }
  expect decisions[9] == Decision { hash: "h9", note: none, action: :approve(0) }
}

test "the file has to be a list of objects" {
  expect parse_decisions("[]").is_empty()
  expect parse_decisions(
    each("", "null", `{}`, "[", "[] []", "[null]", `["drop"]`)
  ) fails json.Error { .. }
}

test "a decision has to have just the fields of its kind" {
  fields = each(
    `"hash": "h", "decision": "drop"`,
    `"position": 4, "decision": "drop"`,
    `"position": 4, "hash": "h"`,
    `"position": "4", "hash": "h", "decision": "drop"`,
    `"position": 4.5, "hash": "h", "decision": "drop"`,
    `"position": 4, "hash": "h", "decision": "dropped"`,
    `"position": 4, "hash": "h", "decision": "drop", "decision": "drop"`,
    `"position": 4, "hash": "h", "decision": "drop", "note": 7`,
    `"position": 4, "hash": "h", "decision": "drop", "notes": "refunded"`,
    `"position": 4, "hash": "h", "decision": "drop", "new_position": null`,
    `"position": 4, "hash": "h", "decision": "drop", "seen_through": 7`,
    `"position": 4, "hash": "h", "decision": "redone"`,
    `"position": 4, "hash": "h", "decision": "redone", "new_position": 7, "seen_through": 7`,
    `"position": 4, "hash": "h", "decision": "approve", "seen_through": null`,
    `"position": 4, "hash": "h", "decision": "approve", "new_position": 7, "seen_through": 7`,
  )
  expect parse_decisions("[\{{fields}}]") fails json.Error { .. }
}
