import ./samples { value_of }
import ./server { read_entries }

test "an entry is read as it was sent, with one spelling to compare each value by" {
  entries = read_entries(
    `{"position": 7, "hash": "h7", "parent": "h6", "request": "pay", "reads": ["a", "a"],`
      + `"writes": {"a": {"y": 1.50, "x": 9007199254740993}, "b": null}}`
  )
  expect entries == [
    Entry {
      position: 7,
      hash: "h7",
      parent: "h6",
      request: "pay",
      reads: Set.of(["a"]),
      writes: Map.of_pairs([
        ("a", value_of(`{"y": 1.50, "x": 9007199254740993}`)),
        ("b", value_of("null")),
      ]),
    },
  ]
  expect entries[0].wrote("a") == `{"x":9007199254740993,"y":1.5}`
  expect entries[0].wrote("b") == "null"
}

test "an entry that could mislead the review is refused" {
  expect read_entries(`{"position": 1, "hash": "h", "reads": [], "writes": {}}`).size == 1

  entry = each(
    `{"position": 1, "hash": "h", "writes": {}}`,
    `{"position": 1, "hash": "h", "reads": null, "writes": {}}`,
    `{"position": 1, "hash": "h", "reads": []}`,
    `{"position": 0, "hash": "h", "reads": [], "writes": {}}`,
    `{"position": 1, "hash": "", "reads": [], "writes": {}}`,
    `{"position": 1, "hash": "h", "request": "", "reads": [], "writes": {}}`,
    `{"position": 1, "hash": "h", "request_id": "pay", "reads": [], "writes": {}}`,
    `{"position": 1, "hash": "h", "request": "\ud800", "reads": [], "writes": {}}`,
    `{"position": 1, "hash": "h", "reads": [], "writes": {"a": 1, "a": 2}}`,
  )
  expect read_entries(entry) fails json.Error { .. }
}
