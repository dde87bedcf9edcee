{
  "summary": "3 transactions stranded after position 1: 1 repeated, 1 recoverable, 1 conflicting.",
  "old_leader": {"server": "db-1", "last_position_examined": 4},
  "new_leader": {"server": "db-2", "last_position_examined": 5},
  "compared_back_to": 1,
  "last_shared_entry": {"position": 1, "hash": "fd5d3485"},
  "stranded": [
    {
      "position": 2, "verdict": "repeated", "hash": "f995eb59", "request": "pay",
      "retry": {"new_position": 5, "differing_rows": ["b"], "depends_on_conflict": false},
      "reads": ["z"], "writes": {"a": 1, "b": 1}
    },
    {
      "position": 3, "verdict": "recoverable", "hash": "af291084", "request": "note",
      "reads": ["z"], "writes": {"cart": 7}
    },
    {
      "position": 4, "verdict": "conflicting", "hash": "6a318f13",
      "conflicts": [{"cause": "retried_differently", "row": "b", "old_position": 2}],
      "reads": ["b"], "writes": {"order": 1}
    }
  ]
}
