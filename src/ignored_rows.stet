// The rows that the reviewer will rebuild after a replay, which are named by how they begin.
import ./rules

// An empty one would match every row.
pub type Prefix = Text where not it.is_empty(), "can't be empty"

pub fn is_ignored(ignored: [Prefix], row: Str) -> Bool {
  claim result == rules.is_ignored(ignored, row)

  ignored.any(prefix => row.starts_with(prefix))
}
