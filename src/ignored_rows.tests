test "a row is ignored if its name begins with any of the prefixes" {
  expect is_ignored(["sessions/", "stock/"], each("stock/a", "stock/", "sessions/1"))
  expect is_ignored(["stock"], "stockists/1") and is_ignored(["café"], "cafés/1")
  expect not is_ignored(["stock/"], each("stock", "stockists/1", "old/stock/a", ""))
  expect not is_ignored([], "stock/a")
}

test "case matters, and there are no wildcards" {
  expect not is_ignored([each("Stock/", "stock/*", "s?ock/", "stock/.")], "stock/a")
  expect is_ignored(["stock/*"], "stock/*a")
}
