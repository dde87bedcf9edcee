import ./samples { log_of }

test "a tail finds the entries that it has read by position" {
  entries = log_of(["a=1", "b=2", "c=3"])
  var tail = Tail()
  expect tail.newest() is none and tail.oldest() is none and tail.at(1) is none

  tail.add_older(entries[2])
  tail.add_older(entries[1])
  expect tail.newest() == 3 and tail.oldest() == 2
  expect tail.at(3) == entries[2] and tail.at(2) == entries[1]
  expect tail.at(4) is none and tail.at(1) is none
}

test "a skipped or repeated position is refused" {
  entries = log_of(["a=1", "b=2", "c=3"])
  var tail = Tail()
  tail.add_older(entries[2])
  expect tail.add_older(entries[0]) fails :wrong_position(2, 1)
  expect tail.add_older(entries[2]) fails :wrong_position(2, 3)
}

test "an entry from another history is refused" {
  var tail = Tail()
  tail.add_older(log_of(["a=1", "b=2"])[1])
  expect tail.add_older(log_of(["a=9"])[0]) fails :wrong_hash(1)
}
