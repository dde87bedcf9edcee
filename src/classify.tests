import ./decisions { Choice }
import ./ignored_rows { Prefix }
import ./samples { log_of }

// `first` has the choices for the first transactions, and the rest are undecided.
fn verdicts(
  stranded: [Str],
  later: [Str],
  first: [Choice] = [],
  ignored: [Prefix] = [],
) -> List<Verdict> {
  choices = List.filled_by(stranded.size, at => first.get(at) else Choice.undecided)
  classify(Failover { stranded: log_of(stranded), later: log_of(later), choices, ignored })
}

test "work on rows that the new leader left alone is recoverable" {
  expect verdicts([], ["a=1"]) == []
  expect verdicts(["a b=1", "b b=2"], ["a c=1"]) == [:recoverable, :recoverable]
}

test "a row that the new leader wrote conflicts, whether it was read or written" {
  expect verdicts([each("a b=1", "a=1", "a a=1")], ["a=2", "c=1", "a=1"])
    == [:conflicting([:written_since("a", 3)])]
}

test "writing a row that the new leader has read conflicts" {
  expect verdicts(["address=2"], ["address parcel=1"])
    == [:conflicting([:read_since("address", 1)])]
}

test "one conflicting row holds back the whole transaction, and all that was built on it" {
  expect verdicts(["a=1 b=1", "b c=1", "c=2", "d=1"], ["a=2"]) == [
    :conflicting([:written_since("a", 1)]),
    :conflicting([:depends_on_conflict("b", 1)]),
    :conflicting([:depends_on_conflict("c", 2)]),
    :recoverable,
  ]
}

test "a transaction doesn't depend on one that came later, or that only read its rows" {
  expect verdicts(["b=1", "a b c b=2", "c=1"], ["a=2"])
    == [:recoverable, :conflicting([:written_since("a", 1)]), :recoverable]
}

test "every conflicting row is named" {
  expect verdicts(["a b=1 c=1"], ["a=1", "b=2 c"])
    == [:conflicting([:written_since("b", 2), :read_since("c", 2), :written_since("a", 1)])]
}

// ## Retries

test "a request that was retried is repeated, whatever the retry did" {
  expect verdicts(["#pay a a=1"], ["b=1", each("#pay a a=1", "#pay a a=2", "#pay z=1", "#pay")])
    == [:repeated(1, false)]
}

test "the same writes aren't a retry without the same request" {
  expect verdicts([each("a a=1", "#pay a a=1")], [each("a a=1", "#other a a=1")])
    == [:conflicting([:written_since("a", 1)])]
}

test "work that was built on a faithful retry is recoverable" {
  expect verdicts(["#pay a a=1", "a a=2", "a b=1"], ["#pay a a=1"])
    == [:repeated(0, false), :recoverable, :recoverable]
}

test "work that was built on a retry with another result conflicts" {
  expect verdicts(["#pay a=1", "a b=1"], [each("#pay a=2", "#pay z=1")])[1]
    == :conflicting([:retried_differently("a", 1)])
}

test "only the retry of the row's last writer can restore it" {
  stranded = ["#pay a=1", "#tip a=2", "a b=1"]
  expect verdicts(stranded, [each("#tip a=3", "#tip z=1"), "#pay a=1"])[2]
    == :conflicting([:retried_differently("a", 2)])
  expect verdicts(stranded, ["#tip a=2", "#pay a=1"])[2] == :conflicting([:written_since("a", 2)])
  expect verdicts(stranded, ["#pay a=1", "#tip a=2"])[2] == :recoverable
}

test "the first use of a request on the new leader is its retry" {
  expect verdicts(["#pay a=1", "a b=1"], ["#pay a=2", "#pay a=1"])
    == [:repeated(0, false), :conflicting([:retried_differently("a", 1)])]
}

test "a row that changed after the retry conflicts, even if it changed back" {
  expect verdicts(["#pay a=1", "a=2"], ["#pay a=1", "a=3", "a=1"])[1]
    == :conflicting([:written_since("a", 3)])
}

test "a conflict spreads through a repeated transaction" {
  expect verdicts(["a=1", "#pay a b=1", "b c=1"], ["a=2", "#pay a b=1"]) == [
    :conflicting([:written_since("a", 1)]),
    :repeated(1, true),
    :conflicting([:depends_on_conflict("b", 2)]),
  ]
}

test "a second stranded transaction with the same request is left to a person" {
  reused: Verdict = :conflicting([:request_reused(1)])
  expect verdicts(["#pay a=1", "#pay b=1"], []) == [:recoverable, reused]
  expect verdicts(["#pay a=1", "#pay b=1"], ["#pay a=1"]) == [:repeated(0, false), reused]
}

// ## Drops

test "a dropped transaction holds back what depends on it, and nothing else" {
  expect verdicts(["z a=1", "a b=1", "b", "z c=1"], [each("y=1", "a=2")], [:drop]) == [
    :dropped,
    :conflicting([:depends_on_dropped("a", 1)]),
    :conflicting([:depends_on_conflict("b", 2)]),
    :recoverable,
  ]
}

test "a drop spreads through a repeated transaction" {
  expect verdicts(["a=1", "#pay a b=1", "b"], ["#pay a b=1"], [:drop])
    == [:dropped, :repeated(0, true), :conflicting([:depends_on_conflict("b", 2)])]
}

test "dropping a transaction that was retried changes nothing" {
  expect verdicts(["#pay a=1", "a b=1"], ["#pay a=1"], [:drop])
    == [:repeated(0, false), :recoverable]
}

test "either use of a request can be dropped, and dropping the first doesn't free the second" {
  stranded = ["#pay a=1", "#pay b=1"]
  expect verdicts(stranded, ["#pay a=1"], [:undecided, :drop]) == [:repeated(0, false), :dropped]
  expect verdicts(stranded, [], [:drop]) == [:dropped, :conflicting([:request_reused(1)])]
}

// ## Work that was redone by hand

test "the entry that redid a transaction is its retry" {
  stranded = [each("#p a=1", "a=1"), "a c=1"]
  expect verdicts(stranded, [each("a=1", "#p a=1", "#fix a=1")], [:redone(0)])
    == [:repeated(0, false), :recoverable]
  expect verdicts(stranded, ["a=5"], [:redone(0)])
    == [:repeated(0, false), :conflicting([:retried_differently("a", 1)])]
  expect verdicts(stranded, ["a=1", "a=1"], [:redone(0)])
    == [:repeated(0, false), :conflicting([:written_since("a", 2)])]
}

test "a redone transaction is repeated even if its request is reused" {
  expect verdicts(["#p a=1", "#p b=1", "#p c=1"], ["b=1"], [:undecided, :redone(0)])
    == [:recoverable, :repeated(0, false), :conflicting([:request_reused(2)])]
}

test "a redone transaction conflicts if another entry has its request" {
  expect verdicts(["#p a=1", "a c=1"], ["a=1", "#p a=1"], [:redone(0)])
    == [:conflicting([:done_twice(2)]), :conflicting([:depends_on_conflict("a", 1)])]
}

test "the first other entry with the request is named" {
  (retry, position) = each((0, 2), (1, 3), (2, 2), (3, 2))
  expect verdicts(["#p a=1"], ["a=1", "#p", "#p", "#p"], [:redone(retry)])
    == [:conflicting([:done_twice(position)])]
}

test "work between two transactions that share a retry can read its row, but not overwrite it" {
  choices: List<Choice> = [:redone(0), :undecided, :redone(0)]
  expect verdicts(["a=1", "a b=1", "a=1", "a c=1"], ["#fix a=1"], choices)
    == [:repeated(0, false), :recoverable, :repeated(0, false), :recoverable]
  expect verdicts(["a=1", "a=2", "a=1", "a c=1"], ["#fix a=1"], choices) == [
    :repeated(0, false),
    :conflicting([:written_since("a", 1)]),
    :repeated(0, true),
    :conflicting([:depends_on_conflict("a", 3)]),
  ]
}

test "work after the transactions that share a retry can overwrite it" {
  expect verdicts(["a=1", "a=2", "a=3"], ["a=2"], [:redone(0), :redone(0)])
    == [:repeated(0, false), :repeated(0, false), :recoverable]
}

// ## Approvals

test "an approval excuses the work that was seen, and later transactions gain only its writes" {
  expect verdicts(["#p b a=1", "a c=1", "b d=1", "a=2"], ["a a=9 b=9"], [:approve(1)])
    == [:recoverable, :recoverable, :conflicting([:written_since("b", 1)]), :recoverable]
}

test "an approved transaction's causes name only the work that wasn't seen" {
  expect verdicts(["b a=1"], ["a=9 b=9", "a"], [:approve(1)])
    == [:conflicting([:read_since("a", 2)])]
  expect verdicts(["b a=1"], ["a=9 b=9", "b=9"], [:approve(1)])
    == [:conflicting([:written_since("b", 2)])]
  expect verdicts(["a=1"], ["a=9"], [:approve(0)]) == [:conflicting([:written_since("a", 1)])]
}

test "an approval doesn't excuse a dependency or a request" {
  expect verdicts(["a=1", "a"], ["a=9"], [:undecided, :approve(1)])[1]
    == :conflicting([:depends_on_conflict("a", 1)])
  expect verdicts(["a=1", "a"], ["a=9"], [:drop, :approve(1)])[1]
    == :conflicting([:depends_on_dropped("a", 1)])
  expect verdicts(["#p", "#p"], ["a=9"], [:undecided, :approve(1)])[1]
    == :conflicting([:request_reused(1)])
  expect verdicts(["#p a=1"], ["#p a=9"], [:approve(1)]) == [:repeated(0, false)]
}

test "an approval excuses a retry with another result only if it was seen" {
  stranded = ["#p a=1", "a b=1", "a"]
  later = ["z=1", each("#p a=5", "#p")]
  different: Verdict = :conflicting([:retried_differently("a", 1)])
  expect verdicts(stranded, later, [:undecided, :approve(1)])[1] == different
  expect verdicts(stranded, later, [:undecided, :approve(2)])[1..] == [:recoverable, different]
}

test "an approval doesn't let a replay undo a later transaction's retry" {
  // The cause names the retry, and not the newer write that's excused.
  undoes: Verdict = :conflicting([:written_since("a", 1)])
  stranded = ["a=1", each("#p a=2", "#p b=1")]
  expect verdicts(
    stranded,
    ["#p a=2", "a=3"],
    [:approve(2), each(Choice.undecided, Choice.drop)],
  )[0] == undoes
  expect verdicts(stranded, ["a=2", "a=3"], [:approve(2), :redone(0)])[0] == undoes
  expect verdicts(["a=1", "a=2", "a=3"], ["a=3"], [:redone(0), :approve(1), :redone(0)])[1]
    == undoes
}

test "the newest of the retries that a replay would undo is named" {
  later = each(["#p a=2", "#q a=3"], ["#q a=3", "#p a=2"])
  expect verdicts(["a=1", "#p a=2", "#q a=3"], later, [:approve(2)])[0]
    == :conflicting([:written_since("a", 2)])
}

test "an approved replay may read what a later retry wrote, and overwrite an earlier one" {
  expect verdicts(["a b=1", "#p b a=2"], ["#p b a=2"], [:approve(1)])[0] == :recoverable
  expect verdicts(["#p a=1", "a=2"], ["#p a=5"], [:undecided, :approve(1)])[1] == :recoverable
}

test "a later retry isn't at risk once an earlier transaction's retry has restored the row" {
  choices: List<Choice> = [:undecided, each(Choice.undecided, Choice.approve(2))]
  expect verdicts(["#p a=1", "a=2", "#q a=3"], ["#q a=3", "#p a=1"], choices)[1] == :recoverable
}

// ## Ignored rows

test "nothing that the new leader did with an ignored row is a conflict" {
  stranded = [each("s/a b=1", "s/a=1 b=1"), "s/a b"]
  expect verdicts(stranded, [each("s/a=9", "s/a s/a=null")], ignored: ["s/"])
    == [:recoverable, :recoverable]
  expect verdicts(["s/a=1"], ["s/a"], ignored: ["s/"]) == [:recoverable]
  expect verdicts(["#p s/a=1", "s/a b=1"], [each("#p s/a=2", "#p")], ignored: ["s/"])
    == [:repeated(0, false), :recoverable]
}

test "a transaction's other rows still conflict, and only those are named" {
  expect verdicts(["s/a=1 b=1 c=1"], ["s/a=9 b=9 c"], ignored: ["s/"])
    == [:conflicting([:written_since("b", 1), :read_since("c", 1)])]
}

test "a replay may overwrite what a later transaction's retry wrote to an ignored row" {
  expect verdicts(
    ["s/a=1", "#p s/a=2"],
    ["#p s/a=2"],
    [each(Choice.undecided, Choice.approve(1))],
    ["s/"],
  ) == [:recoverable, :repeated(0, false)]
  expect verdicts(["s/a=1 b=1", "#p s/a=2 b=2"], ["#p s/a=2 b=2"], [:approve(1)], ["s/"])[0]
    == :conflicting([:written_since("b", 1)])
}

test "a conflict or a drop still spreads through an ignored row" {
  stranded = ["s/a=1 x=1", each("s/a b=1", "s/a=2 b=1"), "b"]
  expect verdicts(stranded, ["x=9"], ignored: ["s/"]) == [
    :conflicting([:written_since("x", 1)]),
    :conflicting([:depends_on_conflict("s/a", 1)]),
    :conflicting([:depends_on_conflict("b", 2)]),
  ]
  expect verdicts(stranded, ["x=9"], [:drop], ["s/"])[1]
    == :conflicting([:depends_on_dropped("s/a", 1)])
  expect verdicts(stranded, ["x=9"], [:approve(1)], ["s/"])
    == [:recoverable, :recoverable, :recoverable]
  expect verdicts(["s/a=1", "#p s/a b=1", "b"], ["#p s/a b=1"], [:drop], ["s/"])
    == [:dropped, :repeated(0, true), :conflicting([:depends_on_conflict("b", 2)])]
}

test "a request counts even if all of its transaction's rows are ignored" {
  expect verdicts(["#p s/a=1", "#p s/b=1"], ["#p s/a=2"], ignored: ["s/"])
    == [:repeated(0, false), :conflicting([:request_reused(1)])]
  expect verdicts(["#p s/a=1"], ["s/a=1", "#p s/a=1"], [:redone(0)], ["s/"])
    == [:conflicting([:done_twice(2)])]
}
