// What the reviewer has decided about the stranded transactions.
import ./log { Entry }

// The decision for one of them. `retry` is an index into the new leader's later work, and `seen`
// is how many entries of that work the reviewer has seen.
pub type Choice = undecided | drop | redone(retry: Size) | approve(seen: Size)

// Whether there's a choice for each stranded transaction, and each retry exists.
pub spec fn are_in_range(choices: [Choice], stranded: [Entry], later: [Entry]) -> Bool {
  choices.size == stranded.size and every choice in choices {
    if choice is :redone(retry) { retry < later.size }
  }
}
