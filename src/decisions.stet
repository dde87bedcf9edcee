// What the reviewer has decided about the stranded transactions.

// The decision for one of them.
pub type Choice = undecided | drop
