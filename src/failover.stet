// All that the verdicts are worked out from.
import ./decisions { Choice, are_in_range }
import ./ignored_rows { Prefix }
import ./log { Entry }

pub data Failover {
  stranded: [Entry],  // the old leader's work after the shared entry, oldest first
  later: [Entry],     // the new leader's
  choices: [Choice],  // what the reviewer has decided for each of `stranded`
  ignored: [Prefix],
}

pub spec fn Failover.has_valid_choices(self) -> Bool { are_in_range(@choices, @stranded, @later) }
