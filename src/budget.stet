// The two limits on a graph's tight loops, and what their search is charged.

// What the loops may take to print, together.
const max_bytes = 11_000_000

// The search for their schedule has to end too, however short that turns out to be. Its effort is
// the same on every machine, and a unit is about a nanosecond or two.
const max_effort = 6_500_000_000

// Each loop gets this much even if others have used up the rest, so a small one is still judged.
const least_effort = 1_000_000

// Changing a rate changes which graphs are refused. A step is charged for its memory until it's
// folded away, so fewer than 16 million are ever kept. That's more than can be printed, because a
// deadlock may be further on.
pub table Chore | effort: Int {
  check_member  | 4
  check_input   | 1
  fire          | 25
  wake_consumer | 1
  keep_step     | 390
  try_length    | 4
  fold          | 60
  count_node    | 4
  replay_step   | 1
}

// The effort of one loop's search.
pub type Bill { limit: Int, total: Int = 0 }

pub fn Bill.charge(edit self, chore: Chore, times: Int = 1) { @total += times * chore.effort }

pub fn Bill.refund(edit self, chore: Chore, times: Int) { @charge(chore, -times) }

pub fn Bill.is_over_limit(self) -> Bool { @total > @limit }

// What's left for the tight loops that haven't been searched yet.
pub data Allowance { bytes: Int = max_bytes, effort: Int = max_effort }

pub fn Allowance.open_bill(self) -> Bill { Bill { limit: max(@effort, least_effort) } }

pub fn Allowance.pay(edit self, bill: Bill) { @effort -= bill.total }

// Returns false, and spends none, if there aren't enough.
pub fn Allowance.spend_bytes(edit self, bytes: Int) -> Bool {
  if bytes > @bytes { return false }
  @bytes -= bytes
  true
}
