// What must never happen to the figures, proved by comparing two comparisons. Nothing here runs.
part harms_proofs

import ./bridge { Cause }
import ./drill { Figure }
import ./pairing { Pair, Split, is_paid_onward, pair_up, split_at, was_paid, was_paid_before }
import ./pay { Address, Line, Run }
import ./work { own_week, work_in }

// Rule 4 in NOTES.md. The second two runs have the same lines for their own weeks, and show the
// same people on the books, but may have any other pay for other weeks.
pub proof fn other_weeks_change_no_other_cause(
  last: Run,
  this: Run,
  last_2: Run,
  this_2: Run,
  trail: [Text],
  cause: Cause,
) {
  require own_week(last.lines) == own_week(last_2.lines)
  require own_week(this.lines) == own_week(this_2.lines)
  require has_same_people(last, this, last_2, this_2)
  require cause is not :corrections
  claim if pair_up(last, this) returns pairs {
    if pair_up(last_2, this_2) returns pairs_2 {
      Figure.under(cause).within(pairs, trail) == Figure.under(cause).within(pairs_2, trail)
    }
  }

  paid_by_own_week(last.lines)
  paid_by_own_week(this.lines)
  paid_by_own_week(last_2.lines)
  paid_by_own_week(this_2.lines)
  prove work_in(last.lines) == work_in(last_2.lines)
    and work_in(this.lines) == work_in(this_2.lines)
  prove every address: Address {
    split_at(last, this, address) == split_at(last_2, this_2, address)
  }

  levels_agree(last, this, last_2, this_2, trail, cause)
}

spec fn has_same_people(last: Run, this: Run, last_2: Run, this_2: Run) -> Bool {
  every worker: Text {
    was_paid_before(last, this, worker) == was_paid_before(last_2, this_2, worker)
      and is_paid_onward(last, this, worker) == is_paid_onward(last_2, this_2, worker)
  }
}
