// Finds the pay in this run that looks wrong.
import ./blend { Blend }
import ./long_weeks { Excess, Limit, Stint }
import ./pairing { Pair, RateTooHigh }
import ./pay { Hours, Money }
import ./repeats { Copies, Repeats }
import ./side { Side }

// Each is worked out as if those above it had been put right.
pub table Reason | title: Str {
  paid_twice     | "Paid twice"
  mistyped       | "Mistyped"
  rate_jump      | "Rate jump"
  long_week      | "Long week"
}

pub type Evidence =
  | paid_twice(List<Copies>)
  | mistyped(line_numbers: List<Size>)
  | rate_jump(from: Blend, to: Blend)
  | long_week(Excess)

// `pair` is a position, and `amount` is what's at stake, which is negative if too little was paid.
pub data Finding { pair: Size, amount: Money, evidence: Evidence }

pub fn Finding.reason(self) -> Reason {
  match @evidence {
    :paid_twice(_) => :paid_twice
    :mistyped(_) => :mistyped
    :rate_jump(_, _) => :rate_jump
    :long_week(_) => :long_week
  }
}

// Returns the largest in size first.
pub fn find(pairs: [Pair], max_hours: Limit) -> List<Finding> {
  var found = List<Finding>(), stints = List<Stint>()
  for at, pair in pairs {
    (own, stint) = in_pair(at, pair)
    found += own
    if stint.hours != 0 { stints.push(stint) }
  }

  for excess in long_weeks.find(stints, pairs, max_hours) {
    stint = excess.stint
    amount = worth(excess.hours, stint.rate, pairs[stint.pair])
    found.push(Finding { pair: stint.pair, amount, evidence: :long_week(excess) })
  }

  check_sums_fit(found, pairs)
  found.sort_by(finding => {
    address = pairs[finding.pair].address
    place = (address.branch[..], address.client[..], address.kind[..])
    (-finding.amount.abs(), address.worker[..], place, Int(finding.reason()))
  })

  found
}

// Returns the findings for the first three reasons, and the work that's left once they're put
// right.
fn in_pair(at: Size, pair: Pair) -> (List<Finding>, Stint) {
  var found = List<Finding>()
  Repeats { kept, repeated } = repeats.find(pair.last, pair.this)
  if not repeated.is_empty() {
    amount = pair.this.total() - kept.total()
    found.push(Finding { pair: at, amount, evidence: :paid_twice(repeated) })
  }

  flagged = kept.lines.filter(line => line.is_miscalculated())
  if not flagged.is_empty() {
    amount = flagged.sum(line => line.amount - line.due())
    found.push(Finding { pair: at, amount, evidence: :mistyped(flagged.map(line => line.number)) })
  }

  (from, to) = (pair.last.rate(), kept.rate())
  has_jumped = pair.last.hours > 0 and kept.hours > 0 and is_jump(from, to)
  if has_jumped {
    amount = worth(kept.hours, to, pair).checked_sub(worth(kept.hours, from, pair))
      else fail RateTooHigh { worker: pair.address.worker }
    found.push(Finding { pair: at, amount, evidence: :rate_jump(from, to) })
  }

  (found, Stint { pair: at, hours: kept.hours, rate: if has_jumped { from } else { to } })
}

// Whether a positive rate rose or fell by more than a quarter.
fn is_jump(from: Blend, to: Blend) -> Bool {
  require from.hours > 0, to.hours > 0

  (hours, whole) = (i128(to.hours.units), 4 * i128(from.hours.units))
  most = from.worth.mul_div(5 * hours, whole, :floor) else panic("hours and rates have ranges")
  least = from.worth.mul_div(3 * hours, whole, :ceiling) else panic("it's less than the most")
  from.worth > 0 and not (least <= to.worth <= most)
}

fn worth(hours: Hours, rate: Blend, pair: Pair) -> Money {
  rate.worth_of(hours) else fail RateTooHigh { worker: pair.address.worker }
}

// If their sizes can be added up, so can any level's totals.
fn check_sums_fit(found: [Finding], pairs: [Pair]) {
  var sum: Money = 0
  for finding in found {
    sum = sum.checked_add(finding.amount.abs())
      else fail RateTooHigh { worker: pairs[finding.pair].address.worker }
  }
}
