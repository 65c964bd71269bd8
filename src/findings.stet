// Finds the pay in this run that looks wrong.
import ./blend { Blend }
import ./long_weeks { Excess, Limit, Stint }
import ./mistyped
import ./pairing { Pair }
import ./pay { Hours, Line, Money }
import ./refusal { Refusal }
import ./repeats { Copies, Repeats }

// Each is worked out as if those above it had been put right.
pub table Reason | title: Str {
  paid_twice     | "Paid twice"
  mistyped       | "Mistyped"
  rate_jump      | "Rate jump"
  long_week      | "Long week"
}

pub type Evidence =
  | paid_twice(List<Copies>)
  | mistyped(line_numbers: List<Size>)
  | rate_jump(from: Blend, to: Blend)
  | long_week(Excess)

// `pair` is a position, and `amount` is what's at stake, which is negative if too little was paid.
pub data Finding { pair: Size, amount: Money, evidence: Evidence }

pub fn Finding.reason(self) -> Reason {
  match @evidence {
    :paid_twice(_) => :paid_twice
    :mistyped(_) => :mistyped
    :rate_jump(_, _) => :rate_jump
    :long_week(_) => :long_week
  }
}

// Returns the largest in size first.
pub fn find(pairs: [Pair], max_hours: Limit) -> List<Finding> {
  claim if succeeds {
    every finding in result { finding.pair < pairs.size }
  }

  claim if succeeds {
    every at in 1..result.size { result[at - 1].amount.abs() >= result[at].amount.abs() }
  }

  var found = List<Finding>(), stints = List<Stint>()
  for at, pair in pairs {
    (own, stint) = in_pair(at, pair)
    found += own
    if stint.hours != 0 { stints.push(stint) }
  }

  for excess in long_weeks.find(stints, pairs, max_hours) {
    stint = excess.stint
    amount = cost(excess.hours, stint.rate, pairs[stint.pair])
    found.push(Finding { pair: stint.pair, amount, evidence: :long_week(excess) })
  }

  check_sums_fit(found, pairs)
  found.sort_by(finding => {
    address = pairs[finding.pair].address
    place = (address.branch[..], address.client[..], address.kind[..])
    (-finding.amount.abs(), address.worker[..], place, Int(finding.reason()))
  })

  found
}

// Returns the findings for the first three reasons, and the work that's left once they're put
// right.
fn in_pair(at: Size, pair: Pair) -> (List<Finding>, Stint) {
  // Each cent that was paid is at stake once, or else is left. What's left is the lines that are
  // kept, less what the Mistyped ones overpaid, with their hours taken from this week's rate to the
  // stint's.
  claim if succeeds {
    (own, stint) = result
    kept = repeats.find(pair.last, pair.this).kept
    due = kept.total().units - overpaid_in(mistyped.find(pair.last, kept))
    left = due - priced(kept.hours, kept.rate()) + priced(kept.hours, stint.rate)
    own.sum(finding => finding.amount.units) + left == pair.this.total().units
      and stint.hours == kept.hours
  }

  claim if succeeds { result.0.all_distinct(finding => finding.reason()) }
  claim if succeeds {
    result.1.pair == at and every finding in result.0 { finding.pair == at }
  }

  var found = List<Finding>()
  Repeats { kept, repeated } = repeats.find(pair.last, pair.this)
  if not repeated.is_empty() {
    amount = pair.this.total() - kept.total()
    found.push(Finding { pair: at, amount, evidence: :paid_twice(repeated) })
  }

  if mistyped_finding(at, mistyped.find(pair.last, kept)) is some(finding) { found.push(finding) }

  var stint = Stint { pair: at, hours: kept.hours, rate: kept.rate() }
  if pair.last.hours > 0 and kept.hours > 0 {
    old_rate = pair.last.rate()
    if is_jump(old_rate, stint.rate) {
      found.push(rate_jump(stint, old_rate, pair))
      stint.rate = old_rate
    }
  }

  (found, stint)
}

spec fn overpaid_in(lines: [Frozen<Line>]) -> Int {
  lines.sum(
    line => line.amount.units - pay.cents_due(line.hours.units, line.rate, line.amount.units)
  )
}

fn mistyped_finding(at: Size, lines: [Frozen<Line>]) -> Finding? {
  claim (result is none) == lines.is_empty()
  claim (result?.amount.units else 0) == overpaid_in(lines)
  claim if result is some(finding) { finding.evidence is :mistyped(_) and finding.pair == at }

  if lines.is_empty() { return none }
  var amount: Money = 0
  for done, line in lines {
    invariant amount.units == overpaid_in(lines[..done])

    amount += line.amount - line.due()
  }

  Finding { pair: at, amount, evidence: :mistyped(lines.map(line => line.number)) }
}

spec fn priced(hours: Hours, rate: Blend) -> Int {
  pay.rounded(rate.worth * hours.units, rate.hours.units * 1_000_000)
}

fn rate_jump(stint: Stint, old_rate: Blend, pair: Pair) -> Finding {
  claim if succeeds {
    result.amount.units == priced(stint.hours, stint.rate) - priced(stint.hours, old_rate)
  }

  claim if succeeds { result.pair == stint.pair }

  amount = cost(stint.hours, stint.rate, pair).checked_sub(cost(stint.hours, old_rate, pair))
    else fail Refusal.sum_too_large(pair.address.worker)
  Finding { pair: stint.pair, amount, evidence: :rate_jump(old_rate, stint.rate) }
}

// Both rates are multiplied by both weeks' hours, so that nothing is rounded.
spec fn is_beyond_a_quarter(from: Blend, to: Blend) -> Bool {
  (before, after) = (times(from.worth, to.hours.units), times(to.worth, from.hours.units))
  before > 0 and 4 * (after - before).abs() > before
}

spec fn times(a: Int, b: Int) -> Int { a * b }

// Whether a positive rate rose or fell by more than a quarter.
fn is_jump(from: Blend, to: Blend) -> Bool {
  require from.hours > 0, to.hours > 0
  claim result == is_beyond_a_quarter(from, to)

  (hours, whole) = (i128(to.hours.units), 4 * i128(from.hours.units))
  most = from.worth.mul_div(5 * hours, whole, :floor) else panic("hours and rates have ranges")
  least = from.worth.mul_div(3 * hours, whole, :ceiling) else panic("it's less than the most")
  proof bounds_are_exact(from.worth, from.hours.units, to.worth, to.hours.units, least, most)
  from.worth > 0 and not (least <= to.worth <= most)
}

proof fn bounds_are_exact(
  from: Int,
  from_hours: Int,
  to: Int,
  to_hours: Int,
  least: Int,
  most: Int,
) {
  require from_hours > 0, to_hours > 0
  require most * (4 * from_hours) <= from * (5 * to_hours) < (most + 1) * (4 * from_hours)
  require (least - 1) * (4 * from_hours) < from * (3 * to_hours) <= least * (4 * from_hours)
  claim (to > most) == (4 * times(to, from_hours) > 5 * times(from, to_hours))
  claim (to < least) == (4 * times(to, from_hours) < 3 * times(from, to_hours))
  claim (from > 0) == (times(from, to_hours) > 0)
}

fn cost(hours: Hours, rate: Blend, pair: Pair) -> Money {
  rate.cost(hours) else fail Refusal.rate_too_high(pair.address.worker)
}

// If their sizes can be added up, so can any level's totals.
fn check_sums_fit(found: [Finding], pairs: [Pair]) {
  var sum: Money = 0
  for finding in found {
    sum = sum.checked_add(finding.amount.abs())
      else fail Refusal.sum_too_large(pairs[finding.pair].address.worker)
  }
}
