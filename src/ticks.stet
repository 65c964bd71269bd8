// A tick says that a finding is right as paid.
import time { Date }
import ./findings { Finding, Reason }
import ./pairing { Pair }
import ./pay { Address, Money, Payment }

// A tick has all that the user looked at, so it only matches a finding whose pay is still the same.
// `address` is a key, and `payments` are the pair's in this run, sorted.
pub data Tick {
  week: Date,
  address: Address,
  reason: Reason,
  amount: Money,
  payments: List<Payment>,
}

pub fn tick_for(finding: Finding, pair: Pair, week: Date) -> Tick {
  claim result.week == week and result.address == pair.address
  claim result.reason == finding.reason() and result.amount == finding.amount
  claim is_permutation(result.payments, pair.this.lines.map(line => Payment {
    day: line.day,
    hours: line.hours,
    rate: line.rate,
    amount: line.amount,
  }))

  var payments = pair.this.lines.map(line => line.payment())
  payments.sort_by(each => (each.day, each.hours, each.amount, each.rate is none, each.rate else 0))
  Tick { week, address: pair.address, reason: finding.reason(), amount: finding.amount, payments }
}

// Returns the positions of the findings that the ticks hold for.
pub fn holding(ticks: [Tick], found: [Finding], pairs: [Pair], week: Date) -> Set<Size> {
  claim every at in 0..found.size {
    result.has(at) == ticks.has(tick_for(found[at], pairs[found[at].pair], week))
  }

  (all_ticks, addresses) = (Set.of(ticks), Set.of(ticks.map(tick => tick.address)))
  var ticked = Set<Size>()
  for at, finding in found {
    invariant every done in ticked { done < at }

    pair = pairs[finding.pair]
    if addresses.has(pair.address) and all_ticks.has(tick_for(finding, pair, week)) {
      ticked.add(at)
    }
  }

  ticked
}
