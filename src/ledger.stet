// Sets some lines against their exact reversals, one for one.
import ./pay { Line, Payment }

pub type Ledger { pub readonly copies: Map<Payment, Int> }

pub spec fn copies_in(lines: [Frozen<Line>], payment: Payment) -> Int {
  lines.count(
    line => line.day == payment.day
      and line.hours == payment.hours
      and line.rate == payment.rate
      and line.amount == payment.amount
  )
}

pub spec fn reversals_in(lines: [Frozen<Line>], payment: Payment) -> Int {
  lines.count(
    line => line.day == payment.day
      and line.hours.units == -payment.hours.units
      and line.rate == payment.rate
      and line.amount.units == -payment.amount.units
  )
}

pub fn Ledger.of(lines: [Frozen<Line>]) -> Ledger {
  claim every payment: Payment {
    (result.copies.get(payment) else 0) == copies_in(lines, payment)
  }

  var copies = Map<Payment, Int>()
  for at, line in lines {
    invariant every payment: Payment {
      (copies.get(payment) else 0) == copies_in(lines[..at], payment)
    }

    copies.increment(line.payment())
  }

  Ledger { copies }
}

// Returns how many of the lines that make this payment haven't been reversed.
pub fn Ledger.left(self, payment: Payment) -> Int {
  max((@copies.get(payment) else 0) - (@copies.get(payment.reversed()) else 0), 0)
}
