// Sets some lines against their exact reversals, one for one.
import ./pay { Line, Payment }

pub type Ledger { copies: Map<Payment, Int> }

pub fn Ledger.of(lines: [Frozen<Line>]) -> Ledger {
  var copies = Map<Payment, Int>()
  for line in lines { copies.increment(line.payment()) }
  Ledger { copies }
}

// Returns how many of the lines that make this payment haven't been reversed.
pub fn Ledger.left(self, payment: Payment) -> Int {
  max((@copies.get(payment) else 0) - (@copies.get(payment.reversed()) else 0), 0)
}
