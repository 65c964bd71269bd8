// Sets lines against their exact reversals, one for one. Every rule that does so counts them here.
// The rules differ in which lines they set against each other, and these differences are meant:
// - A pair's causes and its rate cancel only `unrated_work`, within each run.
// - The average that a sentence quotes looks at `all_lines`, within each run.
// - Paid twice takes both runs together, since it doesn't matter which of them reversed a copy.
// - Mistyped sets a reversal against its own run first, and only then against the last.
import ./pay { Line, Payment }

// Which lines can cancel. `unrated_work` is the hours for a run's own week that state no rate.
// Those that state one are netted at that rate instead, whatever their days and amounts.
pub type Scope = all_lines | unrated_work

pub fn Scope.covers(self, line: Line) -> Bool {
  match self {
    :all_lines => true
    :unrated_work => line.is_work() and line.rate is none
  }
}

// How many of the lines within the scope make each payment.
pub type Ledger {
  pub readonly scope: Scope = :all_lines,
  pub readonly counts: Map<Payment, Int> = Map(),
}

pub spec fn copies_in(lines: [Frozen<Line>], payment: Payment) -> Int {
  lines.count(
    line => line.day == payment.day
      and line.hours == payment.hours
      and line.rate == payment.rate
      and line.amount == payment.amount
  )
}

pub spec fn reversals_in(lines: [Frozen<Line>], payment: Payment) -> Int {
  lines.count(
    line => line.day == payment.day
      and line.hours.units == -payment.hours.units
      and line.rate == payment.rate
      and line.amount.units == -payment.amount.units
  )
}

pub fn Ledger.new() -> Ledger { Ledger {} }

pub fn Ledger.of(lines: [Frozen<Line>], scope: Scope) -> Ledger {
  claim result.scope == scope
  claim every payment: Payment {
    result.copies(payment) == copies_in(lines.filter(line => scope.covers(line.value)), payment)
  }

  claim every payment: Payment {
    if scope is :all_lines {
      result.copies(payment) == copies_in(lines, payment)
        and result.reversals(payment) == reversals_in(lines, payment)
    }
  }

  var ledger = Ledger { scope }
  for at, line in lines {
    invariant every payment: Payment {
      ledger.copies(payment)
        == copies_in(lines[..at].filter(each => scope.covers(each.value)), payment)
    }

    ledger.add(line.value)
  }

  ledger
}

pub fn Ledger.add(edit self, line: Line) {
  if @scope.covers(line) { @counts.increment(line.payment()) }
}

pub fn Ledger.copies(self, payment: Payment) -> Int { @counts.get(payment) else 0 }

pub fn Ledger.reversals(self, payment: Payment) -> Int { @copies(payment.reversed()) }

// This is negative if there are more reversals than copies.
pub fn Ledger.net(self, payment: Payment) -> Int { @copies(payment) - @reversals(payment) }

// Returns how many of the lines that make this payment haven't been reversed.
pub fn Ledger.left(self, payment: Payment) -> Int {
  copies = @counts.get(payment) else return 0
  max(copies - @reversals(payment), 0)
}

// Whether there are enough exact reversals for this line and all of its copies.
pub fn Ledger.cancels(self, line: Line) -> Bool {
  @scope.covers(line) and @left(line.payment()) == 0
}
