// Finds the lines for a Mistyped finding. Each is miscalculated, but not every miscalculated line
// is Mistyped.
import ./ledger { Ledger, copies_in, reversals_in }
import ./pay { Line, Payment }
import ./side { Side }

spec fn is_miscalculated(payment: Payment) -> Bool {
  pay.cents_due(payment.hours.units, payment.rate, payment.amount.units) != payment.amount.units
}

// How many of this run's lines with this payment reverse one that the last run paid and didn't
// itself reverse. They're set against this run's own lines first.
spec fn taking_back(last: Side, this: Side, payment: Payment) -> Int {
  unmatched = copies_in(this.lines, payment) - reversals_in(this.lines, payment)
  unreversed = reversals_in(last.lines, payment) - copies_in(last.lines, payment)
  max(min(unmatched, unreversed), 0)
}

// Returns this run's miscalculated lines, apart from those that take back one of the last run's.
pub fn find(last: Side, this: Side) -> List<Frozen<Line>> {
  claim every payment: Payment {
    copies_in(result, payment)
      == if is_miscalculated(payment) {
        copies_in(this.lines, payment) - taking_back(last, this, payment)
      } else {
        0
      }
  }

  if not this.lines.any(line => line.is_miscalculated()) { return [] }
  (before, now) = (Ledger.of(last.lines, :all_lines), Ledger.of(this.lines, :all_lines))
  var found = List<Frozen<Line>>(), seen = Ledger.new()
  for at, line in this.lines {
    invariant every payment: Payment {
      seen.copies(payment) == copies_in(this.lines[..at], payment)
    }

    invariant every payment: Payment {
      copies_in(found, payment)
        == if is_miscalculated(payment) {
          max(copies_in(this.lines[..at], payment) - taking_back(last, this, payment), 0)
        } else {
          0
        }
    }

    paid = line.payment()
    seen.add(line.value)
    let_off = min(now.left(paid), before.left(paid.reversed()))
    if line.is_miscalculated() and seen.copies(paid) > let_off { found.push(line) }
  }

  found
}
