// Finds the lines of this run that pay for something again.
import ./ledger { Ledger, copies_in, reversals_in }
import ./pay { Payment }
import ./side { Side }

// The numbers of a pair's lines that make one payment, and how many reversals of it there are.
pub data Copies { last: List<Size> = [], this: List<Size> = [], reversals: Int = 0 }

// `kept` is this run without the copies that are at stake, and `repeated` is the evidence for them.
pub data Repeats { kept: Side, repeated: List<Copies> }

// The copies that are left beyond the first, but no more than this run has.
spec fn at_stake(in_last: Int, in_this: Int, reversals: Int) -> Int {
  min(max(in_last + in_this - reversals - 1, 0), in_this)
}

pub fn find(last: Side, this: Side) -> Repeats {
  // Just the copies that are at stake are taken out.
  claim every payment: Payment {
    in_this = copies_in(this.lines, payment)
    reversals = reversals_in(last.lines + this.lines, payment)
    in_this - copies_in(result.kept.lines, payment)
      == if payment.amount > 0 {
        at_stake(copies_in(last.lines, payment), in_this, reversals)
      } else {
        0
      }
  }

  claim if result.repeated.is_empty() { result.kept.lines == this.lines }

  var paid = opening_ledger(last, this), kept = Side.new(), repeated = Set<Payment>()
  for at, line in this.lines {
    invariant kept.lines == this.lines[..at] or this.lines.any(each => repeated.has(each.payment()))
    invariant every payment: Payment {
      (in_last, in_this) = (copies_in(last.lines, payment), copies_in(this.lines[..at], payment))
      reversals = reversals_in(last.lines + this.lines, payment)
      if payment.amount > 0 {
        paid.copies(payment) == in_last + in_this
          and paid.reversals(payment) == reversals
          and in_this - copies_in(kept.lines, payment) == at_stake(in_last, in_this, reversals)
      } else {
        copies_in(kept.lines, payment) == in_this
      }
    }

    payment = line.payment()
    if line.amount > 0 and paid.left(payment) > 0 { repeated.add(payment) } else { kept.add(line) }
    if line.amount > 0 { paid.add(line.value) }
  }

  Repeats { kept, repeated: copies_of(repeated, last, this, paid) }
}

// A reversal counts wherever it comes, so this run's are entered before any of its copies.
fn opening_ledger(last: Side, this: Side) -> Ledger {
  claim result.scope is :all_lines
  claim every payment: Payment {
    if payment.amount > 0 {
      result.copies(payment) == copies_in(last.lines, payment)
        and result.reversals(payment) == reversals_in(last.lines + this.lines, payment)
    }
  }

  var paid = Ledger.of(last.lines, :all_lines)
  for at, line in this.lines {
    invariant every payment: Payment {
      if payment.amount > 0 {
        paid.copies(payment) == copies_in(last.lines, payment)
          and paid.reversals(payment)
            == reversals_in(last.lines, payment) + reversals_in(this.lines[..at], payment)
      }
    }

    if line.amount < 0 { paid.add(line.value) }
  }

  paid
}

// The payments that the last run made come first, and then those that have a reversal.
fn copies_of(repeated: Set<Payment>, last: Side, this: Side, paid: Ledger) -> List<Copies> {
  claim if this.lines.any(line => repeated.has(line.payment())) { not result.is_empty() }

  if repeated.is_empty() { return [] }
  var found = Map<Payment, Copies>()
  for line in last.lines {
    payment = line.payment()
    if repeated.has(payment) {
      found.get_or_insert(payment, Copies {}).last.push(line.number)
    }
  }

  for line in (last.lines + this.lines).filter(each => each.amount < 0) {
    payment = line.payment().reversed()
    if repeated.has(payment) {
      found.get_or_insert(payment, Copies {}).reversals = paid.reversals(payment)
    }
  }

  for line in this.lines {
    payment = line.payment()
    if repeated.has(payment) {
      found.get_or_insert(payment, Copies {}).this.push(line.number)
    }
  }

  found.values()
}
