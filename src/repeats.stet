// Finds the lines of this run that pay for something again.
import ./ledger { copies_in, reversals_in }
import ./pay { Payment }
import ./side { Side }

// The numbers of a pair's lines that make one payment, and how many reversals of it there are.
pub data Copies {
  last: List<Size> = [],
  this: List<Size> = [],
  reversals: Size = 0,
  is_at_stake: Bool = false,
}

// `kept` is this run without the copies that are at stake, and `repeated` is the evidence for them.
pub data Repeats { kept: Side, repeated: List<Copies> }

// The copies that are left beyond the first, but no more than this run has.
spec fn at_stake(in_last: Int, in_this: Int, reversals: Int) -> Int {
  min(max(in_last + in_this - reversals - 1, 0), in_this)
}

spec fn counts_in(by_payment: Map<Payment, Copies>, payment: Payment) -> (Int, Int, Int) {
  copies = by_payment.get(payment) else return (0, 0, 0)
  (copies.last.size, copies.this.size, copies.reversals)
}

pub fn find(last: Side, this: Side) -> Repeats {
  // Just the copies that are at stake are taken out.
  claim every payment: Payment {
    in_this = copies_in(this.lines, payment)
    reversals = reversals_in(last.lines + this.lines, payment)
    in_this - copies_in(result.kept.lines, payment)
      == if payment.amount > 0 {
        at_stake(copies_in(last.lines, payment), in_this, reversals)
      } else {
        0
      }
  }

  claim if result.repeated.is_empty() { result.kept.lines == this.lines }

  var by_payment = Map<Payment, Copies>()
  for at, line in last.lines {
    invariant every _, copies in by_payment { not copies.is_at_stake }
    invariant every payment: Payment {
      if payment.amount > 0 {
        counts_in(by_payment, payment) == (copies_in(last.lines[..at], payment), 0, 0)
      }
    }

    if line.amount > 0 {
      by_payment.get_or_insert(line.payment(), Copies {}).last.push(line.number)
    }
  }

  both = last.lines + this.lines
  for at, line in both {
    invariant every _, copies in by_payment { not copies.is_at_stake }
    invariant every payment: Payment {
      if payment.amount > 0 {
        counts_in(by_payment, payment)
          == (copies_in(last.lines, payment), 0, reversals_in(both[..at], payment))
      }
    }

    if line.amount < 0 {
      by_payment.get_or_insert(line.payment().reversed(), Copies {}).reversals += 1
    }
  }

  var kept = Side.new()
  for at, line in this.lines {
    invariant kept.lines == this.lines[..at] or any _, copies in by_payment { copies.is_at_stake }
    invariant every _, copies in by_payment {
      if copies.is_at_stake { copies.last.size + copies.this.size > copies.reversals }
    }

    invariant every payment: Payment {
      (in_last, in_this) = (copies_in(last.lines, payment), copies_in(this.lines[..at], payment))
      reversals = reversals_in(both, payment)
      if payment.amount > 0 {
        counts_in(by_payment, payment) == (in_last, in_this, reversals)
          and in_this - copies_in(kept.lines, payment) == at_stake(in_last, in_this, reversals)
      } else {
        copies_in(kept.lines, payment) == in_this
      }
    }

    if line.amount > 0 {
      edit copies = by_payment.get_or_insert(line.payment(), Copies {})
      copies.is_at_stake = copies.last.size + copies.this.size > copies.reversals
      copies.this.push(line.number)
      if copies.is_at_stake { continue }
    }

    kept.add(line)
  }

  Repeats { kept, repeated: by_payment.values().filter(copies => copies.is_at_stake) }
}
