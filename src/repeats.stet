// Finds the lines of this run that pay for something again.
import ./pay { Line, Payment }
import ./side { Side }

// The numbers of a pair's lines that make one payment, and how many reversals of it there are.
pub data Copies {
  last: List<Size> = [],
  this: List<Size> = [],
  reversals: Size = 0,
  is_at_stake: Bool = false,
}

// `kept` is this run without the copies that are at stake, and `repeated` is the evidence for them.
pub data Repeats { kept: Side, repeated: List<Copies> }

pub fn find(last: Side, this: Side) -> Repeats {
  var by_payment = Map<Payment, Copies>()
  for line in last.lines {
    if line.amount > 0 {
      by_payment.get_or_insert(line.payment(), Copies {}).last.push(line.number)
    }
  }

  for line in last.lines + this.lines {
    if line.amount < 0 {
      by_payment.get_or_insert(reversed(line.value), Copies {}).reversals += 1
    }
  }

  var kept = Side.new()
  for line in this.lines {
    if line.amount > 0 {
      edit copies = by_payment.get_or_insert(line.payment(), Copies {})
      copies.is_at_stake = copies.last.size + copies.this.size > copies.reversals
      copies.this.push(line.number)
      if copies.is_at_stake { continue }
    }

    kept.add(line)
  }

  Repeats { kept, repeated: by_payment.values().filter(copies => copies.is_at_stake) }
}

fn reversed(line: Line) -> Payment {
  Payment { ..line.payment(), hours: -line.hours, amount: -line.amount }
}
