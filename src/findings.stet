// Finds the pay in this run that looks wrong.
import ./pairing { Pair }
import ./pay { Money }
import ./repeats { Copies }

// Each is worked out as if those above it had been put right.
pub table Reason | title: Str {
  paid_twice     | "Paid twice"
}

pub type Evidence = | paid_twice(List<Copies>)

// `pair` is a position, and `amount` is what's at stake, which is negative if too little was paid.
pub data Finding { pair: Size, amount: Money, evidence: Evidence }

pub fn Finding.reason(self) -> Reason {
  match @evidence {
    :paid_twice(_) => :paid_twice
  }
}

// Returns the largest in size first.
pub fn find(pairs: [Pair]) -> List<Finding> {
  var found = List<Finding>()
  for at, pair in pairs {
    twice = repeats.find(pair.last, pair.this)
    if not twice.repeated.is_empty() {
      amount = pair.this.total() - twice.kept.total()
      found.push(Finding { pair: at, amount, evidence: :paid_twice(twice.repeated) })
    }
  }

  found.sort_by(finding => {
    address = pairs[finding.pair].address
    place = (address.branch[..], address.client[..], address.kind[..])
    (-finding.amount.abs(), address.worker[..], place, Int(finding.reason()))
  })

  found
}
