// Picks out the findings within a level, and adds up those that are open.
import ./findings { Finding }
import ./pairing { Pair }
import ./pay { Money, Trail }

// `over` and `under` are never netted, and neither is negative.
pub data Stakes { open: Size = 0, over: Money = 0, under: Money = 0 }

// Returns the positions of the findings at or below the end of the trail.
pub fn within(found: [Finding], pairs: [Pair], trail: Trail) -> List<Size> {
  var listed = List<Size>()
  for at, finding in found {
    if pay.is_within(pairs[finding.pair].address, trail) { listed.push(at) }
  }

  listed
}

pub fn total(found: [Finding], listed: [Size], ticked: Set<Size>) -> Stakes {
  var sum = Stakes {}
  for at in listed {
    if ticked.has(at) { continue }
    amount = found[at].amount
    sum.open += 1
    if amount > 0 { sum.over += amount } else { sum.under -= amount }
  }

  sum
}
