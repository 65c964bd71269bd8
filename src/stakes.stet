// Picks out the findings within a level, and adds up those that are open.
import ./findings { Finding }
import ./pairing { Pair }
import ./pay { Money, Trail }

// `over` and `under` are never netted, and neither is negative.
pub data Stakes { open: Size = 0, over: Money = 0, under: Money = 0 }

pub spec fn is_under(finding: Finding, pairs: [Pair], trail: [Text]) -> Bool {
  finding.pair < pairs.size and pairs[finding.pair].address.is_under(trail)
}

// It has each of the level's findings once, in their order, and no other.
pub spec fn is_listing(listed: [Size], found: [Finding], pairs: [Pair], trail: [Text]) -> Bool {
  (every at in listed { at < found.size and is_under(found[at], pairs, trail) })
    and (every at in 0..found.size {
      if is_under(found[at], pairs, trail) { listed.has(at) }
    })
    and every row in 1..listed.size { listed[row - 1] < listed[row] }
}

spec fn open_cents(found: [Finding], ticked: Set<Size>, at: Size) -> Int {
  if at < found.size and not ticked.has(at) { found[at].amount.units } else { 0 }
}

pub spec fn is_total(sum: Stakes, found: [Finding], listed: [Size], ticked: Set<Size>) -> Bool {
  sum.open == listed.count(at => not ticked.has(at))
    and sum.over.units == listed.sum(at => max(open_cents(found, ticked, at), 0))
    and sum.under.units == listed.sum(at => max(-open_cents(found, ticked, at), 0))
}

// Returns the positions of the findings at or below the end of the trail.
pub fn within(found: [Finding], pairs: [Pair], trail: Trail) -> List<Size> {
  claim is_listing(result, found, pairs, trail)

  var listed = List<Size>()
  for at, finding in found {
    if pay.is_within(pairs[finding.pair].address, trail) { listed.push(at) }
  }

  listed
}

pub fn total(found: [Finding], listed: [Size], ticked: Set<Size>) -> Stakes {
  claim is_total(result, found, listed, ticked)

  var sum = Stakes {}
  for at in listed {
    if ticked.has(at) { continue }
    amount = found[at].amount
    sum.open += 1
    if amount > 0 { sum.over += amount } else { sum.under -= amount }
  }

  sum
}
