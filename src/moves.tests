// Checks each move against a table of who gave how many hours to whom, with no rounding.
import random
import ./drawn
import ./other_ends
import ./pairing { Pair }

data Transfer { giver: Size, taker: Size, hours: F64 }

fn transfers(pairs: [Pair]) -> List<Transfer> {
  var unmatched = pairs.map(pair => F64((pair.this.hours - pair.last.hours).units))
  var found = List<Transfer>()
  for is_within_client in [true, false] {
    before = copy unmatched
    for taker, pair in pairs {
      if pair.standing is not :stayer or before[taker] < 0.001 { continue }
      reached = List.filled_by(pairs.size, at => at).filter(at => {
        (a, b) = (pairs[at].address, pair.address)
        a.worker == b.worker and a.kind == b.kind and (a.client == b.client or not is_within_client)
      })

      lost = reached.sum(at => max(-before[at], 0.0))
      gained = reached.sum(at => max(before[at], 0.0))
      for giver in reached.filter(at => before[at] < -0.001) {
        hours = min(lost, gained) * (-before[giver] / lost) * (before[taker] / gained)
        found.push(Transfer { giver, taker, hours })
        unmatched[giver] += hours
        unmatched[taker] -= hours
      }
    }
  }

  found
}

fn old_rate_cents(pair: Pair) -> F64 {
  side = if pair.last.hours == 0 { pair.this } else { pair.last }
  F64(side.rate().per_hour().units)
}

fn originals(side: Side) -> List<Text> {
  side.lines.filter(line => not line.is_correction() and line.hours != 0).map(line => line.original)
}

test "a move has the hours, the rate and the lines of its other ends" (seed: u64) {
  var rng = random.new(seed)
  last = drawn.busy_run(edit rng)
  pairs = drawn.pairs_of(last, drawn.busy_run(edit rng))
  all = transfers(pairs)
  for at, pair in pairs {
    own = all.filter(each => each.giver == at or each.taker == at)
    hours = own.sum(each => each.hours)
    match pair.move?.flow {
      none => expect own.is_empty()
      some(:outward(given)) => expect (F64(given.units) - hours).abs() <= 1.0
      some(:inward(lot)) => {
        rate = own.sum(each => each.hours * old_rate_cents(pairs[each.giver])) / hours
        expect (F64(lot.hours().units) - hours).abs() <= 1.0

        // A client's share is rounded by up to half a unit, which weights its givers a little
        // differently.
        furthest =
          own.map(each => (old_rate_cents(pairs[each.giver]) - rate).abs()).max_by(gap => gap)
        rounding = 1.0 + 0.5 * (furthest else panic("a move has a giver")) / (hours - 0.5)
        expect (F64(lot.blend.per_hour().units) - rate).abs() <= rounding
      }
    }

    wanted = own.flat_map(each => {
      other = pairs[if each.taker == at { each.giver } else { each.taker }]
      is_last = other.this.hours == 0 or (each.taker == at and other.last.hours != 0)
      originals(if is_last { other.last } else { other.this })
    })

    ends = other_ends.find(pairs, pair)
    expect (ends.last.lines + ends.this.lines).map(line => line.original).sorted()
      == wanted.sorted()
  }
}
