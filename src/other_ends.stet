// Finds the lines at the other ends of a move, for the screen and the report.
import ./moves { Move }
import ./pairing { Pair, Sides }

// Returns the lines at the other ends of the pair's move: those that the hours left, or those that
// they went to. If an end has no hours in that week, it's the other week's reversal that moved
// them.
pub fn find(pairs: [Pair], pair: Pair) -> Sides {
  var found = Sides {}
  if pair.move is none { return found }
  for other in pairs {
    if gives_to(other, pair) {
      add_work(edit found, other, is_last_week: other.last.hours != 0)
    } else if gives_to(pair, other) {
      add_work(edit found, other, is_last_week: other.this.hours == 0)
    }
  }

  found
}

fn gives_to(giver: Pair, taker: Pair) -> Bool {
  (from, to) = (giver.address, taker.address)
  giver.move is some(Move { flow: :outward(_), crosses_clients: leaves })
    and taker.move is some(Move { flow: :inward(_), crosses_clients: arrives })
    and from.worker == to.worker
    and from.kind == to.kind
    and (from.client == to.client or (leaves and arrives))
}

fn add_work(edit ends: Sides, pair: Pair, is_last_week: Bool) {
  edit found = if is_last_week { ends.last } else { ends.this }
  side = if is_last_week { pair.last } else { pair.this }
  for line in side.lines {
    if line.is_work() { found.add(line) }
  }
}
