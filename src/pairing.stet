// Pairs the lines of two runs, and finds the causes for each pair.
import ./bridge { Bridge, Standing }
import ./moves { Places }
import ./pay { Address, Line, Run }
import ./side { Side }

// The lines that one worker has for one client and kind of pay. Either side may be empty. The
// branch is in the address too, so that each branch's totals are those of the files.
pub data Pair {
  address: Address,
  standing: Standing,
  last: Side,
  this: Side,
  move: Move?,
  bridge: Bridge,
}

// Names are shown as this week's file writes them, if it has the pair.
pub fn Pair.latest_line(self) -> Frozen<Line> {
  @this.lines.first() else @last.lines.first() else panic("a pair has a line")
}

// For a pair that has hours in only one week, the worker's lines elsewhere in the other week.
pub type Move = came_from(Frozen<Side>) | went_to(Frozen<Side>)

type Sides { last: Side = Side.new(), this: Side = Side.new() }

// Last week's lines where hours have since fallen, and this week's where they've risen.
type Shifts { fallen: Places = Places.new(), risen: Places = Places.new() }

pub data RateTooHigh { worker: Text }

pub fn pair_up(last: Run, this: Run) -> List<Pair> {
  last_workers = workers_in(last.lines)
  this_workers = workers_in(this.lines)
  grouped = by_address(last.lines, this.lines)
  shifts = shifts_in(grouped)
  var pairs = List<Pair>()
  for address, sides in grouped {
    standing = standing_of(last_workers.has(address.worker), this_workers.has(address.worker))
    pairs.push(explain(address, sides, standing, shifts.move_at(address, sides)))
  }

  pairs
}

fn explain(address: Address, sides: Sides, standing: Standing, take move: Move?) -> Pair {
  causes = match move {
    some(:came_from(elsewhere)) => Bridge.between(sides.last, sides.this, standing, elsewhere.value)
    else => Bridge.between(sides.last, sides.this, standing, sides.last)
  } catch _ {
    fail RateTooHigh { worker: address.worker }
  }

  Pair { address, standing, last: sides.last, this: sides.this, move, bridge: causes }
}

fn shifts_in(grouped: Map<Address, Sides>) -> Shifts {
  var shifts = Shifts {}
  for address, sides in grouped {
    if sides.this.hours < sides.last.hours { shifts.fallen.add(address, sides.last) }
    if sides.this.hours > sides.last.hours { shifts.risen.add(address, sides.this) }
  }

  shifts
}

fn Shifts.move_at(self, address: Address, sides: Sides) -> Move? {
  if sides.last.hours == 0 and sides.this.hours > 0 {
    return :came_from(try @fallen.nearest(address))
  }

  if sides.this.hours == 0 and sides.last.hours > 0 { return :went_to(try @risen.nearest(address)) }
  none
}

fn by_address(last: [Frozen<Line>], this: [Frozen<Line>]) -> Map<Address, Sides> {
  var found = Map<Address, Sides>()
  for line in last { found.get_or_insert(line.address, Sides {}).last.add(line) }
  for line in this { found.get_or_insert(line.address, Sides {}).this.add(line) }
  found
}

// Back pay doesn't count, or a leaver who was owed some would have their hours counted differently.
fn workers_in(lines: [Frozen<Line>]) -> Set<Text> {
  var workers = Set<Text>()
  for line in lines {
    if not line.is_correction() { workers.add(line.address.worker) }
  }

  workers
}

// Someone who has only back pay is neither a starter nor a leaver.
table standing_of(worked_last_week: Bool, worked_this_week: Bool) -> Standing {
  false | true  => :starter
  true  | false => :leaver
  _     | _     => :stayer
}
