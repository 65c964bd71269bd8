// Pairs the lines of two runs, and finds the causes for each pair.
import ./bridge { Bridge, Standing }
import ./pay { Address, Line, Run }
import ./side { Side }

// The lines that one worker has for one client and kind of pay. Either side may be empty. The
// branch is in the address too, so that each branch's totals are those of the files.
pub data Pair { address: Address, standing: Standing, last: Side, this: Side, bridge: Bridge }

type Sides { last: Side = Side.new(), this: Side = Side.new() }

pub data RateTooHigh { worker: Text }

pub fn pair_up(last: Run, this: Run) -> List<Pair> {
  last_workers = workers_in(last.lines)
  this_workers = workers_in(this.lines)
  var pairs = List<Pair>()
  for address, sides in by_address(last.lines, this.lines) {
    standing = standing_of(last_workers.has(address.worker), this_workers.has(address.worker))
    causes = Bridge.between(sides.last, sides.this, standing, sides.last) catch _ {
      fail RateTooHigh { worker: address.worker }
    }

    pairs.push(Pair { address, standing, last: sides.last, this: sides.this, bridge: causes })
  }

  pairs
}

fn by_address(last: [Frozen<Line>], this: [Frozen<Line>]) -> Map<Address, Sides> {
  var found = Map<Address, Sides>()
  for line in last { found.get_or_insert(line.address, Sides {}).last.add(line) }
  for line in this { found.get_or_insert(line.address, Sides {}).this.add(line) }
  found
}

// Back pay doesn't count, or a leaver who was owed some would have their hours counted differently.
fn workers_in(lines: [Frozen<Line>]) -> Set<Text> {
  var workers = Set<Text>()
  for line in lines {
    if not line.is_correction() { workers.add(line.address.worker) }
  }

  workers
}

// Someone who has only back pay is neither a starter nor a leaver.
table standing_of(worked_last_week: Bool, worked_this_week: Bool) -> Standing {
  false | true  => :starter
  true  | false => :leaver
  _     | _     => :stayer
}
