// Pairs the lines of two runs, and finds the causes for each pair.
part pairing_proofs

import ./books { Books, Standing, Tie, is_paid_onward, was_paid, was_paid_before }
import ./bridge { Bridge }
import ./matching { Quantity, Weeks, weeks_of }
import ./moves { Move, Moves, Pool }
import ./pay { Address, Job, Line, Money, Placement, Run, Trail }
import ./pricing { Lot }
import ./refusal { Refusal }
import ./side { Side }
import ./sums
import ./work { own_week, tally, work_in }

// The lines that one worker has for one client and kind of pay. Either side may be empty. The
// branch is in the address too, so that each branch's totals are those of the files.
pub data Pair {
  address: Address,
  standing: Standing,
  tie: Tie?,
  last: Side,
  this: Side,
  move: Move?,
  bridge: Bridge,
}

// Names are shown as this week's file writes them, if it has the pair.
pub fn Pair.latest_line(self) -> Frozen<Line> {
  @this.lines.first() else @last.lines.first() else panic("a pair has a line")
}

pub data Sides { last: Side = Side.new(), this: Side = Side.new() }

// Ten quadrillion, which is about a ninth of what Money can hold.
const max_due: Money = 10_000_000_000_000_000

type Group = MapEntry<Address, Sides>

// What the claims add up, both in the files and in the pairs.
type Measure = pay | corrections | hours

spec fn Measure.of_line(self, line: Line) -> Int {
  match self {
    :pay => line.amount.units
    :corrections => if line.period is :current { 0 } else { line.amount.units }
    :hours => if line.period is :current { line.hours.units } else { 0 }
  }
}

spec fn Measure.of_side(self, side: Side) -> Int {
  match self {
    :pay =>
      side.hourly_pay.units + side.overpaid.units + side.flat_pay.units + side.corrections.units
    :corrections => side.corrections.units
    :hours => side.hours.units
  }
}

spec fn within(address: Address, trail: Trail, count: Int) -> Int {
  if address.is_under(trail) { count } else { 0 }
}

spec fn in_lines(lines: [Frozen<Line>], trail: Trail, measure: Measure) -> Int {
  lines.sum(line => within(line.address, trail, measure.of_line(line.value)))
}

spec fn in_last(groups: [Group], trail: Trail, measure: Measure) -> Int {
  groups.sum(group => within(group.key, trail, measure.of_side(group.value.last)))
}

spec fn in_this(groups: [Group], trail: Trail, measure: Measure) -> Int {
  groups.sum(group => within(group.key, trail, measure.of_side(group.value.this)))
}

spec fn lines_at(lines: [Frozen<Line>], address: Address) -> [Frozen<Line>] {
  lines.filter(line => line.address == address)
}

pub spec fn has_line(last: [Frozen<Line>], this: [Frozen<Line>], address: Address) -> Bool {
  last.any(line => line.address == address) or this.any(line => line.address == address)
}

// The cents under the four causes that come from the runs' own weeks.
pub spec data Split { starters: Int, leavers: Int, hours: Int, rates: Int }

pub spec fn split_of(causes: Bridge) -> Split {
  Split {
    starters: causes.starters.units,
    leavers: causes.leavers.units,
    hours: causes.hours.units,
    rates: causes.rates.units,
  }
}

// What the files give for the pair at this address.
pub spec fn split_at(last: Run, this: Run, address: Address) -> Split {
  opaque
  worker = address.worker
  change = tally(work.at(own_week(this.lines), address), :cents)
    - tally(work.at(own_week(last.lines), address), :cents)
  if was_paid(this.lines, worker) and not was_paid_before(last, this, worker) {
    Split { starters: change, leavers: 0, hours: 0, rates: 0 }
  } else if was_paid(last.lines, worker) and not is_paid_onward(last, this, worker) {
    Split { starters: 0, leavers: change, hours: 0, rates: 0 }
  } else {
    hours = weeks_of(last.lines, this.lines).under_hours(address)
    Split { starters: 0, leavers: 0, hours, rates: change - hours }
  }
}

pub fn pair_up(last: Run, this: Run) -> List<Pair> {
  // Each address in the files has just one pair, which has all of its lines, in order.
  claim if succeeds {
    result.all_distinct(pair => pair.address) and every address: Address {
      result.any(pair => pair.address == address) == has_line(last.lines, this.lines, address)
    }
  }

  claim if succeeds {
    every pair in result {
      pair.last.lines == lines_at(last.lines, pair.address)
        and pair.this.lines == lines_at(this.lines, pair.address)
    }
  }

  // At every level the totals are those of the files. The corrections are the files' pay for other
  // weeks, and both weeks' hours worked leave that out.
  claim if succeeds {
    every trail: Trail {
      result.sum(pair => within(pair.address, trail, pair.bridge.last.units))
          == in_lines(last.lines, trail, :pay)
        and result.sum(pair => within(pair.address, trail, pair.bridge.this.units))
          == in_lines(this.lines, trail, :pay)
        and result.sum(pair => within(pair.address, trail, pair.bridge.corrections.units))
          == in_lines(this.lines, trail, :corrections) - in_lines(last.lines, trail, :corrections)
        and result.sum(pair => within(pair.address, trail, pair.bridge.last_hours.units))
          == in_lines(last.lines, trail, :hours)
        and result.sum(pair => within(pair.address, trail, pair.bridge.this_hours.units))
          == in_lines(this.lines, trail, :hours)
    }
  }

  // Nobody whom the files show working before this week is a starter, and nobody whom they show
  // paid for this week or later is a leaver, wherever that was.
  claim if succeeds {
    every pair in result {
      (pair.bridge.starters == 0 or not was_paid_before(last, this, pair.address.worker))
        and (pair.bridge.leavers == 0 or not is_paid_onward(last, this, pair.address.worker))
    }
  }

  // Nor is a real starter or leaver hidden under hours or rates.
  claim if succeeds {
    every pair in result {
      worker = pair.address.worker
      is_starter = was_paid(this.lines, worker) and not was_paid_before(last, this, worker)
      is_leaver = was_paid(last.lines, worker) and not is_paid_onward(last, this, worker)
      if is_starter or is_leaver { pair.bridge.hours == 0 and pair.bridge.rates == 0 }
    }
  }

  // Every cause is just what the rules give, a mover's old rate included.
  claim if succeeds {
    every pair in result { split_of(pair.bridge) == split_at(last, this, pair.address) }
  }

  check_sums_fit(last, this)
  on_books = Books.new(last, this)
  groups = by_address(last.lines, this.lines)
  all_moves = Moves.new(pools_in(groups, on_books))
  var pairs = List<Pair>()
  for at, group in groups {
    invariant every pair in pairs { split_of(pair.bridge) == split_at(last, this, pair.address) }
    invariant pairs.size == at and every i in 0..at { pairs[i].address == groups[i].key }
    invariant every trail: Trail {
      pairs.sum(pair => within(pair.address, trail, pair.bridge.last.units))
          == in_last(groups[..at], trail, :pay)
        and pairs.sum(pair => within(pair.address, trail, pair.bridge.this.units))
          == in_this(groups[..at], trail, :pay)
        and pairs.sum(pair => within(pair.address, trail, pair.bridge.corrections.units))
          == in_this(groups[..at], trail, :corrections) - in_last(groups[..at], trail, :corrections)
        and pairs.sum(pair => within(pair.address, trail, pair.bridge.last_hours.units))
          == in_last(groups[..at], trail, :hours)
        and pairs.sum(pair => within(pair.address, trail, pair.bridge.this_hours.units))
          == in_this(groups[..at], trail, :hours)
    }

    (address, sides) = (group.key, group.value)
    (standing, tie) = on_books.standing(address.worker)
    move = all_moves.find(address, sides.this.hours - sides.last.hours)
    pair = explain(address, sides, standing, tie, move)
    proof work_at(last.lines, address)
    proof work_at(this.lines, address)
    prove every quantity: Quantity {
      if standing is :stayer {
        moves.moved_in(move).quantity(quantity)
          == weeks_of(last.lines, this.lines).moved_in(address, quantity)
      }
    } by {
      pools_are_the_files(groups, all_moves, last.lines, this.lines, address.placement(), quantity)
    }

    prove if standing is :stayer {
      pair.bridge.hours.units == weeks_of(last.lines, this.lines).under_hours(address)
    }

    prove split_of(pair.bridge) == split_at(last, this, address) by {
      unfold split_at(last, this, address)
    }

    pairs.push(pair)
  }

  pairs
}

// Hours × rate can be a thousand times the largest amount, so a file of such lines would overflow.
fn check_sums_fit(last: Run, this: Run) {
  var due: Money = 0
  add_due(edit due, last.lines)
  add_due(edit due, this.lines)
}

fn add_due(edit due: Money, lines: [Frozen<Line>]) {
  for line in lines {
    due += line.due().abs()
    if due > max_due { fail Refusal.sum_too_large(line.address.worker) }
  }
}

fn explain(
  address: Address,
  sides: Sides,
  standing: Standing,
  take tie: Tie?,
  take move: Move?,
) -> Pair {
  causes = Bridge.between(sides.last, sides.this, standing, moves.moved_in(move)) catch _ {
    fail Refusal.rate_too_high(address.worker)
  }

  Pair { address, standing, tie, last: sides.last, this: sides.this, move, bridge: causes }
}

// A starter's or a leaver's hours aren't priced, so they don't move.
fn pools_in(groups: [Group], on_books: Books) -> Map<Placement, Pool> {
  claim every placement: Placement {
    if succeeds and on_books.stays(placement.job.worker) { is_pooled(result, groups, placement) }
  }

  var pools = Map<Placement, Pool>()
  for at, group in groups {
    invariant every placement: Placement {
      if on_books.stays(placement.job.worker) { is_pooled(pools, groups[..at], placement) }
    }

    (address, sides) = (group.key, group.value)
    if sides.this.hours == sides.last.hours { continue }
    if on_books.standing(address.worker).0 is not :stayer { continue }
    pool = Pool.of_pair(sides.last, sides.this) else fail Refusal.rate_too_high(address.worker)
    pools.get_or_insert(address.placement(), Pool {}).add(pool)
  }

  pools
}

fn by_address(last: [Frozen<Line>], this: [Frozen<Line>]) -> List<Group> {
  claim holds_lines(result, last, this)
  claim are_groups_of(result, last, this)

  var found = Map<Address, Sides>()
  for at, line in last {
    invariant holds_lines(found.entry_list(), last[..at], [])
    invariant is_grouped(found, last[..at], [])

    found.get_or_insert(line.address, Sides {}).last.add(line)
  }

  for at, line in this {
    invariant holds_lines(found.entry_list(), last, this[..at])
    invariant is_grouped(found, last, this[..at])

    found.get_or_insert(line.address, Sides {}).this.add(line)
  }

  found.entry_list()
}

spec fn is_grouped(found: Map<Address, Sides>, last: [Frozen<Line>], this: [Frozen<Line>]) -> Bool {
  every address: Address {
    found.has(address) == has_line(last, this, address)
      and if found.get(address) is some(sides) {
        sides.last.lines == lines_at(last, address) and sides.this.lines == lines_at(this, address)
      }
  }
}

spec fn are_groups_of(groups: [Group], last: [Frozen<Line>], this: [Frozen<Line>]) -> Bool {
  groups.all_distinct(group => group.key)
    and (every address: Address {
      groups.any(group => group.key == address) == has_line(last, this, address)
    })
    and every group in groups {
      group.value.last.lines == lines_at(last, group.key)
        and group.value.this.lines == lines_at(this, group.key)
    }
}

spec fn holds_lines(groups: [Group], last: [Frozen<Line>], this: [Frozen<Line>]) -> Bool {
  every trail: Trail {
    every measure: Measure {
      in_last(groups, trail, measure) == in_lines(last, trail, measure)
        and in_this(groups, trail, measure) == in_lines(this, trail, measure)
    }
  }
}
