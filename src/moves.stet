// Finds the other end of a move: where a worker's hours came from, or where they went.
//
// Work that's new this week has no old rate of its own. Comparing it with the work that it replaced
// keeps a move to a better paid client from looking like extra hours.
import ./pay { Address }
import ./side { Side }
import ./work { Pay, Reach, tally, work_in }

// `client` is none for the worker's lines of this kind at any client.
type Key { worker: Text, kind: Text, client: Text? }

// Lines for the run's own week that have hours, to be looked up by worker and kind of pay.
pub type Places { sides: Map<Key, Frozen<Side>> = Map() }

// The work that a pair at this address would find.
pub spec fn Places.work_near(self, address: Address, reach: Reach) -> [Pay] {
  client: Text? = if reach is :same_client { address.client } else { none }
  @work_under(Key { worker: address.worker, kind: address.kind, client })
}

spec fn Places.work_under(self, key: Key) -> [Pay] {
  if @sides.get(key) is some(found) { work_in(found.lines) } else { [] }
}

pub fn Places.new() -> Places {
  claim every address: Address {
    every reach: Reach { result.work_near(address, reach) == [] }
  }

  Places {}
}

pub fn Places.add(edit self, address: Address, side: Side) {
  claim every other: Address {
    every reach: Reach {
      @work_near(other, reach)
        == (old self).work_near(other, reach)
          + if reach.joins(address, other) { work_in(side.lines) } else { [] }
    }
  }

  [at_client, anywhere] = keys(address)
  @add_under(at_client, side)
  @add_under(anywhere, side)
}

fn Places.add_under(edit self, key: Key, side: Side) {
  claim @work_under(key) == (old self).work_under(key) + work_in(side.lines)
  claim every other: Key {
    other == key or @work_under(other) == (old self).work_under(other)
  }

  @sides.get_or_insert(key, Frozen.of(Side.new())).edit_value(found => add_work(edit found, side))
}

fn add_work(edit found: Side, side: Side) {
  claim work_in(found.lines) == work_in(old found.lines) + work_in(side.lines)

  for at, line in side.lines {
    invariant work_in(found.lines) == work_in(old found.lines) + work_in(side.lines[..at])

    proof work.one_more_line(found.lines, line)
    proof work.one_more_line(side.lines[..at], line)
    if not line.is_correction() and line.hours != 0 { found.add(line) }
  }
}

// Prefers the same client, so that its lines still pair up if it has gone to another branch.
pub fn Places.nearest(self, address: Address) -> Frozen<Side>? {
  spec nearby = @work_near(address, :same_client)
  spec anywhere = @work_near(address, :any_client)
  claim (result is none) == (tally(nearby, :hours) == 0 and tally(anywhere, :hours) == 0)
  claim if result is some(side) {
    work_in(side.lines) == if tally(nearby, :hours) != 0 { nearby } else { anywhere }
  }

  for key in keys(address) {
    if @sides.get(key) is some(found) and found.hours != 0 { return found }
  }

  none
}

fn keys(address: Address) -> [Key; 2] {
  [
    Key { worker: address.worker, kind: address.kind, client: address.client },
    Key { worker: address.worker, kind: address.kind, client: none },
  ]
}
