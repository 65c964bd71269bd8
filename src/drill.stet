// Adds up the pairs at any level: the agency, a branch, a client there, a worker there, or one kind
// of that worker's pay.
import ./bridge { Bridge, Cause }
import ./pairing { Pair }
import ./pay { Address, Money }

pub table Level | title: Str {
  branch        | "Branch"
  client        | "Client"
  worker        | "Worker"
  kind          | "Kind of pay"
}

// The parts of an address that have been opened, in the order of the levels. It's empty for the
// whole agency, and a full one leads to a single pair.
pub type Trail = List<Text> where it.size <= 4

pub fn part(address: Address, level: Level) -> Str {
  match level {
    :branch => address.branch
    :client => address.client
    :worker => address.worker
    :kind => address.kind
  }
}

pub fn is_within(address: Address, trail: Trail) -> Bool {
  (trail.size < 1 or trail[0] == address.branch)
    and (trail.size < 2 or trail[1] == address.client)
    and (trail.size < 3 or trail[2] == address.worker)
    and (trail.size < 4 or trail[3] == address.kind)
}

// Returns the level by which the end of the trail can be opened.
pub fn next_level(trail: Trail) -> Level? { Level.all.get(trail.size) }

pub fn total(pairs: [Pair], trail: Trail) -> Bridge {
  var sum = Bridge.zero()
  for pair in pairs {
    if is_within(pair.address, trail) { sum = sum.plus(pair.bridge) }
  }

  sum
}

// One branch, client, worker or kind of pay. `first_pair` is the position of a pair in it.
// `is_involved` says whether the chosen cause is at work in it, even if that nets to zero.
pub data Row { key: Text, first_pair: Size, bridge: Bridge, is_involved: Bool }

// With no cause chosen, it's the whole change.
pub fn share(bridge: Bridge, cause: Cause?) -> Money {
  if cause is some(chosen) { bridge.amount(chosen) } else { bridge.change() }
}

// Returns the rows at `level` in which the cause is at work, the largest first. With no cause, it
// returns all of them.
pub fn rows(pairs: [Pair], trail: Trail, level: Level, cause: Cause?) -> List<Row> {
  var by_key = Map<Text, Row>()
  for at, pair in pairs {
    if not is_within(pair.address, trail) { continue }
    key = part(pair.address, level)
    edit row = by_key.get_or_insert(key, Row {
      key,
      first_pair: at,
      bridge: Bridge.zero(),
      is_involved: cause is none,
    })

    row.bridge = row.bridge.plus(pair.bridge)
    if share(pair.bridge, cause) != 0 { row.is_involved = true }
  }

  var found = by_key.values().filter(row => row.is_involved)
  found.sort_by(row => (-share(row.bridge, cause).abs(), row.key[..]))
  found
}
