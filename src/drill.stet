// Adds up the pairs at any level: the agency, a branch, a client there, a worker there, or one kind
// of that worker's pay.
import ./bridge { Bridge, Cause }
import ./pairing { Pair }
import ./pay { Address, Money, Trail }

pub table Level | title: Str {
  branch        | "Branch"
  client        | "Client"
  worker        | "Worker"
  kind          | "Kind of pay"
}

pub fn part(address: Address, level: Level) -> Str {
  match level {
    :branch => address.branch
    :client => address.client
    :worker => address.worker
    :kind => address.kind
  }
}

// Returns the level by which the end of the trail can be opened.
pub fn next_level(trail: Trail) -> Level? { Level.all.get(trail.size) }

// With no cause, it's all five.
spec fn cents_under(bridge: Bridge, cause: Cause?) -> Int {
  if cause is some(chosen) {
    bridge.amount(chosen).units
  } else {
    bridge.this.units - bridge.last.units
  }
}

spec fn cents_within(pairs: [Pair], trail: Trail, cause: Cause?) -> Int {
  pairs.sum(pair => if pair.address.is_under(trail) { cents_under(pair.bridge, cause) } else { 0 })
}

pub fn total(pairs: [Pair], trail: Trail) -> Bridge {
  claim result.last
    == pairs.sum(pair => if pair.address.is_under(trail) { pair.bridge.last } else { 0 })
  claim result.this
    == pairs.sum(pair => if pair.address.is_under(trail) { pair.bridge.this } else { 0 })
  claim result.last_hours
    == pairs.sum(pair => if pair.address.is_under(trail) { pair.bridge.last_hours } else { 0 })
  claim result.this_hours
    == pairs.sum(pair => if pair.address.is_under(trail) { pair.bridge.this_hours } else { 0 })

  claim every cause: Cause? {
    cents_under(result, cause) == cents_within(pairs, trail, cause)
  }

  var sum = Bridge.zero()
  for pair in pairs {
    if pay.is_within(pair.address, trail) { sum = sum.plus(pair.bridge) }
  }

  sum
}

// One branch, client, worker or kind of pay. `first_pair` is the position of a pair in it.
// `is_involved` says whether the chosen cause is at work in it, even if that nets to zero.
pub data Row { key: Text, first_pair: Size, bridge: Bridge, is_involved: Bool }

// With no cause chosen, it's the whole change.
pub fn share(bridge: Bridge, cause: Cause?) -> Money {
  if cause is some(chosen) { bridge.amount(chosen) } else { bridge.change() }
}

// Returns the rows at `level` in which the cause is at work, the largest first. With no cause, it
// returns all of them.
pub fn rows(pairs: [Pair], trail: Trail, level: Level, cause: Cause?) -> List<Row> {
  // The rows add up to the bar that was opened, even though some are left out.
  claim result.sum(row => cents_under(row.bridge, cause)) == cents_within(pairs, trail, cause)

  var by_key = Map<Text, Row>()
  for at, pair in pairs {
    invariant by_key.values().sum(row => cents_under(row.bridge, cause))
      == cents_within(pairs[..at], trail, cause)
    invariant every _, row in by_key { row.is_involved or cents_under(row.bridge, cause) == 0 }

    if not pay.is_within(pair.address, trail) { continue }
    key = part(pair.address, level)
    edit row = by_key.get_or_insert(key, Row {
      key,
      first_pair: at,
      bridge: Bridge.zero(),
      is_involved: cause is none,
    })

    row.bridge = row.bridge.plus(pair.bridge)
    if share(pair.bridge, cause) != 0 { row.is_involved = true }
  }

  var found = by_key.values().filter(row => row.is_involved)
  found.sort_by(row => (-share(row.bridge, cause).abs(), row.key[..]))
  found
}
