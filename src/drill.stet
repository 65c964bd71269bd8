// Adds up the pairs at any level: the agency, a branch, a client there, a worker there, or one kind
// of that worker's pay.
import ./bridge { Bridge, Cause }
import ./pairing { Pair }
import ./pay { Address, Money, Trail }

pub table Level | title: Str {
  branch        | "Branch"
  client        | "Client"
  worker        | "Worker"
  kind          | "Kind of pay"
}

pub fn part(address: Address, level: Level) -> Str {
  // The part at a level is the key that opens the next one.
  claim every trail: Trail {
    every key: Text {
      if trail.size == Int(level) {
        address.is_under(trail + [key]) == (address.is_under(trail) and result == key)
      }
    }
  }

  match level {
    :branch => address.branch
    :client => address.client
    :worker => address.worker
    :kind => address.kind
  }
}

// Returns the level by which the end of the trail can be opened.
pub fn next_level(trail: Trail) -> Level? { Level.all.get(trail.size) }

// Every figure that a Bridge has. With no cause, `under` is the whole change.
pub type Figure = last | this | under(Cause?) | last_hours | this_hours

pub spec fn Figure.of(self, bridge: Bridge) -> Int {
  match self {
    :last => bridge.last.units
    :this => bridge.this.units
    :under(some(cause)) => bridge.amount(cause).units
    :under(none) => bridge.this.units - bridge.last.units
    :last_hours => bridge.last_hours.units
    :this_hours => bridge.this_hours.units
  }
}

pub spec fn Figure.within(self, pairs: [Pair], trail: [Text]) -> Int {
  pairs.sum(pair => if pair.address.is_under(trail) { @of(pair.bridge) } else { 0 })
}

pub spec fn is_total(bridge: Bridge, pairs: [Pair], trail: [Text]) -> Bool {
  every figure: Figure { figure.of(bridge) == figure.within(pairs, trail) }
}

pub fn total(pairs: [Pair], trail: Trail) -> Bridge {
  claim is_total(result, pairs, trail)

  var sum = Bridge.zero()
  for pair in pairs {
    if pay.is_within(pair.address, trail) { sum = sum.plus(pair.bridge) }
  }

  sum
}

// One branch, client, worker or kind of pay. `first_pair` is the position of a pair in it.
// `is_involved` says whether the chosen cause is at work in it, even if that nets to zero.
pub data Row { key: Text, first_pair: Size, bridge: Bridge, is_involved: Bool }

// With no cause chosen, it's the whole change.
pub fn share(bridge: Bridge, cause: Cause?) -> Money {
  if cause is some(chosen) { bridge.amount(chosen) } else { bridge.change() }
}

// With no cause, any pair will do.
pub spec fn is_at_work(cause: Cause?, pairs: [Pair], trail: [Text]) -> Bool {
  any pair in pairs {
    pair.address.is_under(trail) and (cause is none or Figure.under(cause).of(pair.bridge) != 0)
  }
}

// A row's figures are the total of the level that it opens, and its name comes from a pair there.
pub spec fn Row.is_true_of(self, pairs: [Pair], trail: [Text]) -> Bool {
  is_total(@bridge, pairs, trail + [@key])
    and @first_pair < pairs.size
    and pairs[@first_pair].address.is_under(trail + [@key])
}

// Returns the rows at `level` in which the cause is at work, the largest first. With no cause, it
// returns all of them.
pub fn rows(pairs: [Pair], trail: Trail, level: Level, cause: Cause?) -> List<Row> {
  proved require Int(level) == trail.size
  spec chosen = Figure.under(cause)

  // The rows add up to the bar that was opened, even though some are left out.
  claim result.sum(row => chosen.of(row.bridge)) == chosen.within(pairs, trail)
  claim every row in result { row.is_true_of(pairs, trail) }

  // No row is missing, made up or listed twice.
  claim every key: Text {
    result.any(row => row.key == key) == is_at_work(cause, pairs, trail + [key])
  }

  claim result.all_distinct(row => row.key)
  claim every at in 1..result.size {
    chosen.of(result[at - 1].bridge).abs() >= chosen.of(result[at].bridge).abs()
  }

  var by_key = Map<Text, Row>()
  for at, pair in pairs {
    invariant by_key.values().sum(row => chosen.of(row.bridge)) == chosen.within(pairs[..at], trail)
    invariant every _, row in by_key { row.is_involved or chosen.of(row.bridge) == 0 }
    invariant every key, row in by_key {
      row.key == key
        and row.first_pair < at
        and pairs[row.first_pair].address.is_under(trail + [key])
    }

    invariant every key: Text {
      every figure: Figure {
        figure.within(pairs[..at], trail + [key])
          == if by_key.get(key) is some(row) { figure.of(row.bridge) } else { 0 }
      }
    }

    invariant every key: Text {
      is_at_work(cause, pairs[..at], trail + [key])
        == (by_key.get(key) is some(row) and row.is_involved)
    }

    if not pay.is_within(pair.address, trail) { continue }
    key = part(pair.address, level)
    edit row = by_key.get_or_insert(key, Row {
      key,
      first_pair: at,
      bridge: Bridge.zero(),
      is_involved: cause is none,
    })

    row.bridge = row.bridge.plus(pair.bridge)
    if share(pair.bridge, cause) != 0 { row.is_involved = true }
  }

  var found = by_key.values().filter(row => row.is_involved)
  found.sort_by(row => (-share(row.bridge, cause).abs(), row.key[..]))
  found
}
