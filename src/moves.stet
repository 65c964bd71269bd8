// Matches the hours that a worker's pairs lost with those that others of the same kind gained,
// first within each client, and then across clients.
import ./pay { Address, Hours, Job, Placement }
import ./pricing { Lot }
import ./side { Side }

pub type Flow = inward(Lot) | outward(Hours)

// A pair's part in a move, and whether any of its other ends are at another client.
pub data Move { flow: Flow, crosses_clients: Bool }

// What some pairs lost, and what others gained.
pub data Pool { lost: Lot = Lot {}, gained: Hours = 0 }

// Returns none if the lost hours are at an absurd rate.
pub fn Pool.of_pair(last: Side, this: Side) -> Pool? {
  if this.hours < last.hours {
    Pool { lost: try Lot.lost(last, this) }
  } else {
    Pool { gained: this.hours - last.hours }
  }
}

pub fn Pool.add(edit self, other: Pool) {
  @lost = @lost.plus(other.lost)
  @gained += other.gained
}

fn Pool.matched(self) -> Hours { min(@lost.hours(), @gained) }

fn Pool.unmatched(self) -> Pool {
  Pool { lost: @lost.part(@lost.hours() - @matched()), gained: @gained - @matched() }
}

pub type Moves { at_client: Map<Placement, Pool>, across_clients: Map<Job, Pool> }

pub fn Moves.new(take at_client: Map<Placement, Pool>) -> Moves {
  var across_clients = Map<Job, Pool>()
  for placement, pool in at_client {
    across_clients.get_or_insert(placement.job, Pool {}).add(pool.unmatched())
  }

  Moves { at_client, across_clients }
}

// `change` is the change in hours of the pair at this address.
pub fn Moves.find(self, address: Address, change: Hours) -> Move? {
  if change == 0 { return none }
  placement = address.placement()
  near = try @at_client.get(placement)
  far = try @across_clients.get(placement.job)
  if change > 0 { move_in(change, near, far) } else { move_out(-change, near, far) }
}

// A client takes its share of what moved across clients, and each pair its share of the client's.
fn move_in(gain: Hours, near: Pool, far: Pool) -> Move? {
  across = share(far.matched(), near.unmatched().gained, far.gained)
  arrived = near.lost.part(near.matched()).plus(far.lost.part(across))
  hours = share(arrived.hours(), gain, near.gained)
  if hours == 0 { return none }
  Move { flow: :inward(arrived.part(hours)), crosses_clients: across > 0 }
}

fn move_out(loss: Hours, near: Pool, far: Pool) -> Move? {
  across = share(far.matched(), near.unmatched().lost.hours(), far.lost.hours())
  hours = share(near.matched() + across, loss, near.lost.hours())
  if hours == 0 { return none }
  Move { flow: :outward(hours), crosses_clients: across > 0 }
}

// Returns `hours` × `part` / `whole`, to the nearest ten-thousandth.
fn share(hours: Hours, part: Hours, whole: Hours) -> Hours {
  if part == 0 { return 0 }
  Hours.units(
    Int(pay.scaled(hours.units, part.units, whole.units) else panic("the whole has the part"))
  )
}
