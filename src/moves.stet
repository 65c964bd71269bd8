// Matches the hours that a worker's pairs lost with those that others of the same kind gained,
// first within each client, and then across clients.
import ./matching { Quantity, Totals }
import ./pay { Address, Hours, Job, Placement }
import ./pricing { Lot }
import ./side { Side }
import ./work { work_in }

pub type Flow = inward(Lot) | outward(Hours)

// A pair's part in a move, and whether any of its other ends are at another client.
pub data Move { flow: Flow, crosses_clients: Bool }

pub fn moved_in(move: Move?) -> Lot {
  if move?.flow is some(:inward(lot)) { lot } else { Lot {} }
}

// What some pairs lost, and what others gained.
pub data Pool { lost: Lot = Lot {}, gained: Hours = 0 }

// A pool that's missing has nothing in it.
pub spec fn quantity_of(found: Pool?, quantity: Quantity) -> Int {
  pool = found else return 0
  if quantity is :gained { pool.gained.units } else { pool.lost.quantity(quantity) }
}

pub spec fn totals(pool: Pool?, quantity: Quantity) -> Totals {
  Totals {
    lost: quantity_of(pool, :lost),
    gained: quantity_of(pool, :gained),
    quantity: quantity_of(pool, quantity),
  }
}

// Returns none if the lost hours are at an absurd rate.
pub fn Pool.of_pair(last: Side, this: Side) -> Pool? {
  claim result is none or every quantity: Quantity {
    quantity_of(result, quantity) == quantity.of_pair(work_in(last.lines), work_in(this.lines))
  }

  if this.hours < last.hours {
    Pool { lost: try Lot.lost(last, this) }
  } else {
    Pool { gained: this.hours - last.hours }
  }
}

pub fn Pool.add(edit self, other: Pool) {
  claim every quantity: Quantity {
    quantity_of(self, quantity)
      == quantity.of_sum(quantity_of(old self, quantity) + quantity_of(other, quantity))
  }

  @lost = @lost.plus(other.lost)
  @gained += other.gained
}

fn Pool.matched(self) -> Hours { min(@lost.hours(), @gained) }

fn Pool.unmatched(self) -> Pool {
  claim every quantity: Quantity {
    quantity_of(result, quantity) == quantity.unmatched(totals(self, quantity))
  }

  Pool { lost: @lost.part(@lost.hours() - @matched()), gained: @gained - @matched() }
}

pub type Moves {
  pub readonly at_client: Map<Placement, Pool>,
  pub readonly across_clients: Map<Job, Pool>,
}
  claim adds_up(@across_clients, @at_client.entry_list())

spec fn adds_up(across_clients: Map<Job, Pool>, clients: [MapEntry<Placement, Pool>]) -> Bool {
  every job: Job {
    every quantity: Quantity {
      quantity_of(across_clients.get(job), quantity)
        == quantity.of_sum(unmatched_in(clients, job, quantity))
    }
  }
}

pub spec fn unmatched_in(
  clients: [MapEntry<Placement, Pool>],
  job: Job,
  quantity: Quantity,
) -> Int {
  clients.sum(client => if client.key.job == job {
    quantity.unmatched(totals(client.value, quantity))
  } else {
    0
  })
}

pub fn Moves.new(take at_client: Map<Placement, Pool>) -> Moves {
  claim identical(result.at_client, old at_client)

  var across_clients = Map<Job, Pool>()
  clients = at_client.entry_list()
  for at, client in clients {
    invariant adds_up(across_clients, clients[..at])

    across_clients.get_or_insert(client.key.job, Pool {}).add(client.value.unmatched())
  }

  Moves { at_client, across_clients }
}

// `change` is the change in hours of the pair at this address.
pub fn Moves.find(self, address: Address, change: Hours) -> Move? {
  claim every quantity: Quantity {
    moved_in(result).quantity(quantity)
      == if change <= 0 {
        0
      } else {
        quantity.taken(
          change.units,
          totals(@at_client.get(address.placement()), quantity),
          totals(@across_clients.get(address.placement().job), quantity),
        )
      }
  }

  if change == 0 { return none }
  placement = address.placement()
  near = try @at_client.get(placement)
  far = @across_clients.get(placement.job) else panic("every client was added")
  if change > 0 { move_in(change, near, far) } else { move_out(-change, near, far) }
}

// A client takes its share of what moved across clients, and each pair its share of the client's.
fn move_in(gain: Hours, near: Pool, far: Pool) -> Move? {
  claim every quantity: Quantity {
    moved_in(result).quantity(quantity)
      == quantity.taken(gain.units, totals(near, quantity), totals(far, quantity))
  }

  across = share(far.matched(), near.unmatched().gained, far.gained)
  arrived = near.lost.part(near.matched()).plus(far.lost.part(across))
  hours = share(arrived.hours(), gain, near.gained)
  if hours == 0 { return none }
  Move { flow: :inward(arrived.part(hours)), crosses_clients: across > 0 }
}

fn move_out(loss: Hours, near: Pool, far: Pool) -> Move? {
  across = share(far.matched(), near.unmatched().lost.hours(), far.lost.hours())
  hours = share(near.matched() + across, loss, near.lost.hours())
  if hours == 0 { return none }
  Move { flow: :outward(hours), crosses_clients: across > 0 }
}

// Returns `hours` × `part` / `whole`, to the nearest ten-thousandth.
fn share(hours: Hours, part: Hours, whole: Hours) -> Hours {
  claim result.units == pay.rounded(hours.units * part.units, whole.units)

  if part == 0 { return 0 }
  Hours.units(
    Int(pay.scaled(hours.units, part.units, whole.units) else panic("the whole has the part"))
  )
}
