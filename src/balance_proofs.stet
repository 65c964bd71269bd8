// Why the cents that a job's pairs give are those that its other pairs take.
part of harms

// What the pairs at one client have under Hours.
spec fn client_cents(weeks: Weeks, placement: Placement) -> Int {
  weeks.addresses()
    .sum(address => if address.placement() == placement { weeks.under_hours(address) } else { 0 })
}

spec fn client_pairs(weeks: Weeks, placement: Placement) -> Int {
  weeks.addresses().sum(address => if address.placement() == placement { 1 } else { 0 })
}

spec fn in_job(placement: Placement, job: Job, count: Int) -> Int {
  if placement.job == job { count } else { 0 }
}

proof fn whole_share(amount: Int, whole: Int) {
  claim whole <= 0 or pay.rounded(whole * amount, whole) == amount
}

proof fn nothing_lost_costs_nothing(weeks: Weeks, placement: Placement) {
  spec near = weeks.near(placement, :cents)
  claim near.lost >= 0 and near.gained >= 0
  claim near.lost > 0 or near.quantity == 0

  if near.lost == 0 {
    prove every address in weeks.addresses() {
      address.placement() != placement or weeks.at_pair(address, :lost) == 0
    }

    prove every address in weeks.addresses() {
      address.placement() != placement or weeks.at_pair(address, :cents) == 0
    }
  }
}

proof fn hours_by_address(weeks: Weeks, all: [Pay], job: Job) {
  require all == weeks.last or all == weeks.this
  claim weeks.addresses()
      .sum(address => in_job(address.placement(), job, tally(work.at(all, address), :hours)))
    == hours_in(all, job)

  prove every each in all { weeks.addresses().has(each.address) }

  sums.by_key(
    all,
    each => each.address,
    each => in_job(each.address.placement(), job, each.hours),
    weeks.addresses(),
    address => in_job(address.placement(), job, tally(work.at(all, address), :hours)),
  )
}

// A job's pairs can be added up one client at a time.
proof fn by_client(
  weeks: Weeks,
  job: Job,
  value: fn(Address) -> Int,
  subtotal: fn(Placement) -> Int,
) {
  require every placement in weeks.placements() {
    subtotal(placement) == weeks.addresses()
      .sum(address => if address.placement() == placement { value(address) } else { 0 })
  }

  claim weeks.placements().sum(placement => in_job(placement, job, subtotal(placement)))
    == weeks.addresses().sum(address => in_job(address.placement(), job, value(address)))

  prove every address in weeks.addresses() { weeks.placements().has(address.placement()) }

  sums.by_key(
    weeks.addresses(),
    address => address.placement(),
    address => in_job(address.placement(), job, value(address)),
    weeks.placements(),
    placement => in_job(placement, job, subtotal(placement)),
  )
}

proof fn clients_balance(weeks: Weeks, job: Job) {
  require hours_in(weeks.last, job) == hours_in(weeks.this, job)
  claim weeks.across_clients(job, :lost) == weeks.across_clients(job, :gained)

  hours_by_address(weeks, weeks.last, job)
  hours_by_address(weeks, weeks.this, job)
  sums.difference(
    weeks.addresses(),
    address => in_job(
      address.placement(),
      job,
      weeks.at_pair(address, :gained) - weeks.at_pair(address, :lost),
    ),
    address => in_job(address.placement(), job, tally(work.at(weeks.this, address), :hours)),
    address => in_job(address.placement(), job, tally(work.at(weeks.last, address), :hours)),
  )
  prove every placement in weeks.placements() {
    weeks.unmatched(placement, :gained) - weeks.unmatched(placement, :lost)
      == weeks.at_client(placement, :gained) - weeks.at_client(placement, :lost)
  }

  by_client(
    weeks,
    job,
    address => weeks.at_pair(address, :gained) - weeks.at_pair(address, :lost),
    placement => weeks.unmatched(placement, :gained) - weeks.unmatched(placement, :lost),
  )
  sums.difference(
    weeks.placements(),
    placement => in_job(
      placement,
      job,
      weeks.unmatched(placement, :gained) - weeks.unmatched(placement, :lost),
    ),
    placement => if placement.job == job { weeks.unmatched(placement, :gained) } else { 0 },
    placement => if placement.job == job { weeks.unmatched(placement, :lost) } else { 0 },
  )
}

// The cents that a client takes from the others, if they've lost as many hours as were gained.
spec fn taken_across(weeks: Weeks, placement: Placement) -> Int {
  far = weeks.far(placement.job, :cents)
  pay.rounded(far.quantity * weeks.unmatched(placement, :gained), far.gained)
}

spec fn arrived(weeks: Weeks, placement: Placement) -> Int {
  opaque
  near = weeks.near(placement, :cents)
  pay.rounded(near.quantity * min(near.lost, near.gained), near.lost)
    + taken_across(weeks, placement)
}

spec fn is_balanced(weeks: Weeks, placement: Placement) -> Bool {
  far = weeks.far(placement.job, :cents)
  far.lost == far.gained and far.gained >= weeks.unmatched(placement, :gained)
}

proof fn whole_gain_moves(weeks: Weeks, address: Address) {
  spec placement = address.placement()
  spec gain = weeks.at_pair(address, :gained)
  spec near = weeks.near(placement, :cents)

  require is_balanced(weeks, placement), gain <= near.gained, not is_left_out(weeks, address)

  claim weeks.under_hours(address)
    == pay.rounded(arrived(weeks, placement) * gain, near.gained) - weeks.at_pair(address, :cents)

  if gain > 0 {
    whole_share(weeks.unmatched(placement, :gained), weeks.across_clients(placement.job, :gained))
    whole_share(gain, near.gained)
    prove weeks.unmatched(placement, :gained) == near.gained - min(near.lost, near.gained)
    prove weeks.moved_in(address, :lost) == gain
    prove weeks.moved_in(address, :cents)
      == pay.rounded(arrived(weeks, placement) * gain, near.gained)
  }
}

proof fn parts_add_up(cents: Int, kept: Int, lost: Int) {
  require lost > 0
  claim (pay.rounded(cents * kept, lost) + pay.rounded(cents * (lost - kept), lost) - cents).abs()
    <= 1
}

// How far a client's Hours is from what it took from other clients, less what it gave them.
spec fn client_error(weeks: Weeks, placement: Placement) -> Int {
  client_cents(weeks, placement)
    - taken_across(weeks, placement)
    + weeks.unmatched(placement, :cents)
}

proof fn client_keeps_its_cents(weeks: Weeks, placement: Placement) {
  require is_balanced(weeks, placement)
  require every address in weeks.addresses() {
    address.placement() != placement or not is_left_out(weeks, address)
  }

  claim 2 * client_error(weeks, placement).abs() <= client_pairs(weeks, placement) + 2

  near = weeks.near(placement, :cents)
  cents = arrived(weeks, placement)
  nothing_lost_costs_nothing(weeks, placement)
  prove near.gained == weeks.addresses().sum(address => gain_at(weeks, placement, address))
  prove every address in weeks.addresses() { gain_at(weeks, placement, address) <= near.gained }
  prove every address in weeks.addresses() {
    if address.placement() == placement {
      weeks.under_hours(address)
        == pay.rounded(cents * gain_at(weeks, placement, address), near.gained)
          - weeks.at_pair(address, :cents)
    }
  } by {
    whole_gain_moves(weeks, address)
  }

  shares = weeks.addresses()
    .sum(address => pay.rounded(cents * gain_at(weeks, placement, address), near.gained))
  sums.difference(
    weeks.addresses(),
    address => if address.placement() == placement { weeks.under_hours(address) } else { 0 },
    address => pay.rounded(cents * gain_at(weeks, placement, address), near.gained),
    address => if address.placement() == placement { weeks.at_pair(address, :cents) } else { 0 },
  )
  prove client_cents(weeks, placement) == shares - near.quantity
  prove weeks.addresses().count(address => gain_at(weeks, placement, address) != 0)
    <= client_pairs(weeks, placement)
  if near.gained > 0 {
    sums.shares_add_up(
      weeks.addresses(),
      address => gain_at(weeks, placement, address),
      cents,
      near.gained,
    )
  } else {
    prove shares == 0 and cents == 0
  }

  if near.lost > 0 {
    parts_add_up(near.quantity, min(near.lost, near.gained), near.lost)
  }

  prove (
    cents - near.quantity - taken_across(weeks, placement) + weeks.unmatched(placement, :cents)
  ).abs() <= 1
}

spec fn gain_at(weeks: Weeks, placement: Placement, address: Address) -> Int {
  if address.placement() == placement { weeks.at_pair(address, :gained) } else { 0 }
}

// What the clients take from each other is what they give.
proof fn clients_keep_their_cents(weeks: Weeks, job: Job) {
  spec far = weeks.far(job, :cents)
  spec clients = weeks.placements()

  require far.lost == far.gained

  claim 2
      * (
        clients.sum(placement => in_job(placement, job, taken_across(weeks, placement)))
          - far.quantity
      ).abs()
    <= clients.sum(placement => in_job(placement, job, 1))

  prove every placement in clients { weeks.unmatched(placement, :lost) >= 0 }
  if far.gained > 0 {
    sums.shares_add_up(
      clients,
      placement => in_job(placement, job, weeks.unmatched(placement, :gained)),
      far.quantity,
      far.gained,
    )
    prove clients.sum(placement => in_job(placement, job, taken_across(weeks, placement)))
      == clients.sum(
        placement => pay.rounded(
          far.quantity * in_job(placement, job, weeks.unmatched(placement, :gained)),
          far.gained,
        )
      )
    prove clients.count(
      placement => in_job(placement, job, weeks.unmatched(placement, :gained)) != 0
    ) <= clients.sum(placement => in_job(placement, job, 1))
  } else {
    prove every placement in clients {
      placement.job != job or weeks.unmatched(placement, :lost) == 0
    }

    prove every placement in clients {
      placement.job != job or weeks.unmatched(placement, :cents) == 0
    }

    prove far.quantity == 0
  }
}

proof fn job_keeps_its_cents(weeks: Weeks, job: Job) {
  require hours_in(weeks.last, job) == hours_in(weeks.this, job)
  require every address in weeks.addresses() {
    address.placement().job != job or not is_left_out(weeks, address)
  }

  claim weeks.addresses()
      .sum(address => in_job(address.placement(), job, weeks.under_hours(address)))
      .abs()
    <= 2 * weeks.addresses().sum(address => in_job(address.placement(), job, 1))

  clients = weeks.placements()
  clients_balance(weeks, job)
  clients_keep_their_cents(weeks, job)
  prove every placement in clients { weeks.unmatched(placement, :gained) >= 0 }
  prove every placement in clients { placement.job != job or is_balanced(weeks, placement) }
  prove every placement in clients { client_pairs(weeks, placement) >= 1 }
  prove every placement in clients {
    if placement.job == job {
      2 * client_error(weeks, placement).abs() <= 3 * client_pairs(weeks, placement)
    }
  } by {
    client_keeps_its_cents(weeks, placement)
  }

  pairs = clients.sum(placement => in_job(placement, job, client_pairs(weeks, placement)))
  error = clients.sum(placement => in_job(placement, job, client_error(weeks, placement)))
  prove -3 * pairs <= 2 * error <= 3 * pairs
  prove clients.sum(placement => in_job(placement, job, 1)) <= pairs
  prove error
    == clients.sum(placement => in_job(placement, job, client_cents(weeks, placement)))
      - clients.sum(placement => in_job(placement, job, taken_across(weeks, placement)))
      + weeks.across_clients(job, :cents)
  by_client(
    weeks,
    job,
    address => weeks.under_hours(address),
    placement => client_cents(weeks, placement),
  )
  by_client(weeks, job, _ => 1, placement => client_pairs(weeks, placement))
}
