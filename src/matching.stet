// The rule for moves, as the claims state it. Nothing here runs.
import ./pay { Address, Job, Line, LineRate, Placement, rounded }
import ./sums { distinct }
import ./work { Pay, tally }

// What's added up over some pairs: the hours that they lost, the cents that those took off Hours,
// whether any of those were at another rate than this one, as 1 or 0, and the hours that they
// gained.
pub type Quantity = lost | cents | is_off_rate(LineRate) | gained

pub spec fn Quantity.of_pair(self, last: [Pay], this: [Pay]) -> Int {
  opaque

  claim self is :cents or result >= 0

  change = tally(this, :hours) - tally(last, :hours)
  basis = work.counted(if tally(last, :hours) == 0 { this } else { last })
  match self {
    :gained => max(change, 0)
    _ if change >= 0 => 0
    :lost => -change
    :cents => -work.at_own_rate(last, this)
    :is_off_rate(rate) => if tally(basis, :lines_not_at(rate)) == 0 { 0 } else { 1 }
  }
}

pub spec fn Quantity.of_sum(self, sum: Int) -> Int {
  if self is :is_off_rate(_) { min(sum, 1) } else { sum }
}

// The quantity for `hours` out of `lost` hours, for all of which it's `whole`.
pub spec fn Quantity.of_part(self, whole: Int, hours: Int, lost: Int) -> Int {
  match self {
    _ if hours == 0 => 0
    :lost => hours
    :cents => rounded(whole * hours, lost)
    :is_off_rate(_) => whole
    :gained => 0
  }
}

// The hours that some pairs lost and gained, and one quantity for them.
pub spec data Totals { lost: Int, gained: Int, quantity: Int }

pub spec fn Quantity.unmatched(self, all: Totals) -> Int {
  if self is :gained { return max(all.gained - all.lost, 0) }
  @of_part(all.quantity, max(all.lost - all.gained, 0), all.lost)
}

// The quantity for the hours that a pair takes, given its client's totals and those across clients.
pub spec fn Quantity.taken(self, gain: Int, near: Totals, far: Totals) -> Int {
  within = min(near.lost, near.gained)
  across = rounded(min(far.lost, far.gained) * (near.gained - within), far.gained)
  arrived =
    @of_sum(@of_part(near.quantity, within, near.lost) + @of_part(far.quantity, across, far.lost))
  @of_part(arrived, rounded((within + across) * gain, near.gained), within + across)
}

// The whole of both weeks' work.
pub spec data Weeks { last: List<Pay>, this: List<Pay> }

pub spec fn weeks_of(last: [Frozen<Line>], this: [Frozen<Line>]) -> Weeks {
  Weeks { last: work.work_in(last), this: work.work_in(this) }
}

pub spec fn Weeks.addresses(self) -> [Address] {
  distinct((@last + @this).map(each => each.address))
}

pub spec fn Weeks.placements(self) -> [Placement] {
  distinct(@addresses().map(address => address.placement()))
}

pub spec fn Weeks.at_pair(self, address: Address, quantity: Quantity) -> Int {
  quantity.of_pair(work.at(@last, address), work.at(@this, address))
}

pub spec fn Weeks.at_client(self, placement: Placement, quantity: Quantity) -> Int {
  opaque
  quantity.of_sum(@addresses()
    .sum(address => if address.placement() == placement { @at_pair(address, quantity) } else { 0 }))
}

pub spec fn Weeks.unmatched(self, placement: Placement, quantity: Quantity) -> Int {
  opaque
  quantity.unmatched(@near(placement, quantity))
}

pub spec fn Weeks.across_clients(self, job: Job, quantity: Quantity) -> Int {
  opaque
  quantity.of_sum(@placements()
    .sum(placement => if placement.job == job { @unmatched(placement, quantity) } else { 0 }))
}

pub spec fn Weeks.near(self, placement: Placement, quantity: Quantity) -> Totals {
  Totals {
    lost: @at_client(placement, :lost),
    gained: @at_client(placement, :gained),
    quantity: @at_client(placement, quantity),
  }
}

pub spec fn Weeks.far(self, job: Job, quantity: Quantity) -> Totals {
  Totals {
    lost: @across_clients(job, :lost),
    gained: @across_clients(job, :gained),
    quantity: @across_clients(job, quantity),
  }
}

pub spec fn Weeks.moved_in(self, address: Address, quantity: Quantity) -> Int {
  opaque
  (gain, placement) = (@at_pair(address, :gained), address.placement())
  if gain == 0 {
    0
  } else {
    quantity.taken(gain, @near(placement, quantity), @far(placement.job, quantity))
  }
}

// Whether hours moved into this pair, all at the one rate that its own lines state.
pub spec fn Weeks.moves_at_one_rate(self, address: Address) -> Bool {
  @moved_in(address, :lost) != 0 and any rate: LineRate {
    work.are_all_at(work.at(@last, address), work.at(@this, address), rate)
      and @moved_in(address, :is_off_rate(rate)) == 0
  }
}

// The cents under Hours for someone who stays.
pub spec fn Weeks.under_hours(self, address: Address) -> Int {
  opaque
  (last, this) = (work.at(@last, address), work.at(@this, address))
  own = work.at_own_rate(last, this)
  moved = @moved_in(address, :lost)
  if moved == 0 or @moves_at_one_rate(address) { return own }

  gain = tally(this, :hours) - tally(last, :hours)
  with_move = @moved_in(address, :cents) + rounded(own * (gain - moved), gain)
  may_fall =
    tally(last, :hours) == 0 or work.has_negative_rate(last) or work.has_negative_rate(this)
  if may_fall { with_move } else { max(with_move, 0) }
}

pub proof fn nothing_at_other_pairs(weeks: Weeks, address: Address, quantity: Quantity) {
  claim weeks.addresses().has(address) or weeks.at_pair(address, quantity) == 0
}

pub proof fn nothing_at_other_clients(weeks: Weeks, placement: Placement, quantity: Quantity) {
  claim weeks.placements().has(placement) or weeks.unmatched(placement, quantity) == 0

  if not weeks.placements().has(placement) {
    prove every address in weeks.addresses() { address.placement() != placement }
  }
}
