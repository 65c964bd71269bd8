// The rule for moves, as the claims state it. Nothing here runs.
import ./pay { Address, Job, Line, LineRate, Placement, rounded }
import ./sums { distinct }
import ./work { Pay, tally }

// What's added up over some pairs: the hours that they lost, the cents that those took off Hours,
// whether any of those were at another rate than this one, as 1 or 0, and the hours that they
// gained.
pub type Figure = lost | cents | is_off_rate(LineRate) | gained

pub spec fn Figure.of_pair(self, last: [Pay], this: [Pay]) -> Int {
  opaque

  claim self is :cents or result >= 0

  change = tally(this, :hours) - tally(last, :hours)
  basis = work.counted(if tally(last, :hours) == 0 { this } else { last })
  match self {
    :gained => max(change, 0)
    _ if change >= 0 => 0
    :lost => -change
    :cents => -work.at_own_rate(last, this)
    :is_off_rate(rate) => if tally(basis, :lines_not_at(rate)) == 0 { 0 } else { 1 }
  }
}

pub spec fn Figure.of_sum(self, sum: Int) -> Int {
  if self is :is_off_rate(_) { min(sum, 1) } else { sum }
}

// The figure for `hours` out of `lost` hours, for all of which it's `whole`.
pub spec fn Figure.of_part(self, whole: Int, hours: Int, lost: Int) -> Int {
  match self {
    _ if hours == 0 => 0
    :lost => hours
    :cents => rounded(whole * hours, lost)
    :is_off_rate(_) => whole
    :gained => 0
  }
}

// The hours that some pairs lost and gained, and one figure for them.
pub spec data Totals { lost: Int, gained: Int, figure: Int }

pub spec fn Figure.unmatched(self, all: Totals) -> Int {
  if self is :gained { return max(all.gained - all.lost, 0) }
  @of_part(all.figure, max(all.lost - all.gained, 0), all.lost)
}

// The figure for the hours that a pair takes, given its client's totals and those across clients.
pub spec fn Figure.taken(self, gain: Int, near: Totals, far: Totals) -> Int {
  within = min(near.lost, near.gained)
  across = rounded(min(far.lost, far.gained) * (near.gained - within), far.gained)
  arrived =
    @of_sum(@of_part(near.figure, within, near.lost) + @of_part(far.figure, across, far.lost))
  @of_part(arrived, rounded((within + across) * gain, near.gained), within + across)
}

// The whole of both weeks' work.
pub spec data Weeks { last: List<Pay>, this: List<Pay> }

pub spec fn weeks_of(last: [Frozen<Line>], this: [Frozen<Line>]) -> Weeks {
  Weeks { last: work.work_in(last), this: work.work_in(this) }
}

pub spec fn Weeks.addresses(self) -> [Address] {
  distinct((@last + @this).map(each => each.address))
}

pub spec fn Weeks.placements(self) -> [Placement] {
  distinct(@addresses().map(address => address.placement()))
}

pub spec fn Weeks.at_pair(self, address: Address, figure: Figure) -> Int {
  figure.of_pair(work.at(@last, address), work.at(@this, address))
}

pub spec fn Weeks.at_client(self, placement: Placement, figure: Figure) -> Int {
  opaque
  figure.of_sum(@addresses()
    .sum(address => if address.placement() == placement { @at_pair(address, figure) } else { 0 }))
}

pub spec fn Weeks.unmatched(self, placement: Placement, figure: Figure) -> Int {
  opaque
  figure.unmatched(@near(placement, figure))
}

pub spec fn Weeks.across_clients(self, job: Job, figure: Figure) -> Int {
  opaque
  figure.of_sum(@placements()
    .sum(placement => if placement.job == job { @unmatched(placement, figure) } else { 0 }))
}

pub spec fn Weeks.near(self, placement: Placement, figure: Figure) -> Totals {
  Totals {
    lost: @at_client(placement, :lost),
    gained: @at_client(placement, :gained),
    figure: @at_client(placement, figure),
  }
}

pub spec fn Weeks.far(self, job: Job, figure: Figure) -> Totals {
  Totals {
    lost: @across_clients(job, :lost),
    gained: @across_clients(job, :gained),
    figure: @across_clients(job, figure),
  }
}

pub spec fn Weeks.moved_in(self, address: Address, figure: Figure) -> Int {
  opaque
  (gain, placement) = (@at_pair(address, :gained), address.placement())
  if gain == 0 {
    0
  } else {
    figure.taken(gain, @near(placement, figure), @far(placement.job, figure))
  }
}

// Whether hours moved into this pair, all at the one rate that its own lines state.
pub spec fn Weeks.moves_at_one_rate(self, address: Address) -> Bool {
  @moved_in(address, :lost) != 0 and any rate: LineRate {
    work.are_all_at(work.at(@last, address), work.at(@this, address), rate)
      and @moved_in(address, :is_off_rate(rate)) == 0
  }
}

// The cents under Hours for someone who stays.
pub spec fn Weeks.under_hours(self, address: Address) -> Int {
  opaque
  (last, this) = (work.at(@last, address), work.at(@this, address))
  own = work.at_own_rate(last, this)
  moved = @moved_in(address, :lost)
  if moved == 0 or @moves_at_one_rate(address) { return own }

  gain = tally(this, :hours) - tally(last, :hours)
  with_move = @moved_in(address, :cents) + rounded(own * (gain - moved), gain)
  may_fall =
    tally(last, :hours) == 0 or work.has_negative_rate(last) or work.has_negative_rate(this)
  if may_fall { with_move } else { max(with_move, 0) }
}

pub proof fn nothing_at_other_pairs(weeks: Weeks, address: Address, figure: Figure) {
  claim weeks.addresses().has(address) or weeks.at_pair(address, figure) == 0
}

pub proof fn nothing_at_other_clients(weeks: Weeks, placement: Placement, figure: Figure) {
  claim weeks.placements().has(placement) or weeks.unmatched(placement, figure) == 0

  if not weeks.placements().has(placement) {
    prove every address in weeks.addresses() { address.placement() != placement }
  }
}
