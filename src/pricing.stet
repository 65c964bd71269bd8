// Prices the change in a pair's hours. Each price is none if it takes an absurd rate.
import ./blend { Blend }
import ./matching { Quantity, Weeks }
import ./pay { Address, Amount, Hours, Money }
import ./side { Side }
import ./work { work_in }

// Hours that pairs have lost, at their old rates. `pay` is what that took off their Hours, so those
// that take the hours get the same cents.
pub data Lot { blend: Blend = Blend {}, pay: Money = 0 }

pub spec fn Lot.quantity(self, quantity: Quantity) -> Int {
  match quantity {
    :lost => @blend.hours.units
    :cents => @pay.units
    :is_off_rate(rate) => if @blend.rates.has_only(rate) { 0 } else { 1 }
    :gained => 0
  }
}

pub fn Lot.lost(last: Side, this: Side) -> Lot? {
  require this.hours < last.hours
  claim if result is some(lot) {
    every quantity: Quantity {
      lot.quantity(quantity) == quantity.of_pair(work_in(last.lines), work_in(this.lines))
    }
  }

  cost = -(try at_own_rate(last, this))
  rate = if last.hours == 0 { this.rate() } else { last.rate() }
  Lot { blend: rate.resized(last.hours - this.hours), pay: cost }
}

pub fn Lot.hours(self) -> Hours { @blend.hours }

pub fn Lot.plus(self, other: Lot) -> Lot {
  claim every quantity: Quantity {
    result.quantity(quantity) == quantity.of_sum(@quantity(quantity) + other.quantity(quantity))
  }

  Lot { blend: @blend.plus(other.blend), pay: @pay + other.pay }
}

pub fn Lot.part(self, hours: Hours) -> Lot {
  require 0 <= hours <= @blend.hours
  claim every quantity: Quantity {
    result.quantity(quantity)
      == quantity.of_part(@quantity(quantity), hours.units, @blend.hours.units)
  }

  if hours == 0 { return Lot {} }
  Lot {
    blend: @blend.resized(hours),
    pay: pay.pro_rata(@pay, hours, @hours()) else panic("a part is no more than the whole"),
  }
}

// Whether these are the work of the pair at this address, and the hours that the rule moves into
// it.
pub spec fn is_pair_of(
  weeks: Weeks,
  address: Address,
  last: Side,
  this: Side,
  moved_in: Lot,
) -> Bool {
  work_in(last.lines) == work.at(weeks.last, address)
    and work_in(this.lines) == work.at(weeks.this, address)
    and every quantity: Quantity {
      moved_in.quantity(quantity) == weeks.moved_in(address, quantity)
    }
}

// Returns what goes under Hours for someone who stays.
pub fn under_hours(last: Side, this: Side, moved_in: Lot) -> Money? {
  claim every weeks: Weeks {
    every address: Address {
      if result is some(found) and is_pair_of(weeks, address, last, this, moved_in) {
        found.units == weeks.under_hours(address)
      }
    }
  }

  own = try at_own_rate(last, this)
  if moved_in.hours() == 0 { return own }

  rates = last.rates().plus(this.rates()).plus(moved_in.blend.rates)
  prove if rates is :steady(rate) {
    work.are_all_at(work_in(last.lines), work_in(this.lines), rate)
      and moved_in.quantity(:is_off_rate(rate)) == 0
  }

  if rates is :steady(_) { return own }

  // Hours only move into a pair that gained some, so it has a line that isn't cancelled.
  proof work.what_is_uncancelled(work_in(last.lines))
  proof work.what_is_uncancelled(work_in(this.lines))
  prove every weeks: Weeks {
    every address: Address {
      if is_pair_of(weeks, address, last, this, moved_in) {
        this.hours > last.hours and not weeks.moves_at_one_rate(address)
      }
    }
  } by {
    unfold weeks.moved_in(address, :lost)
  }

  gain = this.hours - last.hours
  with_move = moved_in.pay + (try pay.pro_rata(own, gain - moved_in.hours(), gain))

  // Hours can move in from a negative rate, and rule 6 in NOTES.md outranks the rule for moves.
  breaks_rule = with_move < 0
    and last.hours != 0
    and not last.has_negative_rate()
    and not this.has_negative_rate()
  if breaks_rule { 0 } else { with_move }
}

// Returns the change in hours at the old rate, or at this week's if there were no hours last week.
fn at_own_rate(last: Side, this: Side) -> Money? {
  claim if result is some(found) {
    found.units == work.at_own_rate(work_in(last.lines), work_in(this.lines))
  }

  if this.hours == last.hours { return 0 }

  // At one stated rate, payroll's own rounding stays under Hours, and leaves no stray cent.
  proof work.what_is_uncancelled(work_in(last.lines))
  proof work.what_is_uncancelled(work_in(this.lines))
  if last.rates().plus(this.rates()) is :steady(_) { return this.hourly_pay - last.hourly_pay }

  if last.hours == 0 or this.hours == 0 {
    return (try this.pay_for_net_hours()) - (try last.pay_for_net_hours())
  }

  if last.has_reversal(cancelling: :unrated_work) or this.has_reversal(cancelling: :unrated_work) {
    return try last.rate().cost_within_a_billion(this.hours - last.hours)
  }

  at_old_rate = try Amount.of(try pay.pro_rata(last.hourly_pay, this.hours, last.hours))
  at_old_rate - last.hourly_pay
}
