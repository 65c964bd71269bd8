// Divides the difference between two sides among the five causes.
import ./books { Standing }
import ./matching { Weeks }
import ./pay { Address, Hours, Money }
import ./pricing { Lot }
import ./side { Side }

pub table Cause | title: Str {
  starters      | "Starters"
  leavers       | "Leavers"
  hours         | "Hours"
  rates         | "Rates"
  corrections   | "Corrections"
}

// The steps that lead from last week's total to this week's.
pub type Bridge {
  pub readonly last: Money = 0,
  pub readonly this: Money = 0,
  pub readonly starters: Money = 0,
  pub readonly leavers: Money = 0,
  pub readonly hours: Money = 0,
  pub readonly rates: Money = 0,
  pub readonly corrections: Money = 0,
  pub readonly last_hours: Hours = 0,
  pub readonly this_hours: Hours = 0,
}
  // The causes add up to the difference to the cent, at whatever level this is.
  claim @starters + @leavers + @hours + @rates + @corrections == @this - @last

// A pair's hours come to more than a line can hold at their rate. It takes an absurd rate,
// such as a million for a ten-thousandth of an hour.
pub data RateTooHigh {}

pub fn Bridge.zero() -> Bridge { Bridge {} }

// Other claims call these two, so each has a claim that doesn't follow its code.
pub fn Bridge.change(self) -> Money {
  claim result == @starters + @leavers + @hours + @rates + @corrections

  @this - @last
}

pub fn Bridge.amount(self, cause: Cause) -> Money {
  claim result == [@starters, @leavers, @hours, @rates, @corrections][Int(cause)]

  match cause {
    :starters => @starters
    :leavers => @leavers
    :hours => @hours
    :rates => @rates
    :corrections => @corrections
  }
}

pub fn Bridge.plus(self, other: Bridge) -> Bridge {
  Bridge {
    last: @last + other.last,
    this: @this + other.this,
    starters: @starters + other.starters,
    leavers: @leavers + other.leavers,
    hours: @hours + other.hours,
    rates: @rates + other.rates,
    corrections: @corrections + other.corrections,
    last_hours: @last_hours + other.last_hours,
    this_hours: @this_hours + other.this_hours,
  }
}

// `moved_in` has the hours that came from the worker's other pairs, which is usually none.
pub fn Bridge.between(last: Side, this: Side, standing: Standing, moved_in: Lot) -> Bridge {
  claim if succeeds {
    result.last == last.total()
      and result.this == this.total()
      and result.last_hours == last.hours
      and result.this_hours == this.hours
      and result.corrections == this.corrections - last.corrections
  }

  claim if succeeds and standing is not :starter { result.starters == 0 }
  claim if succeeds and standing is not :leaver { result.leavers == 0 }
  claim if succeeds and standing is not :stayer { result.hours == 0 and result.rates == 0 }

  // Hours is just what the rule gives, even when the hours and the rate both moved.
  claim if succeeds and standing is :stayer {
    every weeks: Weeks {
      every address: Address {
        if pricing.is_pair_of(weeks, address, last, this, moved_in) {
          result.hours.units == weeks.under_hours(address)
        }
      }
    }
  }

  // Hours that didn't change aren't blamed, and nor is a rate that didn't, beyond any
  // miscalculated amounts.
  claim if succeeds and this.hours == last.hours { result.hours == 0 }
  claim if succeeds
      and standing is :stayer
      and this.hours != last.hours
      and this.flat_pay == last.flat_pay
      and last.rates().plus(this.rates()).plus(moved_in.blend.rates) is :steady(_) {
    result.rates == this.overpaid - last.overpaid
  }

  own_week = this.own_week() - last.own_week()
  hours: Money = if standing is :stayer {
    pricing.under_hours(last, this, moved_in) else fail RateTooHigh {}
  } else {
    0
  }

  Bridge {
    last: last.total(),
    this: this.total(),
    starters: if standing is :starter { own_week } else { 0 },
    leavers: if standing is :leaver { own_week } else { 0 },
    hours,
    rates: if standing is :stayer { own_week - hours } else { 0 },
    corrections: this.corrections - last.corrections,
    last_hours: last.hours,
    this_hours: this.hours,
  }
}
