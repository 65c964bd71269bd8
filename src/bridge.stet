// Divides the difference between two sides among the five causes.
import ./pay { Amount, Hours, Money }
import ./side { Side }
import ./work { work_in }

pub table Cause | title: Str {
  starters      | "Starters"
  leavers       | "Leavers"
  hours         | "Hours"
  rates         | "Rates"
  corrections   | "Corrections"
}

// A worker's standing with the whole agency, whatever their clients.
pub type Standing = starter | leaver | stayer

// The steps that lead from last week's total to this week's.
pub type Bridge {
  pub readonly last: Money = 0,
  pub readonly this: Money = 0,
  pub readonly starters: Money = 0,
  pub readonly leavers: Money = 0,
  pub readonly hours: Money = 0,
  pub readonly rates: Money = 0,
  pub readonly corrections: Money = 0,
  pub readonly last_hours: Hours = 0,
  pub readonly this_hours: Hours = 0,
}
  // The causes add up to the difference to the cent, at whatever level this is.
  claim @starters + @leavers + @hours + @rates + @corrections == @this - @last

// This week's hours come to more than a line can hold at the old rate. It takes an absurd rate,
// such as a million for a ten-thousandth of an hour.
pub data RateTooHigh {}

pub fn Bridge.zero() -> Bridge { Bridge {} }

// Other claims call these two, so each has a claim that doesn't follow its code.
pub fn Bridge.change(self) -> Money {
  claim result == @starters + @leavers + @hours + @rates + @corrections

  @this - @last
}

pub fn Bridge.amount(self, cause: Cause) -> Money {
  claim result == [@starters, @leavers, @hours, @rates, @corrections][Int(cause)]

  match cause {
    :starters => @starters
    :leavers => @leavers
    :hours => @hours
    :rates => @rates
    :corrections => @corrections
  }
}

pub fn Bridge.plus(self, other: Bridge) -> Bridge {
  Bridge {
    last: @last + other.last,
    this: @this + other.this,
    starters: @starters + other.starters,
    leavers: @leavers + other.leavers,
    hours: @hours + other.hours,
    rates: @rates + other.rates,
    corrections: @corrections + other.corrections,
    last_hours: @last_hours + other.last_hours,
    this_hours: @this_hours + other.this_hours,
  }
}

// `basis` has the lines that give the old rate, which is usually `last` itself.
pub fn Bridge.between(last: Side, this: Side, standing: Standing, basis: Side) -> Bridge {
  claim if succeeds {
    result.last == last.total()
      and result.this == this.total()
      and result.last_hours == last.hours
      and result.this_hours == this.hours
      and result.corrections == this.corrections - last.corrections
  }

  claim if succeeds and standing is not :starter { result.starters == 0 }
  claim if succeeds and standing is not :leaver { result.leavers == 0 }
  claim if succeeds and standing is not :stayer { result.hours == 0 and result.rates == 0 }

  // Hours is just what the rule gives, even when the hours and the rate both moved.
  claim if succeeds and standing is :stayer {
    result.hours.units
      == work.under_hours(work_in(last.lines), work_in(this.lines), work_in(basis.lines))
  }

  // Hours that didn't change aren't blamed, and nor is a rate that didn't, beyond any mistyping
  // and last week's pay for hours that cancel out.
  claim if succeeds and this.hours == last.hours { result.hours == 0 }
  claim if succeeds
      and standing is :stayer
      and this.hours != last.hours
      and this.flat_pay == last.flat_pay {
    if basis.rates is :steady(_) and basis.rates == this.rates {
      repriced: Money = if last.hours == 0 and last.rates != this.rates {
        last.hourly_pay
      } else {
        0
      }

      result.rates == this.overpaid - last.overpaid - repriced
    }
  }

  own_week = this.own_week() - last.own_week()
  hours: Money = if standing is :stayer { change_from_hours(last, this, basis) } else { 0 }

  Bridge {
    last: last.total(),
    this: this.total(),
    starters: if standing is :starter { own_week } else { 0 },
    leavers: if standing is :leaver { own_week } else { 0 },
    hours,
    rates: if standing is :stayer { own_week - hours } else { 0 },
    corrections: this.corrections - last.corrections,
    last_hours: last.hours,
    this_hours: this.hours,
  }
}

// Returns what goes under Hours for someone who stays.
fn change_from_hours(last: Side, this: Side, basis: Side) -> Money {
  claim if succeeds {
    result.units == work.under_hours(work_in(last.lines), work_in(this.lines), work_in(basis.lines))
  }

  if this.hours == last.hours { return 0 }

  // At one stated rate, payroll's own rounding stays under Hours, and leaves no stray cent.
  is_move = last.hours == 0 and basis.hours != 0
  if last.rates.plus(this.rates).plus(basis.rates) is :steady(_) {
    return this.hourly_pay - last.hourly_pay
  }

  cents: Money? = if is_move { basis.rate().cost_of(this.hours) } else { at_own_rate(last, this) }
  cents else fail RateTooHigh {}
}

// Returns the change in hours at the old rate, or at this week's if there were no hours last week.
fn at_own_rate(last: Side, this: Side) -> Money? {
  if last.hours == 0 or this.hours == 0 {
    return (try this.pay_for_net_hours()) - (try last.pay_for_net_hours())
  }

  if last.has_reversal() or this.has_reversal() {
    return try last.rate().cost_of(this.hours - last.hours)
  }

  at_old_rate = try Amount.of(try pay.pro_rata(last.hourly_pay, this.hours, last.hours))
  at_old_rate - last.hourly_pay
}
