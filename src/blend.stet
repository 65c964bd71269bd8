// Hours at one or more rates, which give an average rate.
import ./pay { Amount, Hours, Line, LineRate, Money }

// Whether all of some hours state one and the same rate.
pub type Rates = no_hours | steady(LineRate) | mixed

pub fn Rates.of_line(line: Line) -> Rates {
  if line.rate is some(rate) { :steady(rate) } else { :mixed }
}

pub fn Rates.plus(self, other: Rates) -> Rates {
  if self is :no_hours { return other }
  if other is :no_hours or other == self { self } else { :mixed }
}

// `worth` is in millionths of a cent, which makes hours × rate exact. So the rate doesn't depend on
// how payroll rounded, however few hours are left after a reversal.
pub data Blend { hours: Hours = 0, worth: i128 = 0, rates: Rates = :no_hours }

// A line that states no rate is worth what it paid.
pub fn Blend.of_line(line: Line) -> Blend {
  worth = if line.rate is some(rate) {
    i128(line.hours.units) * rate.units
  } else {
    i128(line.amount.units) * 1_000_000
  }

  Blend { hours: line.hours, worth, rates: Rates.of_line(line) }
}

pub fn Blend.plus(self, other: Blend) -> Blend {
  Blend {
    hours: @hours + other.hours,
    worth: @worth + other.worth,
    rates: @rates.plus(other.rates),
  }
}

// Returns that many hours at the same rate.
pub fn Blend.resized(self, hours: Hours) -> Blend {
  worth = pay.scaled(@worth, hours.units, @hours.units) else panic("a rate has hours, and a range")
  Blend { hours, worth, rates: @rates }
}

// Returns what `hours` come to at this rate, to the nearest cent, or none if that's over a billion.
pub fn Blend.cost_of(self, hours: Hours) -> Amount? {
  require @hours != 0

  cents = try pay.scaled(@worth, hours.units, i128(@hours.units) * 1_000_000)
  Amount.of(Money.units(try Int.of(cents)))
}

// Returns the rate to the nearest cent.
pub fn Blend.per_hour(self) -> Money {
  cents = pay.scaled(@worth, 1, i128(@hours.units) * 100) else panic("a rate has hours")
  Money.units(Int(cents))
}
