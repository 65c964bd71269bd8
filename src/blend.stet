// Hours at one or more rates, which give an average rate.
import ./pay { Amount, Hours, Line, LineRate, Money }
import ./work { Pay, tally }

// Whether all of some hours state one and the same rate.
pub type Rates = no_hours | steady(LineRate) | mixed

pub spec fn Rates.has_only(self, rate: LineRate) -> Bool {
  self is :no_hours or self == :steady(rate)
}

pub spec fn Rates.are_of(self, lines: [Pay]) -> Bool {
  (self is :no_hours) == (tally(lines, :lines) == 0)
    and every rate: LineRate { @has_only(rate) == (tally(lines, :lines_not_at(rate)) == 0) }
}

pub fn Rates.of_line(line: Line) -> Rates {
  if line.rate is some(rate) { :steady(rate) } else { :mixed }
}

pub fn Rates.plus(self, other: Rates) -> Rates {
  if self is :no_hours { return other }
  if other is :no_hours or other == self { self } else { :mixed }
}

// `worth` is in millionths of a cent, which makes hours × rate exact. So the rate doesn't depend on
// how payroll rounded, however few hours are left after a reversal.
pub data Blend { hours: Hours = 0, worth: i128 = 0, rates: Rates = :no_hours }

pub spec fn Blend.is_of(self, lines: [Pay]) -> Bool {
  @hours.units == tally(lines, :hours) and @worth == tally(lines, :worth) and every rate: LineRate {
    @rates.has_only(rate) == (tally(lines, :lines_not_at(rate)) == 0)
  }
}

// A line that states no rate is worth what it paid.
pub fn Blend.add(edit self, line: Line) {
  claim every lines: [Pay] {
    if (old self).is_of(lines) { @is_of(lines + [work.pay_of(line).put_right()]) }
  }

  @hours += line.hours
  @rates = @rates.plus(Rates.of_line(line))
  @worth += if line.rate is some(rate) {
    i128(line.hours.units) * rate.units
  } else {
    i128(line.amount.units) * 1_000_000
  }
}

pub fn Blend.plus(self, other: Blend) -> Blend {
  Blend {
    hours: @hours + other.hours,
    worth: @worth + other.worth,
    rates: @rates.plus(other.rates),
  }
}

// Returns that many hours at the same rate.
pub fn Blend.resized(self, hours: Hours) -> Blend {
  worth = pay.scaled(@worth, hours.units, @hours.units) else panic("a rate has hours, and a range")
  Blend { hours, worth, rates: @rates }
}

// Returns the same hours, at the rate at which they come to `total`.
pub fn Blend.costing(self, total: Money) -> Blend {
  Blend { ..self, worth: i128(total.units) * 1_000_000 }
}

// Returns what `hours` come to at this rate, to the nearest cent, or none if Money can't hold that.
pub fn Blend.cost(self, hours: Hours) -> Money? {
  require @hours != 0
  claim if result is some(found) {
    found.units == pay.rounded(@worth * hours.units, @hours.units * 1_000_000)
  }

  cents = try pay.scaled(@worth, hours.units, i128(@hours.units) * 1_000_000)
  Money.units(try Int.of(cents))
}

// The same, for pricing a pair's Hours, where more than a line can hold takes an absurd rate.
pub fn Blend.cost_within_a_billion(self, hours: Hours) -> Amount? {
  require @hours != 0
  claim if result is some(found) {
    found.units == pay.rounded(@worth * hours.units, @hours.units * 1_000_000)
  }

  Amount.of(try @cost(hours))
}

// Returns the rate to the nearest cent.
pub fn Blend.per_hour(self) -> Money {
  cents = pay.scaled(@worth, 1, i128(@hours.units) * 100) else panic("a rate has hours")
  Money.units(Int(cents))
}
