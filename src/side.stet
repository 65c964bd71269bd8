// Some lines from one run, and what they add up to.
import ./pay { Hours, Line, LineRate, Money }
import ./work { is_all_at, own_week, tally, work_in }

// Whether every line with hours states one and the same rate.
pub type Rates = no_hours | steady(LineRate) | mixed

// Pay for any week but the run's own is only in `corrections`.
pub type Side {
  pub readonly lines: List<Frozen<Line>> = [],
  pub readonly hours: Hours = 0,
  // What's due for those hours. A mistyped amount is kept out of it, so that it can't price hours.
  pub readonly hourly_pay: Money = 0,
  // What was paid for them beyond that, which is negative if it was less.
  pub readonly overpaid: Money = 0,
  pub readonly flat_pay: Money = 0,
  pub readonly corrections: Money = 0,
  pub readonly rates: Rates = :no_hours,
}
  // Every figure is what the lines give.
  claim @hours.units == tally(work_in(@lines), :hours)
  claim @hourly_pay.units == tally(work_in(@lines), :cents)
  claim @hourly_pay.units + @overpaid.units + @flat_pay.units == tally(own_week(@lines), :cents)
  claim (@rates is :no_hours) == (tally(work_in(@lines), :lines) == 0)
  claim every rate: LineRate {
    (@rates == :steady(rate)) == is_all_at(work_in(@lines), rate)
  }

pub fn Side.new() -> Side { Side {} }

pub fn Side.add(edit self, take line: Frozen<Line>) {
  claim @lines == old @lines + [old line]
  claim @hourly_pay + @overpaid + @flat_pay + @corrections
    == old @hourly_pay + old @overpaid + old @flat_pay + old @corrections + (old line).amount

  // Back pay changes the corrections and nothing else.
  claim if (old line).period is not :current {
    self == Side { ..old self, lines: @lines, corrections: @corrections }
  } else {
    @corrections == old @corrections and @hours == old @hours + (old line).hours
  }

  // A flagged line's hours are worth their stated rate, whatever was paid.
  claim if (old line).period is :current and (old line).is_miscalculated() {
    (old line).hours_at_rate() is some(worth) and @hourly_pay == old @hourly_pay + worth
  } else {
    @overpaid == old @overpaid
  }

  proof work.one_more_line(@lines, line)
  if line.is_correction() {
    @corrections += line.amount
  } else if line.hours == 0 {
    @flat_pay += line.amount
  } else {
    @hours += line.hours
    due = line.due()
    @hourly_pay += due
    @overpaid += line.amount - due
    @rates = @rates.with_line(line)
  }

  @lines.push(line)
}

pub fn Side.own_week(self) -> Money { @hourly_pay + @overpaid + @flat_pay }

pub fn Side.total(self) -> Money { @own_week() + @corrections }

fn Rates.with_line(self, line: Line) -> Rates {
  rate = line.rate else return :mixed
  if self is :no_hours or self == :steady(rate) { :steady(rate) } else { :mixed }
}
