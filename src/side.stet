// Some lines from one run, and what they add up to.
import ./pay { Hours, Line, LineRate, Money }

// Whether every line with hours was paid at one and the same rate.
pub type Rates = no_hours | steady(LineRate) | mixed

// `hours`, `hourly_pay` and `flat_pay` are for the run's own week. Pay for any other week is only
// in `corrections`.
pub type Side {
  pub readonly lines: List<Frozen<Line>> = [],
  pub readonly hours: Hours = 0,
  pub readonly hourly_pay: Money = 0,
  pub readonly flat_pay: Money = 0,
  pub readonly corrections: Money = 0,
  pub readonly rates: Rates = :no_hours,
}

pub fn Side.new() -> Side { Side {} }

pub fn Side.add(edit self, take line: Frozen<Line>) {
  claim @lines == old @lines + [old line]
  claim @hourly_pay + @flat_pay + @corrections
    == old @hourly_pay + old @flat_pay + old @corrections + (old line).amount

  // Back pay changes the corrections and nothing else.
  claim if (old line).period is not :current {
    self == Side { ..old self, lines: @lines, corrections: @corrections }
  } else {
    @corrections == old @corrections and @hours == old @hours + (old line).hours
  }

  if line.is_correction() {
    @corrections += line.amount
  } else if line.hours == 0 {
    @flat_pay += line.amount
  } else {
    @hours += line.hours
    @hourly_pay += line.amount
    @rates = @rates.with_line(line)
  }

  @lines.push(line)
}

pub fn Side.total(self) -> Money { @hourly_pay + @flat_pay + @corrections }

// A rate that doesn't explain its line's amount isn't believed, so that a mistyped amount shows up
// as a change of rate.
fn Rates.with_line(self, line: Line) -> Rates {
  rate = line.rate else return :mixed
  if line.is_miscalculated() { return :mixed }
  if self is :no_hours or self == :steady(rate) { :steady(rate) } else { :mixed }
}
