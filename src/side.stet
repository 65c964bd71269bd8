// Some lines from one run, and what they add up to.
import ./blend { Blend, Rates }
import ./ledger { Ledger, Scope, copies_in }
import ./pay { Hours, Line, LineRate, Money, Rate }
import ./work { Pay, own_week, tally, uncancelled, work_in }

// Pay for any week but the run's own is only in `corrections`.
pub type Side {
  pub readonly lines: List<Frozen<Line>> = [],
  pub readonly hours: Hours = 0,
  // What's due for those hours. A miscalculated amount is kept out of it, so that it can't price
  // hours.
  pub readonly hourly_pay: Money = 0,
  // What miscalculated lines paid beyond their hours × rate, which is negative if it was less.
  pub readonly overpaid: Money = 0,
  pub readonly flat_pay: Money = 0,
  pub readonly corrections: Money = 0,
}
  // Every figure is what the lines give.
  claim @hours.units == tally(work_in(@lines), :hours)
  claim @hourly_pay.units == tally(work_in(@lines), :cents)
  claim @hourly_pay.units + @overpaid.units + @flat_pay.units == tally(own_week(@lines), :cents)
  claim @hourly_pay.units + @overpaid.units + @flat_pay.units + @corrections.units
    == @lines.sum(line => line.amount.units)

pub fn Side.new() -> Side { Side {} }

pub fn Side.add(edit self, take line: Frozen<Line>) {
  claim @lines == old @lines + [old line]
  claim @hourly_pay + @overpaid + @flat_pay + @corrections
    == old @hourly_pay + old @overpaid + old @flat_pay + old @corrections + (old line).amount

  // Back pay changes the corrections and nothing else.
  claim if (old line).period is not :current {
    self == Side { ..old self, lines: @lines, corrections: @corrections }
  } else {
    @corrections == old @corrections and @hours == old @hours + (old line).hours
  }

  // A miscalculated line's hours are worth their stated rate, whatever was paid.
  claim if (old line).period is :current and (old line).is_miscalculated() {
    (old line).hours_at_rate() is some(worth) and @hourly_pay == old @hourly_pay + worth
  } else {
    @overpaid == old @overpaid
  }

  proof work.one_more_line(@lines, line)
  if line.is_correction() {
    @corrections += line.amount
  } else if line.hours == 0 and not line.is_miscalculated() {
    @flat_pay += line.amount
  } else {
    @hours += line.hours
    due = line.due()
    @hourly_pay += due
    @overpaid += line.amount - due
  }

  @lines.push(line)
}

pub fn Side.own_week(self) -> Money { @hourly_pay + @overpaid + @flat_pay }

pub fn Side.total(self) -> Money { @own_week() + @corrections }

// Whether any of the week's hours are taken back, once the lines in `cancelling` have cancelled.
pub fn Side.has_reversal(self, cancelling: Scope) -> Bool {
  claim if cancelling is :unrated_work {
    result == (tally(uncancelled(work_in(@lines)), :reversals) > 0)
  }

  booked = @ledger(cancelling)
  var found = false
  for at, line in @lines {
    invariant cancelling is not :unrated_work
      or found
        == (tally(
          work_in(@lines[..at]).filter(each => not work.is_cancelled(work_in(@lines), each)),
          :reversals,
        ) > 0)

    proof work.one_more_line(@lines[..at], line)
    if line.is_work() and line.hours < 0 and not booked.cancels(line.value) { found = true }
  }

  found
}

pub fn Side.rates(self) -> Rates {
  spec all = work_in(@lines)
  claim result.are_of(uncancelled(all))

  unrated = @ledger(:unrated_work)
  var found: Rates = :no_hours
  for at, line in @lines {
    invariant found.are_of(work_in(@lines[..at]).filter(each => not work.is_cancelled(all, each)))

    proof work.one_more_line(@lines[..at], line)
    if line.is_work() and not unrated.cancels(line.value) {
      found = found.plus(Rates.of_line(line.value))
    }
  }

  found
}

// Returns the hours that give the side its rate. They're those that are still booked once
// reversals are netted, or if there are none, the reversals.
pub fn Side.rate(self) -> Blend {
  spec all = work_in(@lines)
  claim result.is_of(work.counted(all))

  (by_rate, unrated) = (@hours_by_rate(), @ledger(:unrated_work))
  var booked = Blend {}, reversed = Blend {}
  for at, line in @lines {
    invariant booked.is_of(work_in(@lines[..at]).filter(each => work.net_hours(all, each) > 0))
    invariant reversed.is_of(work_in(@lines[..at]).filter(each => work.net_hours(all, each) < 0))

    proof work.one_more_line(@lines[..at], line)
    if not line.is_work() { continue }
    net: Hours = if line.rate is some(rate) {
      by_rate.get(rate) else panic("it has every line's rate")
    } else {
      line.hours * unrated.net(line.payment())
    }

    if net > 0 { booked.add(line.value) }
    if net < 0 { reversed.add(line.value) }
  }

  if booked.hours > 0 { booked } else { reversed }
}

// Returns the rate that a sentence gives, or none if there are no hours. That's what was due over
// the hours, unless a reversal is left. By rule 9, one that cancels a line mustn't even change how
// the average is rounded, so here any line can cancel.
pub fn Side.quoted_rate(self) -> Blend? {
  if @hours == 0 { return none }
  if @has_reversal(cancelling: :all_lines) { @rate() } else { @rate().costing(@hourly_pay) }
}

fn Side.hours_by_rate(self) -> Map<Rate, Hours> {
  claim every rate: LineRate {
    (result.get(rate)?.units else 0) == tally(work_in(@lines), :hours_at(rate))
  }

  var found = Map<Rate, Hours>()
  for at, line in @lines {
    invariant every rate: LineRate {
      (found.get(rate)?.units else 0) == tally(work_in(@lines[..at]), :hours_at(rate))
    }

    proof work.one_more_line(@lines[..at], line)
    if line.is_work() and line.rate is some(rate) { found.get_or_insert(rate, 0) += line.hours }
  }

  found
}

fn Side.ledger(self, scope: Scope) -> Ledger {
  claim every line: Line {
    if scope is :unrated_work and line.hours != 0 and line.rate is none {
      line.hours.units * result.net(line.payment())
        == work.net_hours(work_in(@lines), work.pay_of(line))
    }
  } by {
    counts_give_net_hours(@lines, line)
  }

  claim every line: Line {
    if scope is :unrated_work and line.is_work() {
      result.cancels(line) == work.is_cancelled(work_in(@lines), work.pay_of(line).put_right())
    }
  }

  Ledger.of(@lines, scope)
}

proof fn counts_give_net_hours(lines: [Frozen<Line>], line: Line) {
  require line.hours != 0, line.rate is none

  spec unrated = lines.filter(each => Scope.unrated_work.covers(each.value))
  spec net = copies_in(unrated, line.payment()) - copies_in(unrated, line.payment().reversed())
  claim line.hours.units * net == work.net_hours(work_in(lines), work.pay_of(line))

  if lines.last() is some(newest) {
    before = lines[..lines.size - 1]
    counts_give_net_hours(before, line)
    prove lines == before + [newest]
    work.one_more_line(before, newest)
  }
}

pub fn Side.has_negative_rate(self) -> Bool {
  claim result == work.has_negative_rate(work_in(@lines))

  rate = @rate()
  @hours != 0 and ((rate.hours > 0 and rate.worth < 0) or (rate.hours < 0 and rate.worth > 0))
}

// Returns the part of `hourly_pay` that's for the net hours. The rest comes of reversing hours at
// one rate and booking them at another. It's none if the rate is absurd.
pub fn Side.pay_for_net_hours(self) -> Money? {
  claim if result is some(found) { found.units == work.for_net_hours(work_in(@lines)) }

  if @hours == 0 { return 0 }
  rate = @rate()
  if rate.hours == @hours { @hourly_pay } else { try rate.cost_within_a_billion(@hours) }
}

// Returns the rest of `hourly_pay`, which a sentence calls pay for hours that cancel out.
pub fn Side.pay_beyond_net_hours(self) -> Money? { @hourly_pay - (try @pay_for_net_hours()) }

// Returns `overpaid` for each rate that a miscalculated line states, in the order of the lines.
pub fn Side.overpaid_by_rate(self) -> Map<Rate, Money> {
  var found = Map<Rate, Money>()
  for line in @lines {
    if not line.is_correction() and line.is_miscalculated() and line.rate is some(rate) {
      found.get_or_insert(rate, 0) += line.amount - line.due()
    }
  }

  found
}
