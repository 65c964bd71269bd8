// The rules for Hours apart from a move, as the claims state them. Nothing here runs.
//
// They're all in terms of `work_in`, which has no pay for other weeks and no miscalculated amount.
// So neither of those can price an hour. Hours and rates are in ten-thousandths.
part work_proofs

import time { Date }
import ./pay { Address, Line, LineRate }

// What a line says, without its period or its place in the file.
pub spec data Pay { address: Address, day: Date, hours: Int, rate: LineRate?, cents: Int }

pub spec fn pay_of(line: Line) -> Pay {
  Pay {
    address: line.address,
    day: line.day,
    hours: line.hours.units,
    rate: line.rate,
    cents: line.amount.units,
  }
}

pub spec fn own_week(lines: [Frozen<Line>]) -> [Pay] {
  lines.filter(line => line.period is :current).map(line => pay_of(line.value))
}

pub spec fn Pay.put_right(self) -> Pay {
  Pay { ..self, cents: pay.cents_due(@hours, @rate, @cents) }
}

// The run's own week's hours, each with the amount that was due for it.
pub spec fn work_in(lines: [Frozen<Line>]) -> [Pay] {
  opaque
  own_week(lines).filter(each => each.hours != 0).map(each => each.put_right())
}

pub type Tally =
  | hours
  | hours_at(LineRate)
  | cents
  | worth
  | lines
  | lines_not_at(LineRate)
  | reversals

pub spec fn Tally.of(self, each: Pay) -> Int {
  match self {
    :hours => each.hours
    :hours_at(rate) => if each.rate == rate { each.hours } else { 0 }
    :cents => each.cents
    :worth => if each.rate is some(rate) { each.hours * rate.units } else { each.cents * 1_000_000 }
    :lines => 1
    :lines_not_at(rate) => if each.rate == rate { 0 } else { 1 }
    :reversals => if each.hours < 0 { 1 } else { 0 }
  }
}

pub spec fn tally(work: [Pay], what: Tally) -> Int { work.sum(each => what.of(each)) }

// There's some work, and all of it states this rate.
pub spec fn is_all_at(work: [Pay], rate: LineRate) -> Bool {
  tally(uncancelled(work), :lines) > 0 and tally(uncancelled(work), :lines_not_at(rate)) == 0
}

pub spec fn is_one_rate(a: [Pay], b: [Pay]) -> Bool {
  any rate: LineRate { is_all_at(a, rate) and is_all_at(b, rate) }
}

// One of the two may have no work.
pub spec fn are_all_at(a: [Pay], b: [Pay], rate: LineRate) -> Bool {
  tally(uncancelled(a), :lines_not_at(rate)) == 0
    and tally(uncancelled(b), :lines_not_at(rate)) == 0
}

pub spec fn Pay.is_copy_or_reversal(self, other: Pay) -> Bool {
  is_copy = other.hours == @hours and other.cents == @cents
  is_reversal = other.hours == -@hours and other.cents == -@cents
  other.day == @day and other.rate == @rate and (is_copy or is_reversal)
}

// The net hours at this line's rate, or if it states none, those of its copies and exact reversals.
pub spec fn net_hours(work: [Pay], each: Pay) -> Int {
  if each.rate is some(rate) { return tally(work, :hours_at(rate)) }
  work.sum(other => if each.is_copy_or_reversal(other) { other.hours } else { 0 })
}

// It states no rate, and there are enough exact reversals for it and all of its copies.
pub spec fn is_cancelled(work: [Pay], each: Pay) -> Bool {
  net = net_hours(work, each)
  each.rate is none and ((each.hours > 0 and net <= 0) or (each.hours < 0 and net >= 0))
}

pub spec fn uncancelled(work: [Pay]) -> [Pay] {
  opaque
  work.filter(each => not is_cancelled(work, each))
}

// The lines of one week's work that its rate is the average of.
pub spec fn counted(work: [Pay]) -> [Pay] {
  opaque
  booked = work.filter(each => net_hours(work, each) > 0)
  if tally(booked, :hours) > 0 { booked } else { work.filter(each => net_hours(work, each) < 0) }
}

pub spec fn are_opposed(a: Int, b: Int) -> Bool { (a > 0 and b < 0) or (a < 0 and b > 0) }

pub spec fn has_negative_rate(work: [Pay]) -> Bool {
  tally(work, :hours) != 0
    and are_opposed(tally(counted(work), :hours), tally(counted(work), :worth))
}

pub spec fn at_rate_of(work: [Pay], hours: Int) -> Int {
  pay.rounded(tally(counted(work), :worth) * hours, tally(counted(work), :hours) * 1_000_000)
}

pub spec fn for_net_hours(work: [Pay]) -> Int {
  hours = tally(work, :hours)
  if hours == 0 { return 0 }
  if tally(counted(work), :hours) == hours { tally(work, :cents) } else { at_rate_of(work, hours) }
}

// The cents under Hours for someone who stays, if no hours move in.
pub spec fn at_own_rate(last: [Pay], this: [Pay]) -> Int {
  opaque
  (from, to) = (tally(last, :hours), tally(this, :hours))
  if to == from {
    0
  } else if (any rate: LineRate { are_all_at(last, this, rate) }) {
    tally(this, :cents) - tally(last, :cents)
  } else if from == 0 or to == 0 {
    for_net_hours(this) - for_net_hours(last)
  } else if tally(uncancelled(last), :reversals) > 0 or tally(uncancelled(this), :reversals) > 0 {
    at_rate_of(last, to - from)
  } else {
    pay.rounded(tally(last, :cents) * to, from) - tally(last, :cents)
  }
}

pub spec fn at(work: [Pay], address: Address) -> [Pay] {
  work.filter(each => each.address == address)
}

pub proof fn one_more_line(lines: [Frozen<Line>], line: Frozen<Line>) {
  spec is_work = line.period is :current and line.hours != 0
  claim work_in(lines + [line])
    == if is_work { work_in(lines) + [pay_of(line.value).put_right()] } else { work_in(lines) }
  claim every what: Tally {
    tally(work_in(lines + [line]), what)
      == tally(work_in(lines), what)
        + if is_work { what.of(pay_of(line.value).put_right()) } else { 0 }
  }

  claim every rate: LineRate {
    0 <= tally(work_in(lines), :lines_not_at(rate)) <= tally(work_in(lines), :lines)
  }
}
