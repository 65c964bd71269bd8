// The rules for Hours, as the claims state them. Nothing here runs.
//
// They're all in terms of `work_in`, which has no pay for other weeks and no mistyped amount. So
// neither of those can price an hour. Hours and rates are in ten-thousandths.
import ./pay { Address, Line, LineRate }

// What a line says, without its period or its place in the file.
pub spec data Pay { address: Address, hours: Int, rate: LineRate?, cents: Int }

pub spec fn pay_of(line: Line) -> Pay {
  Pay { address: line.address, hours: line.hours.units, rate: line.rate, cents: line.amount.units }
}

pub spec fn own_week(lines: [Frozen<Line>]) -> [Pay] {
  lines.filter(line => line.period is :current).map(line => pay_of(line.value))
}

pub spec fn Pay.put_right(self) -> Pay {
  Pay { ..self, cents: pay.cents_due(@hours, @rate, @cents) }
}

// The run's own week's hours, each with the amount that was due for it.
pub spec fn work_in(lines: [Frozen<Line>]) -> [Pay] {
  opaque
  own_week(lines).filter(each => each.hours != 0).map(each => each.put_right())
}

pub type Tally = hours | cents | lines | lines_not_at(LineRate)

pub spec fn Tally.of(self, each: Pay) -> Int {
  match self {
    :hours => each.hours
    :cents => each.cents
    :lines => 1
    :lines_not_at(rate) => if each.rate == rate { 0 } else { 1 }
  }
}

pub spec fn tally(work: [Pay], what: Tally) -> Int { work.sum(each => what.of(each)) }

// There's some work, and all of it states this rate.
pub spec fn is_all_at(work: [Pay], rate: LineRate) -> Bool {
  tally(work, :lines) > 0 and tally(work, :lines_not_at(rate)) == 0
}

pub spec fn is_one_rate(a: [Pay], b: [Pay]) -> Bool {
  any rate: LineRate { is_all_at(a, rate) and is_all_at(b, rate) }
}

// `basis` is the work that gives the old rate.
pub spec fn at_old_rate(this: [Pay], basis: [Pay]) -> Int {
  if is_one_rate(basis, this) or tally(basis, :hours) == 0 {
    tally(this, :cents)
  } else {
    pay.rounded(tally(basis, :cents) * tally(this, :hours), tally(basis, :hours))
  }
}

// The cents under Hours for someone who stays.
pub spec fn under_hours(last: [Pay], this: [Pay], basis: [Pay]) -> Int {
  if tally(this, :hours) == tally(last, :hours) { return 0 }
  was_for_hours = tally(last, :hours) != 0 or is_one_rate(last, this)
  at_old_rate(this, basis) - if was_for_hours { tally(last, :cents) } else { 0 }
}

pub spec fn at(work: [Pay], address: Address) -> [Pay] {
  work.filter(each => each.address == address)
}

// Where a mover's old work is looked for.
pub type Reach = same_client | any_client

pub spec fn Reach.joins(self, a: Address, b: Address) -> Bool {
  a.worker == b.worker and a.kind == b.kind and (self is :any_client or a.client == b.client)
}

pub spec fn lost_hours(last: [Pay], this: [Pay], address: Address) -> Bool {
  tally(at(this, address), :hours) < tally(at(last, address), :hours)
}

// The worker's work of the same kind last week, wherever its hours have since fallen.
pub spec fn replaced(last: [Pay], this: [Pay], address: Address, reach: Reach) -> [Pay] {
  last.filter(each => reach.joins(each.address, address) and lost_hours(last, this, each.address))
}

// The work that gives a pair its old rate. `last` and `this` are the whole of both weeks' work.
pub spec fn old_work(last: [Pay], this: [Pay], address: Address) -> [Pay] {
  is_new = tally(at(last, address), :hours) == 0 and tally(at(this, address), :hours) > 0
  nearby = replaced(last, this, address, :same_client)
  anywhere = replaced(last, this, address, :any_client)
  if is_new and tally(nearby, :hours) != 0 {
    nearby
  } else if is_new and tally(anywhere, :hours) != 0 {
    anywhere
  } else {
    at(last, address)
  }
}

pub spec fn under_hours_at(last: [Pay], this: [Pay], address: Address) -> Int {
  opaque
  under_hours(at(last, address), at(this, address), old_work(last, this, address))
}

pub spec fn tally_alike(a: [Pay], b: [Pay]) -> Bool {
  every what: Tally { tally(a, what) == tally(b, what) }
}

pub proof fn one_more_line(lines: [Frozen<Line>], line: Frozen<Line>) {
  spec is_work = line.period is :current and line.hours != 0
  claim work_in(lines + [line])
    == if is_work { work_in(lines) + [pay_of(line.value).put_right()] } else { work_in(lines) }
  claim every what: Tally {
    tally(work_in(lines + [line]), what)
      == tally(work_in(lines), what)
        + if is_work { what.of(pay_of(line.value).put_right()) } else { 0 }
  }

  claim every rate: LineRate {
    0 <= tally(work_in(lines), :lines_not_at(rate)) <= tally(work_in(lines), :lines)
  }
}
