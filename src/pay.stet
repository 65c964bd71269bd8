// What a pay run is made of.
import time { Date }
import unicode

pub type Money = Decimal(2)
pub type Hours = Decimal(4)
pub type Rate = Decimal(4)

// What one line may hold. The limits only keep the sums far from overflowing.
pub type Amount = Money where -1_000_000_000 <= it <= 1_000_000_000
pub type LineHours = Hours where -1_000_000 <= it <= 1_000_000
pub type LineRate = Rate where -1_000_000 <= it <= 1_000_000

// Who was paid, where and for what.
pub data Address { branch: Text, client: Text, worker: Text, kind: Text }

// Returns the form in which addresses are compared, so that "ACME" and "Acme" are one client.
pub fn Address.key(self) -> Address {
  Address {
    branch: unicode.name_key(@branch),
    client: unicode.name_key(@client),
    worker: unicode.name_key(@worker),
    kind: unicode.name_key(@kind),
  }
}

// One worker's pay of one kind. Hours only move within a job.
pub data Job { worker: Text, kind: Text }

// A job at one client, through any of the branches.
pub data Placement { job: Job, client: Text }

pub fn Address.placement(self) -> Placement {
  Placement { job: Job { worker: @worker, kind: @kind }, client: @client }
}

// The parts of an address that have been opened, in the order of the levels. It's empty for the
// whole agency, and a full one leads to a single pair.
pub type Trail = List<Text> where it.size <= 4

pub fn Address.trail(self) -> Trail { [@branch, @client, @worker, @kind] }

// What the claims mean by a level's lines. The code has its own test, `is_within`.
pub spec fn Address.is_under(self, trail: [Text]) -> Bool {
  opaque
  trail.is_prefix_of([@branch, @client, @worker, @kind])
}

pub fn is_within(address: Address, trail: Trail) -> Bool {
  claim result == address.is_under(trail)

  (trail.size < 1 or trail[0] == address.branch)
    and (trail.size < 2 or trail[1] == address.client)
    and (trail.size < 3 or trail[2] == address.worker)
    and (trail.size < 4 or trail[3] == address.kind)
}

// Which week a line pays for, compared with the week of its run.
pub type Period = current | earlier(Date) | later(Date)

// A week is the seven days that end on `pay_week`.
pub fn period_of(worked: Date, pay_week: Date) -> Period {
  claim (result is :earlier(_)) == (worked.day_number() <= pay_week.day_number() - 7)
  claim (result is :later(_)) == (worked.day_number() > pay_week.day_number())
  claim if result is :earlier(day) | :later(day) { day == worked }

  days_before = time.days_between(worked, pay_week)
  if days_before < 0 {
    :later(worked)
  } else if days_before < 7 {
    :current
  } else {
    :earlier(worked)
  }
}

pub data Line {
  // Where the line is in its file, and how it's written there.
  number: Size,
  original: Text,
  written: Address,
  // This is `written.key()`.
  address: Address,
  name: Text,
  phone: Text,
  // The line's work_week, or its run's pay_week if that's blank.
  day: Date,
  period: Period,
  // This is 0 for a flat amount, such as a bonus.
  hours: LineHours,
  rate: LineRate?,
  amount: Amount,
}

// What a line pays, and for when.
pub data Payment { day: Date, hours: LineHours, rate: LineRate?, amount: Amount }

// An exact reversal has the same day and rate, and the opposite hours and amount.
pub fn Payment.reversed(self) -> Payment { Payment { ..self, hours: -@hours, amount: -@amount } }

pub fn Line.payment(self) -> Payment {
  Payment { day: @day, hours: @hours, rate: @rate, amount: @amount }
}

pub fn Line.is_correction(self) -> Bool { @period is not :current }

// Whether the line has hours for its run's own week.
pub fn Line.is_work(self) -> Bool { @period is :current and @hours != 0 }

// Returns a day in the week that the line pays for, if that isn't its run's own.
pub fn Line.other_week(self) -> Date? {
  match @period {
    :current => none
    :earlier(day) | :later(day) => day
  }
}

// The nearest whole number to `top` / `bottom`. A half goes away from zero.
pub spec fn rounded(top: Int, bottom: Int) -> Int {
  if bottom == 0 { return 0 }
  size = (2 * top.abs() + bottom.abs()) / (2 * bottom.abs())
  if (top < 0) == (bottom < 0) { size } else { -size }
}

// `rounded` gives the one number that's within a half of the quotient.
pub proof fn is_rounded(top: Int, bottom: Int, nearest: Int) {
  require bottom > 0
  require if top >= 0 {
    -bottom <= 2 * (top - nearest * bottom) < bottom
  } else {
    -bottom < 2 * (top - nearest * bottom) <= bottom
  }

  claim nearest == rounded(top, bottom)
}

// Returns `value` × `to` / `from`, to the nearest whole number.
pub fn scaled(value: i128, to: i128, from: i128) -> i128? {
  claim if result is some(found) { found == rounded(value * to, from) }

  // Reversals can make `from` negative, and the prover only knows `mul_div` for a positive divisor.
  (top, bottom) = if from < 0 { (-to, -from) } else { (to, from) }
  found = try value.mul_div(top, bottom, :half_up)
  proof is_rounded(value * top, bottom, found)
  found
}

// Returns what `to` hours cost, to the nearest cent, if `from` hours cost `cost`.
pub fn pro_rata(cost: Money, to: Hours, from: Hours) -> Money? {
  claim if result is some(found) { found.units == rounded(cost.units * to.units, from.units) }

  Money.units(try Int.of(try scaled(cost.units, to.units, from.units)))
}

// What the claims take a line to be worth: its hours × rate if it's more than a cent from that.
pub spec fn cents_due(hours: Int, rate: LineRate?, cents: Int) -> Int {
  stated = rate else return cents
  worth = rounded(hours * stated.units, 1_000_000)

  // Without hours, only a rate of 0 or a flat fee is let off. A rate is in hundredths of a cent.
  is_let_off = hours == 0 and (stated == 0 or (100 * cents.abs() - stated.units.abs()).abs() < 100)
  if not is_let_off and (worth - cents).abs() > 1 { worth } else { cents }
}

// Whether the line has no hours, and pays its rate or takes that back. A rate may have a fraction
// of a cent, which payroll can round either way.
fn Line.is_flat_fee(self, rate: LineRate) -> Bool {
  @hours == 0 and (100 * @amount.units.abs() - rate.units.abs()).abs() < 100
}

// Returns what the line's hours come to at its rate, unless it isn't checked against that.
pub fn Line.hours_at_rate(self) -> Money? {
  rate = try @rate
  if (@hours == 0 and rate == 0) or @is_flat_fee(rate) { return none }

  // Each has four places, and a cent has two.
  cents = @hours.units.mul_div(rate.units, 1_000_000, :half_up) else panic("both have a range")
  Money.units(cents)
}

// Whether the line doesn't pay its hours × rate. Payroll systems round in different ways, so it may
// be one cent out. Only the lines that `mistyped.find` picks from these make a finding.
pub fn Line.is_miscalculated(self) -> Bool {
  claim result == (cents_due(@hours.units, @rate, @amount.units) != @amount.units)

  @hours_at_rate() is some(expected) and (expected - @amount).abs() > 0.01
}

// Returns the line's amount, or if that's miscalculated, what it should have been.
pub fn Line.due(self) -> Money {
  claim result.units == cents_due(@hours.units, @rate, @amount.units)

  if @is_miscalculated() and @hours_at_rate() is some(expected) { expected } else { @amount }
}

// `week` is the last day of the week that the run pays for.
pub data Run { file_name: Text, week: Date, lines: List<Frozen<Line>> }
