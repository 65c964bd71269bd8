// A slow, plain model of the findings, from README.md and NOTES.md. It works in whole cents and
// quarter hours, and has to share no code with the program.
import random
import time { Date }
import ./pay { Money, Run }
import ./pay_file
import ./samples

// `address` has the branch, client, worker and kind. `day` is in days after this run's pay_week.
pub data Row { address: List<Text>, day: Int, quarters: Int, rate: Int?, cents: Int }

pub data Runs { last: List<Row>, this: List<Row>, max_hours: Int }

// `reason` is a position in `reason_titles`.
pub data Found { address: List<Text>, reason: Int, cents: Int }

pub const reason_titles: List<Text> = ["Paid twice", "Mistyped", "Rate jump", "Long week"]

pub fn Runs.findings(self) -> List<Found> {
  var found = List<Found>()
  for address in @addresses() {
    stakes = [@paid_twice(address), @mistyped(address), @jump(address), @long_week(address)]
    for reason, stake in stakes {
      if stake is some(cents) { found.push(Found { address, reason, cents }) }
    }
  }

  found.sorted_by(each => (-each.cents.abs(), each.address[2][..], each.address[..], each.reason))
}

fn Runs.addresses(self) -> List<List<Text>> { Set.of(@this.map(row => row.address)).keys() }

// Returns the pair's rows in this run, once those that are paid twice have been taken out.
pub fn Runs.kept(self, address: [Text]) -> List<Row> {
  (both, this) = (@last + @this, at(@this, address))
  var kept = copy this
  for row in Set.of(this.filter(each => each.cents > 0)) {
    left = both.count(each => each == row) - both.count(each => each == row.reversed())
    for _ in 0..min(left - 1, this.count(each => each == row)) {
      kept.remove(kept.find(row) else panic("this run has it"))
    }
  }

  kept
}

fn Runs.paid_twice(self, address: [Text]) -> Int? {
  cents = paid(at(@this, address)) - paid(@kept(address))
  if cents == 0 { none } else { cents }
}

fn Runs.mistyped(self, address: [Text]) -> Int? {
  // Reversals are set against this run's own rows first, and then against the last run's.
  var counted = @kept(address), unreversed = not_cancelled(at(@last, address))
  for row in not_cancelled(@kept(address)) {
    if unreversed.find(row.reversed()) is some(other) {
      unreversed.remove(other)
      counted.remove(counted.find(row) else panic("this run has it"))
    }
  }

  errors = counted.map(row => row.cents - row.due()).filter(error => error != 0)
  if errors.is_empty() { none } else { errors.sum() }
}

fn Runs.jump(self, address: [Text]) -> Int? {
  (last, this) = (@last_work(address), @this_work(address))
  if quarters(last) <= 0 or quarters(this) <= 0 { return none }
  (from, to) = (rate_of(last), rate_of(this))
  change = to.worth * from.quarters - from.worth * to.quarters
  if from.worth <= 0 or 4 * change.abs() <= from.worth * to.quarters { return none }
  to.price(quarters(this)) - from.price(quarters(this))
}

fn Runs.long_week(self, address: [Text]) -> Int? {
  own = quarters(@this_work(address))
  job = @addresses().filter(other => other[2..] == address[2..])
  ahead = job.filter(other => (-quarters(@this_work(other)), other[..]) < (-own, address))
  excess = job.sum(other => quarters(@this_work(other))) - 4 * @max_hours
  share = min(own, excess - ahead.sum(other => quarters(@this_work(other))))
  if share <= 0 { return none }
  rate_of(if @jump(address) is none { @this_work(address) } else { @last_work(address) })
    .price(share)
}

pub fn Runs.last_work(self, address: [Text]) -> List<Row> { work(at(@last, address), -7) }

pub fn Runs.this_work(self, address: [Text]) -> List<Row> { work(@kept(address), 0) }

pub fn Row.due(self) -> Int {
  rate = @rate else return @cents
  worth = nearest(@quarters * rate, 4)
  is_checked = @quarters != 0 or not [0, @cents, -@cents].has(rate)
  if is_checked and (worth - @cents).abs() > 1 { worth } else { @cents }
}

// `worth` is in quarters of a cent.
data Average { worth: Int, quarters: Int }

fn Average.price(self, quarter_hours: Int) -> Int { nearest(@worth * quarter_hours, 4 * @quarters) }

fn rate_of(week: [Row]) -> Average {
  booked = week.filter(row => if row.rate is none {
    row.quarters > 0
  } else {
    quarters(week.filter(other => other.rate == row.rate)) > 0
  })

  Average {
    worth: booked.sum(row => if row.rate is some(rate) {
      row.quarters * rate
    } else {
      4 * row.cents
    }),
    quarters: quarters(booked),
  }
}

fn nearest(top: Int, bottom: Int) -> Int { top.sign() * ((2 * top.abs() + bottom) / (2 * bottom)) }

pub fn at(rows: [Row], address: [Text]) -> List<Row> { rows.filter(row => row.address == address) }

// A row that states no rate and its exact reversal cancel.
fn work(rows: [Row], week: Int) -> List<Row> {
  worked = rows.filter(row => week - 7 < row.day <= week and row.quarters != 0)
  worked.filter(row => row.rate is not none) + not_cancelled(worked.filter(row => row.rate is none))
}

// Takes out each row that has an exact reversal, along with that reversal.
pub fn not_cancelled(rows: [Row]) -> List<Row> {
  var left = List<Row>()
  for row in rows {
    if left.find(row.reversed()) is some(other) { left.remove(other) } else { left.push(row) }
  }

  left
}

pub fn Row.reversed(self) -> Row { Row { ..self, quarters: -@quarters, cents: -@cents } }

pub fn quarters(rows: [Row]) -> Int { rows.sum(row => row.quarters) }

pub fn paid(rows: [Row]) -> Int { rows.sum(row => row.cents) }

// Draws runs in which copies, reversals, ties and changes of just a quarter are all common.
pub fn drawn_runs(edit rng: random.Rng) -> Runs {
  last = drawn_rows(edit rng, -7, [])
  this = drawn_rows(edit rng, 0, last)
  Runs { last, this, max_hours: [1, 30, 40, 60][rng.below(4)] }
}

fn drawn_rows(edit rng: random.Rng, week: Int, earlier: [Row]) -> List<Row> {
  var rows = List<Row>()
  for _ in 0..=rng.below(14) {
    fresh = drawn_row(edit rng, week)
    old_row = rng.choice(earlier + rows) else fresh
    rows.push(match rng.below(8) {
      0 | 1 => old_row
      2 => old_row.reversed()
      3 | 4 => Row { ..fresh, address: old_row.address }
      else => fresh
    })
  }

  rows
}

fn drawn_row(edit rng: random.Rng, week: Int) -> Row {
  kind = if rng.below(5) == 0 { 1 } else { 0 }
  quarter_hours = [0, 1, 33, 120, 160, 160, 281, -33][rng.below(8)]
  rate = [1600, 1600, 1600, 2000, 2001, 1200, 1199, 5133, 0, -1500][rng.below(10)]
  error = [0, 0, 0, 0, 0, 1, -1, 2, -18_000, 18_000, rate, -rate][rng.below(12)]
  Row {
    address: ["b{rng.below(2)}", "c{rng.below(2)}", "w{rng.below(2)}", "k{kind}"],
    day: week + [0, 0, 0, 0, 0, -1, -6, -7, 7][rng.below(9)],
    quarters: quarter_hours,
    rate: if rng.below(4) == 0 { none } else { rate },
    cents: quarter_hours * rate / 4 + error,
  }
}

pub fn Runs.last_run(self) -> Run { run_of(@last, -7) }

pub fn Runs.this_run(self) -> Run { run_of(@this, 0) }

// Every second row that's for the pay_week itself leaves its day blank.
fn run_of(rows: [Row], week: Int) -> Run {
  var texts = List<Text>()
  for index, row in rows {
    day = if row.day == week and index % 2 == 0 { "" } else { date(row.day) }
    rate = if row.rate is some(cents) { Money.units(cents).text() } else { "" }
    hours = Money.units(row.quarters * 25)
    texts.push("{row.address.join(",")},{day},{hours},{rate},{Money.units(row.cents)}")
  }

  pay_file.parse("pay.csv", samples.csv_text(date(week), texts))
}

fn date(day: Int) -> Text {
  week = Date.parse(samples.this_week) else panic("it's a date")
  (week.plus_days(day) else panic("it's near 2027")).text()
}
