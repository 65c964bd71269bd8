import time { Date }
import ./pairing
import ./pay { Run }
import ./pay_file
import ./samples

fn listed(trail: Trail, cause: Cause?) -> List<Text> {
  pairs = pairing.pair_up(
    samples.last_run([
      "North,Acme,Ann,Basic,,40,15,600",
      "North,Acme,Bo,Basic,,10,15,150",
      "South,Cray,Cy,Basic,,10,20,200",
      "West,Dyne,Di,Basic,,10,20,200",
    ]),
    samples.this_run([
      "North,Bolt,Ann,Basic,,40,15,600",
      "North,Acme,Bo,Basic,,10,16,160",
      "South,Cray,Cy,Basic,,5,20,100",
      "West,Dyne,Di,Basic,,10,20,200",
    ]),
  )
  level = next_level(trail) else panic("the trail isn't full")
  rows(pairs, trail, level, cause).map(row => "{row.key} {share(row.bridge, cause)}")
}

test "the largest change comes first, whether it's up or down" {
  expect listed([], none) == ["south -100.00", "north 10.00", "west 0.00"]
}

test "a cause lists only where it's at work, even if it nets to zero there" {
  expect listed([], :rates) == ["north 10.00"]
  expect listed([], :starters) == []
  expect listed([], :hours) == ["south -100.00", "north 0.00"]
  expect listed(["north"], :hours) == ["acme -600.00", "bolt 600.00"]
  expect listed(["north", "acme"], :hours) == ["ann -600.00"]
  expect listed(["north", "acme", "ann"], :hours) == ["basic -600.00"]
}

// The tests below check the spec's rules against the rows of the files, in a world so small that
// addresses often meet.
type Few = Int where 0 <= it <= 1
type Cents = Int where -60_000 <= it <= 60_000

// How many days before this run the last one was.
table Gap   | days: Int {
  week      | 7
  few_days  | 3
  fortnight | 14
}

type Entry {
  branch: Few,
  client: Few,
  worker: Int where 0 <= it <= 2,
  kind: Few,
  // The line's work_week, in days after the end of its run's week.
  work_day: Int where -15 <= it <= 15,
  has_work_day: Bool,
  quarter_hours: i8,
  rate: Int where 0 <= it <= 3,
  omits_rate: Bool,
  // If this is none, the amount is the hours at the rate, rounded down.
  odd_cents: Cents?,
}

fn Entry.trail(self) -> List<Text> { ["b{@branch}", "c{@client}", "w{@worker}", "k{@kind}"] }

fn Entry.is_correction(self) -> Bool { @has_work_day and not (-7 < @work_day <= 0) }

fn Entry.rate_cents(self) -> Int { 1533 + 101 * @rate }

fn Entry.amount(self) -> Money {
  Money.units(
    if @odd_cents is some(cents) { cents } else { Int(@quarter_hours) * @rate_cents() / 4 }
  )
}

fn Entry.row(self, pay_week: Date) -> Text {
  week = if @has_work_day { days_after(pay_week, @work_day).text() } else { "" }
  hours = Money.units(Int(@quarter_hours) * 25)
  rate = if @omits_rate { "" } else { Money.units(@rate_cents()).text() }
  "{@trail().join(",")},{week},{hours},{rate},{@amount()}"
}

// If the line would be flagged, returns it with its hours × rate as its amount.
fn Entry.put_right(self) -> Entry {
  quarter_cents = Int(@quarter_hours) * @rate_cents()
  due = quarter_cents.sign() * ((quarter_cents.abs() + 2) / 4)
  is_flagged = not @omits_rate and @quarter_hours != 0 and (@amount().units - due).abs() > 1
  if is_flagged { Entry { ..self, odd_cents: due } } else { self }
}

fn days_after(day: Date, days: Int) -> Date { day.plus_days(days) else panic("it's near 2027") }

// A run can't be empty, so each gets a line for nothing, as does each of `also_listed`.
fn run_of(week: Date, entries: [Entry], also_listed: [Int]) -> Run {
  rows = ([9] + also_listed).map(worker => "b9,c9,w{worker},k9,,,,0")
    + entries.map(entry => entry.row(week))
  pay_file.parse("pay.csv", samples.csv_text(week.text(), rows))
}

fn pairs_of(
  last: [Entry],
  this: [Entry],
  gap: Gap = :week,
  also_in_last: [Int] = [],
  also_in_this: [Int] = [],
) -> List<Pair> {
  week = Date.parse(samples.this_week) else panic("it's a date")
  pairing.pair_up(
    run_of(days_after(week, -gap.days), last, also_in_last),
    run_of(week, this, also_in_this),
  )
}

fn every_trail(entries: [Entry]) -> List<List<Text>> {
  var trails: List<List<Text>> = [[]]
  for entry in entries {
    for depth in 1..=4 { trails.push_unique(copy entry.trail()[..depth]) }
  }

  trails
}

fn paid(entries: [Entry], trail: [Text], counts: fn(Entry) -> Bool) -> Money {
  entries
    .filter(entry => entry.trail()[..trail.size] == trail and counts(entry))
    .sum(entry => entry.amount())
}

fn worked(entries: [Entry], trail: [Text]) -> pay.Hours {
  entries
    .filter(entry => entry.trail()[..trail.size] == trail and not entry.is_correction())
    .sum(entry => pay.Hours.units(Int(entry.quarter_hours) * 2500))
}

// Returns the workers who are paid for a week before this one, and those who are paid for this
// week or a later one.
fn on_the_books(last: [Entry], this: [Entry], gap: Gap) -> (List<Int>, List<Int>) {
  var before = List<Int>(), onward = List<Int>()
  for entry in last {
    is_onward = entry.is_correction() and entry.work_day - gap.days > -7
    if is_onward { onward.push(entry.worker) } else { before.push(entry.worker) }
  }

  for entry in this {
    is_before = entry.is_correction() and entry.work_day < 0
    if is_before { before.push(entry.worker) } else { onward.push(entry.worker) }
  }

  (before, onward)
}

test "every level agrees with the files" (last: List<Entry>, this: List<Entry>, gap: Gap) {
  pairs = pairs_of(last, this, gap)
  (before, onward) = on_the_books(last, this, gap)
  for trail in every_trail(last + this) {
    found = total(pairs, trail)
    expect found.last == paid(last, trail, _ => true) and found.this == paid(this, trail, _ => true)
    expect found.last_hours == worked(last, trail) and found.this_hours == worked(this, trail)
    expect Cause.all.sum(cause => found.amount(cause)) == found.this - found.last
    expect found.starters
      == paid(this, trail, entry => not entry.is_correction() and not before.has(entry.worker))
    expect found.leavers
      == -paid(last, trail, entry => not entry.is_correction() and not onward.has(entry.worker))
    expect found.corrections
      == paid(this, trail, entry => entry.is_correction())
        - paid(last, trail, entry => entry.is_correction())

    level = next_level(trail) else continue
    for cause in Cause.all {
      below = rows(pairs, trail, level, cause)
      expect below.sum(row => row.bridge.amount(cause)) == found.amount(cause)
      expect below.all(row => row.bridge == total(pairs, trail + [row.key]))
    }
  }
}

test "pay for other weeks only shows who's on the books" (
  last: List<Entry>,
  this: List<Entry>,
  gap: Gap,
) {
  with_corrections = pairs_of(last, this, gap)
  (before, onward) = on_the_books(last, this, gap)
  without = pairs_of(
    last.filter(entry => not entry.is_correction()),
    this.filter(entry => not entry.is_correction()),
    gap,
    also_in_last: before,
    also_in_this: onward,
  )
  for trail in every_trail(last + this) {
    (a, b) = (total(with_corrections, trail), total(without, trail))
    expect (a.starters, a.leavers, a.hours, a.rates, a.last_hours, a.this_hours)
      == (b.starters, b.leavers, b.hours, b.rates, b.last_hours, b.this_hours)
  }
}

test "mistyped amounts leave Hours as if they'd been right" (last: List<Entry>, this: List<Entry>) {
  as_paid = pairs_of(last, this)
  as_due = pairs_of(last.map(entry => entry.put_right()), this.map(entry => entry.put_right()))
  for trail in every_trail(last + this) {
    expect total(as_paid, trail).hours == total(as_due, trail).hours
  }
}

test "the same lines in another order have no causes" (entries: List<Entry>) {
  for pair in pairs_of(entries, entries.reversed()) {
    expect Cause.all.all(cause => pair.bridge.amount(cause) == 0)
  }
}
