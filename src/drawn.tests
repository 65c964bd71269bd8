// Pay runs for generated tests, in a world so small that addresses often meet.
import random
import time { Date }
import ./pairing { Pair }
import ./pay { Money, Run }
import ./pay_file
import ./samples

pub type Few = Int where 0 <= it <= 1
pub type Cents = Int where -60_000 <= it <= 60_000

// How many days before this run the last one was.
pub table Gap | days: Int {
  week        | 7
  few_days    | 3
  fortnight   | 14
}

pub data Entry {
  branch: Few,
  client: Int where 0 <= it <= 3,
  worker: Int where 0 <= it <= 2,
  kind: Few,
  // The line's work_week, in days after the end of its run's week.
  work_day: Int where -15 <= it <= 15,
  has_work_day: Bool,
  quarter_hours: i8,
  rate: Int where 0 <= it <= 3,
  omits_rate: Bool,
  // If this is none, the amount is the hours at the rate, rounded down.
  odd_cents: Cents?,
}

pub fn Entry.trail(self) -> List<Text> { ["b{@branch}", "c{@client}", "w{@worker}", "k{@kind}"] }

pub fn Entry.is_correction(self) -> Bool { @has_work_day and not (-7 < @work_day <= 0) }

pub fn Entry.rate_cents(self) -> Int { 1533 + 101 * @rate }

pub fn Entry.amount(self) -> Money {
  Money.units(
    if @odd_cents is some(cents) { cents } else { Int(@quarter_hours) * @rate_cents() / 4 }
  )
}

pub fn Entry.day(self) -> Int {
  if @has_work_day { @work_day } else { 0 }
}

// An i8 has no opposite for -128, which `busy_run` never draws.
pub fn Entry.reversed(self) -> Entry {
  Entry { ..self, quarter_hours: -@quarter_hours, odd_cents: @odd_cents.map(cents => -cents) }
}

fn Entry.row(self, pay_week: Date) -> Text {
  week = if @has_work_day { days_after(pay_week, @work_day).text() } else { "" }
  hours = Money.units(Int(@quarter_hours) * 25)
  rate = if @omits_rate { "" } else { Money.units(@rate_cents()).text() }
  "{@trail().join(",")},{week},{hours},{rate},{@amount()}"
}

// If the line would be miscalculated, returns it with its hours × rate as its amount.
pub fn Entry.put_right(self) -> Entry {
  quarter_cents = Int(@quarter_hours) * @rate_cents()
  due = quarter_cents.sign() * ((quarter_cents.abs() + 2) / 4)
  is_fee = @quarter_hours == 0 and @amount().units.abs() == @rate_cents()
  is_miscalculated = not @omits_rate and not is_fee and (@amount().units - due).abs() > 1
  if is_miscalculated { Entry { ..self, odd_cents: due } } else { self }
}

// Generated entries are mostly odd ones. These are mostly plain work, in few sizes, so that moves,
// equal hours and whole reversals are common. There's always at least one.
pub fn busy_run(edit rng: random.Rng) -> List<Entry> {
  // It takes three clients for several to share the hours that move between clients.
  clients = 2 + rng.below(3)
  var entries = List<Entry>()
  for _ in 0..=rng.below(16) {
    entry = Entry {
      branch: rng.below(2),
      client: rng.below(clients),
      worker: if rng.below(8) == 0 { 2 } else { rng.below(2) },
      kind: if rng.below(5) == 0 { 1 } else { 0 },
      work_day: rng.below(31) - 15,
      has_work_day: rng.below(5) == 0,
      quarter_hours: i8([0, 1, 2, 30, 30, -30, 81, 127][rng.below(8)]),
      rate: if rng.below(2) == 0 { 0 } else { rng.below(4) },
      omits_rate: rng.below(10) == 0,
      odd_cents: none,
    }

    entries.push(match rng.below(6) {
      0 => Entry { ..entry, odd_cents: rng.below(120_001) - 60_000 }
      1 => Entry { ..entry, odd_cents: entry.amount().units + rng.below(7) - 3 }
      else => entry
    })

    // The same line is often paid or reversed again.
    while entry.omits_rate and rng.below(2) == 0 {
      newest = entries[entries.size - 1]
      entries.push(if rng.below(3) == 0 { newest } else { newest.reversed() })
    }
  }

  entries
}

fn days_after(day: Date, days: Int) -> Date { day.plus_days(days) else panic("it's near 2027") }

// A run can't be empty, so this takes at least one entry or other row.
pub fn run_of(days_ago: Int, entries: [Entry], other_rows: [Text] = []) -> Run {
  week = days_after(Date.parse(samples.this_week) else panic("it's a date"), -days_ago)
  rows = other_rows + entries.map(entry => entry.row(week))
  pay_file.parse("pay.csv", samples.csv_text(week.text(), rows))
}

fn lines_for_nothing(workers: [Int]) -> List<Text> {
  workers.map(worker => "b9,c9,w{worker},k9,,,,0")
}

// Each run gets a line for nothing, so that it isn't empty, as does each worker who's also in it.
pub fn pairs_of(
  last: [Entry],
  this: [Entry],
  gap: Gap = :week,
  also_in_last: [Int] = [],
  also_in_this: [Int] = [],
) -> List<Pair> {
  pairing.pair_up(
    run_of(gap.days, last, lines_for_nothing([9] + also_in_last)),
    run_of(0, this, lines_for_nothing([9] + also_in_this)),
  )
}

pub fn every_trail(entries: [Entry]) -> List<List<Text>> {
  var trails: List<List<Text>> = [[]]
  for entry in entries {
    for depth in 1..=4 { trails.push_unique(copy entry.trail()[..depth]) }
  }

  trails
}

// Returns the workers who are paid for a week before this one, and those who are paid for this
// week or a later one.
pub fn on_the_books(last: [Entry], this: [Entry], gap: Gap) -> (List<Int>, List<Int>) {
  var before = List<Int>(), onward = List<Int>()
  for entry in last {
    is_onward = entry.is_correction() and entry.work_day - gap.days > -7
    if is_onward { onward.push(entry.worker) } else { before.push(entry.worker) }
  }

  for entry in this {
    is_before = entry.is_correction() and entry.work_day < 0
    if is_before { before.push(entry.worker) } else { onward.push(entry.worker) }
  }

  (before, onward)
}
