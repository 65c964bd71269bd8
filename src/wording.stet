// The names and sentences on the screen.
import time { Date }
import ./blend { Blend }
import ./bridge { Bridge, Cause }
import ./contacts { Contacts }
import ./drill { Level }
import ./figures
import ./findings { Evidence, Finding }
import ./fitting { Piece }
import ./pairing { Pair }
import ./pay { Address, Hours, Line, Money }
import ./repeats { Copies }
import ./stakes { Stakes }

pub fn weeks(last: Date, this: Date) -> Text { "Weeks ending {last} → {this}" }

pub fn gap_warning(last: Date, this: Date) -> Text? {
  days = time.days_between(last, this)
  if days == 7 { none } else { "{days.with_noun("day", "days")} apart!" }
}

// Names the level that has this pair, and is `depth` below the agency.
pub fn heading(pair: Pair, depth: Size, contacts: Contacts) -> List<Piece> {
  var opened: List<Piece> = [:whole("Agency")]
  for level in Level.all[..depth] {
    opened.push(:whole(" › "))
    opened += title(pair, level, contacts)
  }

  opened
}

pub fn hours_worked(total: Bridge) -> Text {
  "Hours {figures.hours(total.last_hours)} → {figures.hours(total.this_hours)}"
}

// Returns the pair's branch, client, worker or kind.
pub fn title(pair: Pair, level: Level, contacts: Contacts) -> List<Piece> {
  line = pair.latest_line()
  written = drill.part(line.written, level)
  match level {
    :branch | :client => [:name(written)]
    :worker if contacts.name(pair.address.worker) is some(name) => [
      :name(name),
      :whole(" ("),
      fitting.detail(written),
      :whole(")"),
    ]
    :worker | :kind => [fitting.detail(written)]
  }
}

pub fn place(written: Address) -> List<Piece> {
  [
    :name(written.branch),
    :whole(" › "),
    :name(written.client),
    :whole(" › "),
    fitting.detail(written.kind),
  ]
}

pub table meaning(cause: Cause?) -> Str {
  none               => "all five causes together"
  some(:starters)    => "paid for this week, and for no earlier one"
  some(:leavers)     => "paid for last week, and not for this week or later"
  some(:hours)       => "more or fewer hours, at last week's rates"
  some(:rates)       => "new rates on this week's hours, and flat pay"
  some(:corrections) => "back pay in this run, less that in the last"
}

pub fn hour_count(hours: Hours) -> Text {
  if hours == 1 { "1 hour" } else { "{figures.hours(hours)} hours" }
}

pub fn rate_text(blend: Blend) -> Text {
  if blend.rates is :steady(rate) { return figures.rate(rate) }
  "about {figures.money(blend.per_hour())}"
}

// `count` includes the findings that are ticked.
pub fn findings_summary(count: Size, at_stake: Stakes) -> Text {
  if count == 0 { return "Findings: none" }
  if at_stake.open == 0 { return "Findings: none open, {count.with_commas()} ticked" }
  totals = "{sum_or_nothing(at_stake.over)} over and {sum_or_nothing(at_stake.under)} under"
  "Findings: {at_stake.open.with_commas()} open, {totals}"
}

fn sum_or_nothing(total: Money) -> Text {
  if total == 0 { "nothing" } else { figures.money(total) }
}

pub fn finding(found: Finding, is_ticked: Bool) -> Text {
  tick = if is_ticked { "✓ " } else { "" }
  "{tick}{found.reason().title} {figures.signed(found.amount)}: {evidence(found.evidence)}."
}

fn evidence(given: Evidence) -> Text {
  match given {
    :paid_twice(repeated) => repeated.map(copies => same_lines(copies)).join("; ")
    :mistyped(numbers) => "{numbered_lines(numbers)} of this run didn't pay hours × rate"
    :rate_jump(from, to) => "the rate went from {rate_text(from)} to {rate_text(to)}"
    :long_week(excess) =>
      "{hour_count(excess.week)} at all clients, and the limit is {figures.hours(excess.limit)}. "
        + "The excess here is {hour_count(excess.hours)} at {rate_text(excess.stint.rate)}"
  }
}

fn same_lines(copies: Copies) -> Text {
  last = if copies.last.is_empty() { "" } else { " and {numbered_lines(copies.last)} of the last" }
  reversed = if copies.reversals == 0 { "" } else { ", with only {copies.reversals} reversed" }
  "{numbered_lines(copies.this)} of this run{last} are the same{reversed}"
}

fn numbered_lines(numbers: [Size]) -> Text {
  final = numbers.last() else panic("evidence has a line")
  if numbers.size == 1 { return "line {final}" }
  "lines {numbers[..numbers.size - 1].map(number => "{number}").join(", ")} and {final}"
}

// Writes a line as a sum, such as "40 h × 15.00 = 600.00".
pub fn sum(line: Line) -> Text {
  amount = figures.money(line.amount)
  if line.hours == 0 and not line.is_miscalculated() { return amount }
  times_rate = if line.rate is some(rate) { " × {figures.rate(rate)}" } else { "" }
  "{figures.hours(line.hours)} h{times_rate} {if line.is_miscalculated() { "≠" } else { "=" }} {amount}"
}

// Returns what's unusual about a line.
pub fn remarks(line: Line) -> List<Text> {
  var found = List<Text>()
  match line.period {
    :current => {}
    :earlier(week) => found.push("back pay for {week}")
    :later(week) => found.push("advance for {week}")
  }

  if line.is_miscalculated() and line.hours_at_rate() is some(expected) {
    found.push("hours × rate is {figures.money(expected)}")
  }

  found
}
