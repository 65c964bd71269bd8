// The names and sentences on the screen.
import time { Date }
import ./blend { Blend }
import ./books { Tie }
import ./bridge { Bridge, Cause }
import ./contacts { Contacts }
import ./drill { Level }
import ./figures
import ./findings { Evidence, Finding }
import ./fitting { Piece }
import ./moves { Move }
import ./pairing { Pair, Sides }
import ./pay { Address, Hours, Line, Money }
import ./repeats { Copies }
import ./side { Side }
import ./stakes { Stakes }

pub fn weeks(last: Date, this: Date) -> Text { "Weeks ending {last} → {this}" }

pub fn gap_warning(last: Date, this: Date) -> Text? {
  days = time.days_between(last, this)
  if days == 7 { none } else { "{days.with_noun("day", "days")} apart!" }
}

// Names the level that has this pair, and is `depth` below the agency.
pub fn heading(pair: Pair, depth: Size, contacts: Contacts) -> List<Piece> {
  var opened: List<Piece> = [:whole("Agency")]
  for level in Level.all[..depth] {
    opened.push(:whole(" › "))
    opened += title(pair, level, contacts)
  }

  opened
}

pub fn hours_worked(total: Bridge) -> Text {
  "Hours {figures.hours(total.last_hours)} → {figures.hours(total.this_hours)}"
}

// Returns the pair's branch, client, worker or kind.
pub fn title(pair: Pair, level: Level, contacts: Contacts) -> List<Piece> {
  line = pair.latest_line()
  written = drill.part(line.written, level)
  match level {
    :branch | :client => [:name(written)]
    :worker if contacts.name(pair.address.worker) is some(name) => [
      :name(name),
      :whole(" ("),
      fitting.detail(written),
      :whole(")"),
    ]
    :worker | :kind => [fitting.detail(written)]
  }
}

pub fn place(written: Address) -> List<Piece> {
  [
    :name(written.branch),
    :whole(" › "),
    :name(written.client),
    :whole(" › "),
    fitting.detail(written.kind),
  ]
}

pub table meaning(cause: Cause?) -> Str {
  none               => "all five causes together"
  some(:starters)    => "paid for this week, and for no earlier one"
  some(:leavers)     => "paid for last week, and not for this week or later"
  some(:hours)       => "more or fewer hours, at last week's rates"
  some(:rates)       => "new rates on this week's hours, and flat pay"
  some(:corrections) => "back pay in this run, less that in the last"
}

// Says in a sentence or two what happened to a pair. `elsewhere` has the other ends of its move.
pub fn story(pair: Pair, elsewhere: Sides) -> Text {
  sentences = [
    coming_or_going(pair),
    hours_and_rate(pair),
    moved_hours(pair.move),
    miscalculated_pay("Last week's pay", pair.last),
    miscalculated_pay("This week's pay", pair.this),
    miscalculated_pay("Elsewhere, last week's pay", elsewhere.last),
    miscalculated_pay("Elsewhere, this week's pay", elsewhere.this),
    cancelled_hours(pair),
    from_and_to("Flat pay", pair.last.flat_pay, pair.this.flat_pay),
    from_and_to("Pay for other weeks", pair.last.corrections, pair.this.corrections),
  ]

  sentences.filter(sentence => not sentence.is_empty()).join(" ")
}

fn coming_or_going(pair: Pair) -> Text {
  if pair.tie is some(tie) { return still_on_the_books(tie) }
  match (pair.standing, pair.move?.flow, has_own_week(pair.last), has_own_week(pair.this)) {
    (:starter, _, _, _) => "A starter, with no pay anywhere in the last run for its week."
    (:leaver, _, _, _) => "A leaver, with no pay anywhere in this run for its week."
    (_, some(:inward(_)), _, _) if pair.last.hours == 0 =>
      "Moved here from other work, so not a starter."
    (_, some(:outward(_)), _, _) if pair.this.hours == 0 => "Moved to other work, so not a leaver."
    (_, _, false, true) => "New here, but had other pay last week, so not a starter."
    (_, _, true, false) => "Ended here, but has other pay this week, so not a leaver."
    else => ""
  }
}

fn still_on_the_books(tie: Tie) -> Text {
  match tie {
    :paid_before(line) => "Not a starter, since the files show {other_pay(line.value)}."
    :paid_onward(line) => "Not a leaver, since the files show {other_pay(line.value)}."
  }
}

// The line may be under another client or kind of pay, so this says where to find it.
fn other_pay(line: Line) -> Text {
  day = line.other_week() else panic("a tie is pay for another week")
  "pay for {day} at {line.written.branch} › {line.written.client} › {line.written.kind}"
}

fn has_own_week(side: Side) -> Bool { side.lines.any(line => not line.is_correction()) }

fn hours_and_rate(pair: Pair) -> Text {
  if pair.last.hours == 0 and pair.this.hours == 0 { return "" }
  hours = "Hours {figures.hours(pair.last.hours)} → {figures.hours(pair.this.hours)}"
  match (old_rate(pair), rate_of(pair.this)) {
    (some(before), some(after)) => "{hours}, rate {before} → {after}."
    (some(only), none) | (none, some(only)) if pair.move?.flow is some(:inward(_)) =>
      "{hours}, rate {only}."
    else => "{hours}."
  }
}

// New work has an old rate only if all of its hours moved in.
fn old_rate(pair: Pair) -> Text? {
  if pair.last.hours == 0
      and pair.move?.flow is some(:inward(lot))
      and lot.hours() == pair.this.hours {
    return rate_text(lot.blend)
  }

  rate_of(pair.last)
}

fn moved_hours(move: Move?) -> Text {
  match move?.flow {
    some(:inward(lot)) => "{count_of(lot.hours())} moved in at {rate_text(lot.blend)}."
    some(:outward(hours)) => "{count_of(hours)} moved out."
    none => ""
  }
}

fn count_of(hours: Hours) -> Text {
  if hours == 1 { "1 hour" } else { "{figures.hours(hours)} hours" }
}

// Returns none if there are no hours.
fn rate_of(side: Side) -> Text? { rate_text(try side.quoted_rate()) }

fn rate_text(blend: Blend) -> Text {
  if blend.rates is :steady(rate) { return figures.rate(rate) }
  "about {figures.money(blend.per_hour())}"
}

// Says how far over or under the miscalculated lines were, at each rate that they state.
fn miscalculated_pay(what: Str, side: Side) -> Text {
  side.overpaid_by_rate()
    .map((rate, excess) => "{what} at {figures.rate(rate)} {over_or_under(excess)}.")
    .join(" ")
}

fn over_or_under(excess: Money) -> Text {
  if excess == 0 { return "had slips that cancel out" }
  "was {figures.money(excess.abs())} {if excess > 0 { "over" } else { "under" }}"
}

fn cancelled_hours(pair: Pair) -> Text {
  what = "Pay for hours that cancel out"
  (some(last), some(this)) = (pair.last.pay_beyond_net_hours(), pair.this.pay_beyond_net_hours())
    else return "{what} is at a rate that's too high to be real."

  from_and_to(what, last, this)
}

fn from_and_to(what: Str, last: Money, this: Money) -> Text {
  if last == 0 and this == 0 { "" } else { "{what} {figures.money(last)} → {figures.money(this)}." }
}

// `count` includes the findings that are ticked.
pub fn findings_summary(count: Size, at_stake: Stakes) -> Text {
  if count == 0 { return "Findings: none" }
  if at_stake.open == 0 { return "Findings: none open, {count.with_commas()} ticked" }
  totals = "{sum_or_nothing(at_stake.over)} over and {sum_or_nothing(at_stake.under)} under"
  "Findings: {at_stake.open.with_commas()} open, {totals}"
}

fn sum_or_nothing(total: Money) -> Text {
  if total == 0 { "nothing" } else { figures.money(total) }
}

pub fn finding(found: Finding, is_ticked: Bool) -> Text {
  tick = if is_ticked { "✓ " } else { "" }
  "{tick}{found.reason().title} {figures.signed(found.amount)}: {evidence(found.evidence)}."
}

fn evidence(given: Evidence) -> Text {
  match given {
    :paid_twice(repeated) => repeated.map(copies => same_lines(copies)).join("; ")
    :mistyped(numbers) => "{numbered_lines(numbers)} of this run didn't pay hours × rate"
    :rate_jump(from, to) => "the rate went from {rate_text(from)} to {rate_text(to)}"
    :long_week(excess) =>
      "{count_of(excess.week)} at all clients, and the limit is {figures.hours(excess.limit)}. "
        + "The excess here is {count_of(excess.hours)} at {rate_text(excess.stint.rate)}"
  }
}

fn same_lines(copies: Copies) -> Text {
  last = if copies.last.is_empty() { "" } else { " and {numbered_lines(copies.last)} of the last" }
  reversed = if copies.reversals == 0 { "" } else { ", with only {copies.reversals} reversed" }
  "{numbered_lines(copies.this)} of this run{last} are the same{reversed}"
}

fn numbered_lines(numbers: [Size]) -> Text {
  final = numbers.last() else panic("evidence has a line")
  if numbers.size == 1 { return "line {final}" }
  "lines {numbers[..numbers.size - 1].map(number => "{number}").join(", ")} and {final}"
}

// Writes a line as a sum, such as "40 h × 15.00 = 600.00".
pub fn sum(line: Line) -> Text {
  amount = figures.money(line.amount)
  if line.hours == 0 and not line.is_miscalculated() { return amount }
  times_rate = if line.rate is some(rate) { " × {figures.rate(rate)}" } else { "" }
  "{figures.hours(line.hours)} h{times_rate} {if line.is_miscalculated() { "≠" } else { "=" }} {amount}"
}

// Returns what's unusual about a line.
pub fn remarks(line: Line) -> List<Text> {
  var found = List<Text>()
  match line.period {
    :current => {}
    :earlier(week) => found.push("back pay for {week}")
    :later(week) => found.push("advance for {week}")
  }

  if line.is_miscalculated() and line.hours_at_rate() is some(expected) {
    found.push("hours × rate is {figures.money(expected)}")
  }

  found
}
