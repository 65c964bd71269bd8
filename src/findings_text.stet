// What's said of the findings: a level's summary, and each finding's sentence with its evidence.
import ./figures
import ./findings { Evidence, Finding }
import ./pay { Money }
import ./repeats { Copies }
import ./stakes { Stakes }
import ./wording { hour_count, rate_text }

// `count` includes the findings that are ticked.
pub fn summary(count: Size, at_stake: Stakes) -> Text {
  if count == 0 { return "Findings: none" }
  if at_stake.open == 0 { return "Findings: none open, {count.with_commas()} ticked" }
  totals = "{sum_or_nothing(at_stake.over)} over and {sum_or_nothing(at_stake.under)} under"
  "Findings: {at_stake.open.with_commas()} open, {totals}"
}

fn sum_or_nothing(total: Money) -> Text {
  if total == 0 { "nothing" } else { figures.money(total) }
}

pub fn sentence(found: Finding, is_ticked: Bool) -> Text {
  tick = if is_ticked { "✓ " } else { "" }
  "{tick}{found.reason().title} {figures.signed(found.amount)}: {evidence(found.evidence)}."
}

fn evidence(given: Evidence) -> Text {
  match given {
    :paid_twice(repeated) => repeated.map(copies => same_lines(copies)).join("; ")
    :mistyped(numbers) => "{numbered_lines(numbers)} of this run didn't pay hours × rate"
    :rate_jump(from, to) => "the rate went from {rate_text(from)} to {rate_text(to)}"
    :long_week(excess) =>
      "{hour_count(excess.week)} at all clients, and the limit is {figures.hours(excess.limit)}. "
        + "The excess here is {hour_count(excess.hours)} at {rate_text(excess.stint.rate)}"
  }
}

fn same_lines(copies: Copies) -> Text {
  last = if copies.last.is_empty() { "" } else { " and {numbered_lines(copies.last)} of the last" }
  reversed = if copies.reversals == 0 { "" } else { ", with only {copies.reversals} reversed" }
  "{numbered_lines(copies.this)} of this run{last} are the same{reversed}"
}

fn numbered_lines(numbers: [Size]) -> Text {
  final = numbers.last() else panic("evidence has a line")
  if numbers.size == 1 { return "line {final}" }
  "lines {numbers[..numbers.size - 1].map(number => "{number}").join(", ")} and {final}"
}
