// Puts figures into words, for the screen and the report.
import time { Date }
import ./blend { Blend }
import ./bridge { Bridge, Cause }
import ./figures
import ./pay { Hours, Line }

pub fn weeks(last: Date, this: Date) -> Text { "Weeks ending {last} → {this}" }

pub fn gap_warning(last: Date, this: Date) -> Text? {
  days = time.days_between(last, this)
  if days == 7 { none } else { "{days.with_noun("day", "days")} apart!" }
}

pub fn hours_worked(total: Bridge) -> Text {
  "Hours {figures.hours(total.last_hours)} → {figures.hours(total.this_hours)}"
}

pub table meaning(cause: Cause?) -> Str {
  none               => "all five causes together"
  some(:starters)    => "paid for this week, and for no earlier one"
  some(:leavers)     => "paid for last week, and not for this week or later"
  some(:hours)       => "more or fewer hours, at last week's rates"
  some(:rates)       => "new rates on this week's hours, and flat pay"
  some(:corrections) => "back pay in this run, less that in the last"
}

pub fn hour_count(hours: Hours) -> Text {
  if hours == 1 { "1 hour" } else { "{figures.hours(hours)} hours" }
}

pub fn rate_text(blend: Blend) -> Text {
  if blend.rates is :steady(rate) { return figures.rate(rate) }
  "about {figures.money(blend.per_hour())}"
}

// Writes a line as a sum, such as "40 h × 15.00 = 600.00".
pub fn sum(line: Line) -> Text {
  amount = figures.money(line.amount)
  if line.hours == 0 and not line.is_miscalculated() { return amount }
  times_rate = if line.rate is some(rate) { " × {figures.rate(rate)}" } else { "" }
  "{figures.hours(line.hours)} h{times_rate} {if line.is_miscalculated() { "≠" } else { "=" }} {amount}"
}

// Returns what's unusual about a line.
pub fn remarks(line: Line) -> List<Text> {
  var found = List<Text>()
  match line.period {
    :current => {}
    :earlier(week) => found.push("back pay for {week}")
    :later(week) => found.push("advance for {week}")
  }

  if line.is_miscalculated() and line.hours_at_rate() is some(expected) {
    found.push("hours × rate is {figures.money(expected)}")
  }

  found
}
