// The sentences that say what happened to a pair.
import ./books { Tie }
import ./figures
import ./moves { Move }
import ./pairing { Pair, Sides }
import ./pay { Line, Money }
import ./side { Side }
import ./wording { hour_count, rate_text }

// Says in a sentence or two what happened to a pair. `elsewhere` has the other ends of its move.
pub fn tell(pair: Pair, elsewhere: Sides) -> Text {
  sentences = [
    coming_or_going(pair),
    hours_and_rate(pair),
    moved_hours(pair.move),
    miscalculated_pay("Last week's pay", pair.last),
    miscalculated_pay("This week's pay", pair.this),
    miscalculated_pay("Elsewhere, last week's pay", elsewhere.last),
    miscalculated_pay("Elsewhere, this week's pay", elsewhere.this),
    cancelled_hours(pair),
    from_and_to("Flat pay", pair.last.flat_pay, pair.this.flat_pay),
    from_and_to("Pay for other weeks", pair.last.corrections, pair.this.corrections),
  ]

  sentences.filter(sentence => not sentence.is_empty()).join(" ")
}

fn coming_or_going(pair: Pair) -> Text {
  if pair.tie is some(tie) { return still_on_the_books(tie) }
  match (pair.standing, pair.move?.flow, has_own_week(pair.last), has_own_week(pair.this)) {
    (:starter, _, _, _) => "A starter, with no pay anywhere in the last run for its week."
    (:leaver, _, _, _) => "A leaver, with no pay anywhere in this run for its week."
    (_, some(:inward(_)), _, _) if pair.last.hours == 0 =>
      "Moved here from other work, so not a starter."
    (_, some(:outward(_)), _, _) if pair.this.hours == 0 => "Moved to other work, so not a leaver."
    (_, _, false, true) => "New here, but had other pay last week, so not a starter."
    (_, _, true, false) => "Ended here, but has other pay this week, so not a leaver."
    else => ""
  }
}

fn still_on_the_books(tie: Tie) -> Text {
  match tie {
    :paid_before(line) => "Not a starter, since the files show {other_pay(line.value)}."
    :paid_onward(line) => "Not a leaver, since the files show {other_pay(line.value)}."
  }
}

// The line may be under another client or kind of pay, so this says where to find it.
fn other_pay(line: Line) -> Text {
  day = line.other_week() else panic("a tie is pay for another week")
  "pay for {day} at {line.written.branch} › {line.written.client} › {line.written.kind}"
}

fn has_own_week(side: Side) -> Bool { side.lines.any(line => not line.is_correction()) }

fn hours_and_rate(pair: Pair) -> Text {
  if pair.last.hours == 0 and pair.this.hours == 0 { return "" }
  hours = "Hours {figures.hours(pair.last.hours)} → {figures.hours(pair.this.hours)}"
  match (old_rate(pair), rate_of(pair.this)) {
    (some(before), some(after)) => "{hours}, rate {before} → {after}."
    (some(only), none) | (none, some(only)) if pair.move?.flow is some(:inward(_)) =>
      "{hours}, rate {only}."
    else => "{hours}."
  }
}

// New work has an old rate only if all of its hours moved in.
fn old_rate(pair: Pair) -> Text? {
  if pair.last.hours == 0
      and pair.move?.flow is some(:inward(lot))
      and lot.hours() == pair.this.hours {
    return rate_text(lot.blend)
  }

  rate_of(pair.last)
}

fn moved_hours(move: Move?) -> Text {
  match move?.flow {
    some(:inward(lot)) => "{hour_count(lot.hours())} moved in at {rate_text(lot.blend)}."
    some(:outward(hours)) => "{hour_count(hours)} moved out."
    none => ""
  }
}

// Returns none if there are no hours.
fn rate_of(side: Side) -> Text? { rate_text(try side.quoted_rate()) }

// Says how far over or under the miscalculated lines were, at each rate that they state.
fn miscalculated_pay(what: Str, side: Side) -> Text {
  side.overpaid_by_rate()
    .map((rate, excess) => "{what} at {figures.rate(rate)} {over_or_under(excess)}.")
    .join(" ")
}

fn over_or_under(excess: Money) -> Text {
  if excess == 0 { return "had slips that cancel out" }
  "was {figures.money(excess.abs())} {if excess > 0 { "over" } else { "under" }}"
}

fn cancelled_hours(pair: Pair) -> Text {
  what = "Pay for hours that cancel out"
  (some(last), some(this)) = (pair.last.pay_beyond_net_hours(), pair.this.pay_beyond_net_hours())
    else return "{what} is at a rate that's too high to be real."

  from_and_to(what, last, this)
}

fn from_and_to(what: Str, last: Money, this: Money) -> Text {
  if last == 0 and this == 0 { "" } else { "{what} {figures.money(last)} → {figures.money(this)}." }
}
