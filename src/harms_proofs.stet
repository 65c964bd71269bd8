// The lemmas that carry a fact about each address up to every level.
part of harms

proof fn paid_by_own_week(lines: [Frozen<Line>]) {
  claim every worker: Text {
    was_paid(lines, worker) == own_week(lines).any(each => each.address.worker == worker)
  }
}

proof fn all_at(all: [Pay], rate: LineRate) {
  require every each in all { each.rate == rate }
  claim all.size == 0 or work.is_all_at(all, rate)
}

// At a rate that isn't negative, rounding never makes more hours cost less.
proof fn scaling_keeps_order(cents: Int, from: Int, to: Int) {
  require (from > 0 and cents >= 0) or (from < 0 and cents <= 0)

  spec scaled = pay.rounded(cents * to, from)
  claim if to >= from { scaled >= cents } else { scaled <= cents }
  claim if to >= 0 { scaled >= 0 } else { scaled <= 0 }
}

proof fn own_rate_keeps_order(before: [Pay], after: [Pay]) {
  require not has_negative_rate(before), not has_negative_rate(after)
  require not work.is_one_rate(before, after)

  spec change = tally(after, :hours) - tally(before, :hours)
  claim if change >= 0 {
    work.at_own_rate(before, after) >= 0
  } else {
    work.at_own_rate(before, after) <= 0
  }

  unfold work.at_own_rate(before, after)
  all_counts(before)
  all_counts(after)
  work.what_is_uncancelled(before)
  work.what_is_uncancelled(after)
  if tally(before, :hours) != 0 {
    rate_keeps_order(before, change)
    if tally(work.uncancelled(before), :reversals) <= 0 {
      scaling_keeps_order(tally(before, :cents), tally(before, :hours), tally(after, :hours))
    }
  }
}

proof fn rate_keeps_order(all: [Pay], hours: Int) {
  require tally(all, :hours) != 0, not has_negative_rate(all)
  claim if hours >= 0 { work.at_rate_of(all, hours) >= 0 } else { work.at_rate_of(all, hours) <= 0 }
}

// With no reversal, or just one stated rate, all of the hours count toward the rate.
proof fn all_counts(all: [Pay]) {
  spec is_plain = tally(all, :hours) == 0 or tally(work.counted(all), :hours) == tally(all, :hours)
  claim if tally(work.uncancelled(all), :reversals) <= 0 { is_plain } by {
    prove every each in all { each.hours >= 0 or work.is_cancelled(all, each) }
    prove every each in all { counts_or_cancels(all, each, is_booked: true) } by {
      work.one_is_uncancelled(all, each)
    }

    one_way_counts(all, is_booked: true)
    work.no_hours_are_owed(all, all)
  }

  claim every rate: LineRate {
    if work.is_all_at(all, rate) { is_plain }
  } by {
    one_rate_counts(all, rate)
  }
}

proof fn one_rate_counts(all: [Pay], rate: LineRate) {
  require work.is_all_at(all, rate)
  claim tally(all, :hours) == 0 or tally(work.counted(all), :hours) == tally(all, :hours)

  prove every each in all { each.rate == rate or work.is_cancelled(all, each) }
  prove every each in all { each.rate == rate or work.nets_to_nothing(all, each) } by {
    work.one_is_uncancelled(all, each)
  }

  work.nothing_in_cancelled(all, all, :hours)
  sums.difference(
    all,
    each => Tally.hours_at(rate).of(each),
    each => Tally.hours.of(each),
    each => if work.nets_to_nothing(all, each) { each.hours } else { 0 },
  )
  prove tally(all, :hours_at(rate)) == tally(all, :hours)
  if tally(all, :hours) != 0 { one_way_counts(all, is_booked: tally(all, :hours) > 0) }
}

spec fn is_left(all: [Pay], each: Pay, is_booked: Bool) -> Bool {
  if is_booked { work.net_hours(all, each) > 0 } else { work.net_hours(all, each) < 0 }
}

// Adds up those of `lines` whose hours in `all` are still booked, or those that are still reversed.
spec fn left_in(all: [Pay], lines: [Pay], is_booked: Bool, what: Tally) -> Int {
  lines.sum(each => if is_left(all, each, is_booked) { what.of(each) } else { 0 })
}

proof fn what_counts(all: [Pay], what: Tally) {
  claim tally(work.counted(all), what)
    == left_in(all, all, left_in(all, all, true, :hours) > 0, what)

  prove tally(all.filter(each => work.net_hours(all, each) > 0), :hours)
    == left_in(all, all, true, :hours)
}

spec fn counts_or_cancels(all: [Pay], each: Pay, is_booked: Bool) -> Bool {
  each.hours == 0 or work.nets_to_nothing(all, each) or is_left(all, each, is_booked)
}

proof fn one_way_counts(all: [Pay], is_booked: Bool) {
  require every each in all { counts_or_cancels(all, each, is_booked) }
  claim left_in(all, all, is_booked, :hours) == tally(all, :hours)
  claim left_in(all, all, not is_booked, :hours) == 0
  claim tally(work.counted(all), :hours)
    == if is_booked and tally(all, :hours) <= 0 { 0 } else { tally(all, :hours) }

  work.nothing_in_cancelled(all, all, :hours)
  prove left_in(all, all, is_booked, :hours) + work.in_cancelled(all, all, :hours)
    == tally(all, :hours)
  what_counts(all, :hours)
}

// `way` is 1 for the hours that are still booked, and -1 for the reversals that are left.
proof fn one_way_is_within(week: [Pay], way: Int, lowest: Int, highest: Int) {
  require way == 1 or way == -1
  require every each in week { each.rate is some(rate) and lowest <= rate.units <= highest }

  spec left = week.filter(each => way * work.net_hours(week, each) > 0)
  claim way * lowest * tally(left, :hours)
    <= way * tally(left, :worth)
    <= way * highest * tally(left, :hours)

  rates = sums.distinct(left.map(each => each.rate))
  prove every each in week {
    rates.has(each.rate) == (way * work.net_hours(week, each) > 0)
  }

  rates_are_within(week, rates, way, lowest, highest)
}

spec fn at_rates(week: [Pay], rates: [LineRate?]) -> [Pay] {
  week.filter(each => rates.has(each.rate))
}

proof fn rates_are_within(week: [Pay], rates: [LineRate?], way: Int, lowest: Int, highest: Int) {
  require way == 1 or way == -1, rates.all_distinct(rate => rate)
  require every stated in rates {
    stated is some(rate)
      and lowest <= rate.units <= highest
      and way * tally(week, :hours_at(rate)) > 0
  }

  spec left = at_rates(week, rates)
  claim way * lowest * tally(left, :hours)
    <= way * tally(left, :worth)
    <= way * highest * tally(left, :hours)

  if rates.size > 0 and rates[rates.size - 1] is some(rate) {
    before = rates[..rates.size - 1]
    rates_are_within(week, before, way, lowest, highest)
    one_more_rate(week, before, rates, rate)
    hours = tally(week, :hours_at(rate))
    prove way * lowest * hours <= way * rate.units * hours <= way * highest * hours
  }
}

proof fn one_more_rate(week: [Pay], before: [LineRate?], rates: [LineRate?], rate: LineRate) {
  require not before.has(rate)
  require every each in week {
    rates.has(each.rate) == (before.has(each.rate) or each.rate == rate)
  }

  spec hours = tally(week, :hours_at(rate))
  claim tally(at_rates(week, rates), :hours) == tally(at_rates(week, before), :hours) + hours
  claim tally(at_rates(week, rates), :worth)
    == tally(at_rates(week, before), :worth) + rate.units * hours

  if week.size > 0 { one_more_rate(week[..week.size - 1], before, rates, rate) }
}

spec fn have_one_average(a: [Pay], b: [Pay]) -> Bool {
  tally(a, :hours) == tally(b, :hours)
    and tally(a, :worth) == tally(b, :worth)
    and every rate: LineRate {
      (tally(a, :lines_not_at(rate)) == 0) == (tally(b, :lines_not_at(rate)) == 0)
    }
}

proof fn one_blend(first: Blend, second: Blend, a: [Pay], b: [Pay]) {
  require first.is_of(a), second.is_of(b), have_one_average(a, b)
  claim first == second
}

proof fn order_is_ignored(a: [Pay], b: [Pay], what: Tally) {
  require is_permutation(a, b)
  claim tally(work.counted(a), what) == tally(work.counted(b), what)

  prove every each: Pay { work.net_hours(a, each) == work.net_hours(b, each) }
  prove left_in(a, a, true, :hours) == left_in(b, b, true, :hours)
  prove left_in(a, a, true, what) == left_in(b, b, true, what)
  prove left_in(a, a, false, what) == left_in(b, b, false, what)

  // Both lists count the same side, booked or reversed.
  what_counts(a, what)
  what_counts(b, what)
}

spec fn are_opposite(each: Pay, other: Pay) -> Bool {
  other.day == each.day
    and other.rate == each.rate
    and other.hours == -each.hours
    and other.cents == -each.cents
}

proof fn two_more_left(all: [Pay], each: Pay, opposite: Pay, is_booked: Bool, what: Tally) {
  require are_opposite(each, opposite)

  spec more = all + [each, opposite]
  spec (now, was) = (left_in(more, more, is_booked, what), left_in(all, all, is_booked, what))
  claim if what is :hours | :worth { now == was }
  claim if what is :lines_not_at(_) { (now == 0) == (was == 0) }

  prove every other: Pay { work.net_hours(more, other) == work.net_hours(all, other) }
  net = work.net_hours(all, each)
  prove work.net_hours(all, opposite) == net
  prove left_in(more, all, is_booked, what) == was
  prove now
    == was + if is_left(all, each, is_booked) { what.of(each) + what.of(opposite) } else { 0 }

  // If the two lines count, so did another at their rate.
  prove net == 0 or any other in all {
    other.rate == each.rate and work.net_hours(all, other) == net
  }
}

proof fn reversed_line_counts_for_nothing(all: [Pay], each: Pay, opposite: Pay) {
  require are_opposite(each, opposite)

  spec more = all + [each, opposite]
  claim have_one_average(work.counted(more), work.counted(all))

  two_more_left(all, each, opposite, true, :hours)
  is_booked = left_in(all, all, true, :hours) > 0
  prove every what: Tally {
    (now, was) = (tally(work.counted(more), what), tally(work.counted(all), what))
    (what is not :hours | :worth or now == was)
      and (what is not :lines_not_at(_) or (now == 0) == (was == 0))
  } by {
    two_more_left(all, each, opposite, is_booked, what)

    // The two lines don't change which side counts.
    what_counts(all, what)
    what_counts(more, what)
  }
}

proof fn no_more_moves_than_was_gained(weeks: Weeks, address: Address) {
  spec gain = weeks.at_pair(address, :gained)
  claim weeks.moved_in(address, :lost) <= gain

  near = weeks.near(address.placement(), :lost)
  far = weeks.far(address.placement().job, :lost)
  prove every placement: Placement {
    weeks.unmatched(placement, :lost) >= 0 and weeks.unmatched(placement, :gained) >= 0
  }

  within = min(near.lost, near.gained)
  across = pay.rounded(min(far.lost, far.gained) * (near.gained - within), far.gained)
  share_fits(within + across, gain, near.gained)
}

proof fn share_fits(part: Int, hours: Int, whole: Int) {
  require 0 <= part <= whole, hours >= 0
  claim 0 <= pay.rounded(part * hours, whole) <= hours
}

proof fn typing_keeps_the_work(typed: [Frozen<Line>], right: [Frozen<Line>]) {
  require is_typed_from(typed, right)
  claim work_in(typed) == work_in(right)

  if right.size > 0 {
    end = right.size - 1
    typing_keeps_the_work(typed[..end], right[..end])
    work.one_more_line(typed[..end], typed[end])
    work.one_more_line(right[..end], right[end])
  }
}

proof fn typing_keeps_the_people(typed: [Frozen<Line>], right: [Frozen<Line>], week: Date) {
  require is_typed_from(typed, right)
  claim every worker: Text {
    was_paid(typed, worker) == was_paid(right, worker)
      and books.corrects_before(typed, worker, week) == books.corrects_before(right, worker, week)
      and books.corrects_onward(typed, worker, week) == books.corrects_onward(right, worker, week)
  }
}

spec fn cents_of(split: Split, cause: Cause) -> Int {
  match cause {
    :starters => split.starters
    :leavers => split.leavers
    :hours => split.hours
    :rates => split.rates
    :corrections => 0
  }
}

// If a cause is the same at every address, it's the same at every level, though the two
// comparisons may not have the same pairs.
proof fn levels_agree(last: Run, this: Run, last_2: Run, this_2: Run, trail: [Text], cause: Cause) {
  require cause is not :corrections
  require every address: Address {
    cents_of(split_at(last, this, address), cause)
      == cents_of(split_at(last_2, this_2, address), cause)
  }

  claim if pair_up(last, this) returns pairs {
    if pair_up(last_2, this_2) returns pairs_2 {
      Figure.under(cause).within(pairs, trail) == Figure.under(cause).within(pairs_2, trail)
    }
  }

  if pair_up(last, this) returns pairs {
    if pair_up(last_2, this_2) returns pairs_2 {
      prove every address: Address {
        has_pair(pairs, address) or cents_at(last, this, trail, cause, address) == 0
      } by {
        nothing_without_lines(last, this, address)
      }

      prove every address: Address {
        has_pair(pairs_2, address) or cents_at(last, this, trail, cause, address) == 0
      } by {
        nothing_without_lines(last_2, this_2, address)
      }

      sum_over_other(pairs, pairs_2, address => cents_at(last, this, trail, cause, address))
      prove Figure.under(cause).within(pairs, trail)
        == pairs.sum(pair => cents_at(last, this, trail, cause, pair.address))
      prove Figure.under(cause).within(pairs_2, trail)
        == pairs_2.sum(pair => cents_at(last, this, trail, cause, pair.address))
      prove pairs_2.sum(pair => if has_pair(pairs, pair.address) {
        cents_at(last, this, trail, cause, pair.address)
      } else {
        0
      }) == pairs_2.sum(pair => cents_at(last, this, trail, cause, pair.address))
    }
  }
}

spec fn cents_at(last: Run, this: Run, trail: [Text], cause: Cause, address: Address) -> Int {
  if address.is_under(trail) { cents_of(split_at(last, this, address), cause) } else { 0 }
}

proof fn nothing_without_lines(last: Run, this: Run, address: Address) {
  claim pairing.has_line(last.lines, this.lines, address)
    or split_at(last, this, address) == Split { starters: 0, leavers: 0, hours: 0, rates: 0 }

  if not pairing.has_line(last.lines, this.lines, address) {
    // Neither run has anything there.
    nothing_at(last.lines, address)

    // So the hours are equal, and there's no change to divide.
    nothing_at(this.lines, address)
  }
}

proof fn nothing_at(lines: [Frozen<Line>], address: Address) {
  require every line in lines { line.address != address or line.period is not :current }
  claim work.at(own_week(lines), address) == [] and work.at(work_in(lines), address) == []

  if lines.last() is some(line) {
    before = lines[..lines.size - 1]
    nothing_at(before, address)
  }
}

spec fn has_pair(pairs: [Pair], address: Address) -> Bool {
  pairs.any(pair => pair.address == address)
}

proof fn sum_over_other(a: [Pair], b: [Pair], cents: fn(Address) -> Int) {
  require a.all_distinct(pair => pair.address), b.all_distinct(pair => pair.address)
  require every pair in a { has_pair(b, pair.address) or cents(pair.address) == 0 }
  claim a.sum(pair => cents(pair.address))
    == b.sum(pair => if has_pair(a, pair.address) { cents(pair.address) } else { 0 })

  if a.last() is some(newest) {
    before = a[..a.size - 1]
    sum_over_other(before, b, cents)
    sum_of_one(b, newest.address, cents(newest.address))
    prove not has_pair(before, newest.address)
    prove every address: Address {
      has_pair(a, address) == (has_pair(before, address) or address == newest.address)
    }
  }
}

proof fn sum_of_one(pairs: [Pair], address: Address, cents: Int) {
  require pairs.all_distinct(pair => pair.address)
  claim pairs.sum(pair => if pair.address == address { cents } else { 0 })
    == if has_pair(pairs, address) { cents } else { 0 }

  if pairs.size > 0 { sum_of_one(pairs[..pairs.size - 1], address, cents) }
}
