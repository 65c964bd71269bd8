// What must never happen to the figures, proved by comparing two comparisons. Nothing here runs.
part harms_proofs, balance_proofs

import time { Date }
import ./blend { Blend }
import ./books { is_paid_onward, was_paid, was_paid_before }
import ./bridge { Cause }
import ./drill { Figure }
import ./matching { Weeks, weeks_of }
import ./pairing { Pair, Split, pair_up, split_at }
import ./pay { Address, Job, Line, LineRate, Placement, Run }
import ./side { Side }
import ./sums
import ./work { Pay, Tally, own_week, tally, work_in }

// Rule 3 in NOTES.md. The second two runs have the same lines for their own weeks, and show the
// same people on the books, but may have any other pay for other weeks.
pub proof fn other_weeks_change_no_other_cause(
  last: Run,
  this: Run,
  last_2: Run,
  this_2: Run,
  trail: [Text],
  cause: Cause,
) {
  require own_week(last.lines) == own_week(last_2.lines)
  require own_week(this.lines) == own_week(this_2.lines)
  require has_same_people(last, this, last_2, this_2)
  require cause is not :corrections
  claim if pair_up(last, this) returns pairs {
    if pair_up(last_2, this_2) returns pairs_2 {
      Figure.under(cause).within(pairs, trail) == Figure.under(cause).within(pairs_2, trail)
    }
  }

  paid_by_own_week(last.lines)
  paid_by_own_week(this.lines)
  paid_by_own_week(last_2.lines)
  paid_by_own_week(this_2.lines)

  // The rule for a pair reads nothing else, so it's the same at every address.
  prove every address: Address {
    split_at(last, this, address) == split_at(last_2, this_2, address)
  }

  levels_agree(last, this, last_2, this_2, trail, cause)
}

spec fn has_same_people(last: Run, this: Run, last_2: Run, this_2: Run) -> Bool {
  every worker: Text {
    was_paid_before(last, this, worker) == was_paid_before(last_2, this_2, worker)
      and is_paid_onward(last, this, worker) == is_paid_onward(last_2, this_2, worker)
  }
}

// Rule 4, from the files' lines. It leaves out a pair that hours moved into from another rate.
pub proof fn only_what_changed_is_blamed(last: Run, this: Run, address: Address, rate: LineRate) {
  spec before = work.at(work_in(last.lines), address)
  spec after = work.at(work_in(this.lines), address)
  spec split = split_at(last, this, address)
  spec stays =
    was_paid_before(last, this, address.worker) and is_paid_onward(last, this, address.worker)
  claim if tally(before, :hours) == tally(after, :hours) { split.hours == 0 }
  claim if tally(before, :hours) != tally(after, :hours)
      and weeks_of(last.lines, this.lines).moved_in(address, :is_off_rate(rate)) == 0
      and stays
      and (every each in before + after { each.rate == rate }) {
    split.rates == beyond_work(this, address) - beyond_work(last, address)
  }

  claim if not stays { split.rates == 0 }

  if every each in before + after { each.rate == rate } {
    all_at(before, rate)

    // The same goes for this week.
    all_at(after, rate)
    prove work.are_all_at(before, after, rate)
    unfold work.at_own_rate(before, after)
    unfold weeks_of(last.lines, this.lines).under_hours(address)
  }

  if not was_paid(last.lines, address.worker) and not was_paid(this.lines, address.worker) {
    // Someone with only pay for other weeks has nothing to divide in the last run.
    nothing_at(last.lines, address)

    // Nor have they in this one.
    nothing_at(this.lines, address)
  }
}

// What the run's own week paid that wasn't due for hours, which is flat pay and miscalculations.
spec fn beyond_work(run: Run, address: Address) -> Int {
  tally(work.at(own_week(run.lines), address), :cents)
    - tally(work.at(work_in(run.lines), address), :cents)
}

// Rule 6. Hours that all state one rate are left out, since they keep payroll's own rounding.
pub proof fn hours_goes_the_way_of_the_hours(last: Run, this: Run, address: Address) {
  spec before = work.at(work_in(last.lines), address)
  spec after = work.at(work_in(this.lines), address)

  require not has_negative_rate(before), not has_negative_rate(after)
  require tally(before, :hours) != 0
    or weeks_of(last.lines, this.lines).moved_in(address, :cents) >= 0
  require not work.is_one_rate(before, after)

  spec split = split_at(last, this, address)
  claim if tally(after, :hours) > tally(before, :hours) { split.hours >= 0 }
  claim if tally(after, :hours) < tally(before, :hours) { split.hours <= 0 }

  weeks = weeks_of(last.lines, this.lines)
  unfold weeks.under_hours(address)
  own_rate_keeps_order(before, after)
  no_more_moves_than_was_gained(weeks, address)
}

// If no reversal is left at another rate, what was due over the hours is the rate too.
spec fn has_negative_rate(all: [Pay]) -> Bool {
  hours = tally(all, :hours)
  is_plain = tally(work.counted(all), :hours) == hours
  work.has_negative_rate(all) or (is_plain and work.are_opposed(hours, tally(all, :cents)))
}

// Part of rule 7. Whatever is reversed, the rate of a week's work is within those that it states.
pub proof fn a_rate_is_within_those_stated(week: [Pay], lowest: Int, highest: Int) {
  require every each in week { each.rate is some(rate) and lowest <= rate.units <= highest }

  spec hours = tally(work.counted(week), :hours)
  claim min(lowest * hours, highest * hours)
    <= tally(work.counted(week), :worth)
    <= max(lowest * hours, highest * hours)

  one_way_is_within(week, 1, lowest, highest)
  one_way_is_within(week, -1, lowest, highest)
}

// Rule 9. The two lines may be anywhere among the others.
pub proof fn a_reversed_line_leaves_the_rate_alone(
  before: Side,
  after: Side,
  line: Frozen<Line>,
  reversal: Frozen<Line>,
) {
  require is_permutation(after.lines, before.lines + [line, reversal])
  require reversal.day == line.day and reversal.period == line.period and reversal.rate == line.rate
  require reversal.hours.units == -line.hours.units and reversal.amount.units == -line.amount.units
  claim if before.rate() returns was {
    if after.rate() returns now { now == was }
  }

  (shuffled, in_order) = (work_in(after.lines), work_in(before.lines + [line, reversal]))
  prove every what: Tally {
    tally(work.counted(shuffled), what) == tally(work.counted(in_order), what)
  } by {
    order_is_ignored(shuffled, in_order, what)
  }

  all = work_in(before.lines)
  work.one_more_line(before.lines, line)
  work.one_more_line(before.lines + [line], reversal)
  if line.period is :current and line.hours != 0 {
    reversed_line_counts_for_nothing(
      all,
      work.pay_of(line.value).put_right(),
      work.pay_of(reversal.value).put_right(),
    )
  }

  if before.rate() returns was {
    if after.rate() returns now {
      one_blend(now, was, work.counted(shuffled), work.counted(all))
    }
  }
}

// Rule 8, to within two cents a pair.
pub proof fn the_same_hours_cost_the_same(last: Run, this: Run, job: Job) {
  spec weeks = weeks_of(last.lines, this.lines)
  spec pairs = weeks.addresses().filter(address => address.placement().job == job)

  require hours_in(weeks.last, job) == hours_in(weeks.this, job)
  require every address in pairs { not is_left_out(weeks, address) }

  claim pairs.sum(address => split_at(last, this, address).hours).abs() <= 2 * pairs.size

  job_keeps_its_cents(weeks, job)
  filter_sum(
    weeks.addresses(),
    address => address.placement().job == job,
    address => weeks.under_hours(address),
  )
  filter_sum(weeks.addresses(), address => address.placement().job == job, _ => 1)
  prove pairs.sum(address => weeks.under_hours(address)).abs() <= 2 * pairs.size
  is_starter = was_paid(this.lines, job.worker) and not was_paid_before(last, this, job.worker)
  is_leaver = was_paid(last.lines, job.worker) and not is_paid_onward(last, this, job.worker)
  if is_starter or is_leaver {
    prove every address in pairs { split_at(last, this, address).hours == 0 }
  } else {
    sum_same(
      pairs,
      address => split_at(last, this, address).hours,
      address => weeks.under_hours(address),
    )
  }
}

// A move at one stated rate keeps payroll's own rounding, and one at a negative rate keeps rule 6.
spec fn is_left_out(weeks: Weeks, address: Address) -> Bool {
  weeks.moves_at_one_rate(address) or weeks.moved_in(address, :cents) < 0
}

spec fn hours_in(week: [Pay], job: Job) -> Int {
  week.sum(each => if each.address.worker == job.worker and each.address.kind == job.kind {
    each.hours
  } else {
    0
  })
}

// Rule 5. `typed_last` and `typed_this` are the same runs with any number of amounts miscalculated.
pub proof fn miscalculated_amounts_leave_hours_alone(
  last: Run,
  this: Run,
  typed_last: Run,
  typed_this: Run,
  trail: [Text],
) {
  require is_typed_from(typed_last.lines, last.lines), is_typed_from(typed_this.lines, this.lines)
  require typed_this.week == this.week
  claim if pair_up(last, this) returns pairs {
    if pair_up(typed_last, typed_this) returns typed {
      Figure.under(:hours).within(pairs, trail) == Figure.under(:hours).within(typed, trail)
    }
  }

  typing_keeps_the_work(typed_last.lines, last.lines)
  typing_keeps_the_work(typed_this.lines, this.lines)
  typing_keeps_the_people(typed_last.lines, last.lines, this.week)
  typing_keeps_the_people(typed_this.lines, this.lines, this.week)
  typing_keeps_the_people(typed_last.lines + typed_this.lines, last.lines + this.lines, this.week)

  // Hours depends only on the work and on who stays, so it's the same at every address.
  prove every address: Address {
    split_at(last, this, address).hours == split_at(typed_last, typed_this, address).hours
  }

  levels_agree(last, this, typed_last, typed_this, trail, :hours)
}

spec fn is_typed_from(typed: [Frozen<Line>], right: [Frozen<Line>]) -> Bool {
  typed.size == right.size
    and every at in 0..right.size { is_copy_or_miscalculated(typed[at].value, right[at].value) }
}

// A miscalculated amount should be hours × rate, and is more than a cent from it.
spec fn is_copy_or_miscalculated(typed: Line, right: Line) -> Bool {
  is_miscalculated = right.rate is some(rate)
    and right.amount.units == pay.rounded(right.hours.units * rate.units, 1_000_000)
    and (typed.amount.units - right.amount.units).abs() > 1
  typed.address == right.address
    and typed.day == right.day
    and typed.period == right.period
    and typed.hours == right.hours
    and typed.rate == right.rate
    and (typed.amount == right.amount or is_miscalculated)
}
