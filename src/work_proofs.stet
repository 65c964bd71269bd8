// Why the lines that cancel have no hours and no pay between them.
part of work

pub proof fn what_is_uncancelled(work: [Pay]) {
  claim tally(uncancelled(work), :lines) > 0
    or (tally(work, :hours) == 0 and tally(work, :cents) == 0)
  claim every rate: LineRate {
    0 <= tally(uncancelled(work), :lines_not_at(rate)) <= tally(uncancelled(work), :lines)
  }

  if tally(uncancelled(work), :lines) <= 0 {
    prove every each in work { nets_to_nothing(work, each) } by { one_is_uncancelled(work, each) }
    nothing_in_cancelled(work, work, :hours)
    nothing_in_cancelled(work, work, :cents)
  }
}

pub spec fn nets_to_nothing(work: [Pay], each: Pay) -> Bool {
  each.rate is none and each.hours != 0 and net_hours(work, each) == 0
}

// If a line's copies and reversals leave any hours, one that went that way isn't cancelled.
pub proof fn one_is_uncancelled(work: [Pay], each: Pay) {
  spec net = net_hours(work, each)
  claim if each.rate is none and net != 0 {
    any other in work {
      other.rate is none and not is_cancelled(work, other) and (other.hours < 0) == (net < 0)
    }
  }

  if each.rate is none and net != 0 {
    prove any other in work {
      each.is_copy_or_reversal(other) and are_opposed(other.hours, -net)
    }
  }
}

pub spec fn in_cancelled(work: [Pay], left: [Pay], what: Tally) -> Int {
  left.sum(each => if nets_to_nothing(work, each) { what.of(each) } else { 0 })
}

spec fn in_like(left: [Pay], first: Pay, what: Tally) -> Int {
  left.sum(each => if first.is_copy_or_reversal(each) { what.of(each) } else { 0 })
}

// It takes one line at a time out of `left`, with all of its copies and reversals.
pub proof fn nothing_in_cancelled(work: [Pay], left: [Pay], what: Tally) {
  require what is :hours | :cents
  require every each in left {
    if each.rate is none { net_hours(left, each) == net_hours(work, each) }
  }

  claim in_cancelled(work, left, what) == 0
  decreases left.size

  if left.find_where(each => nets_to_nothing(work, each)) is some(at) {
    first = left[at]
    rest = left.filter(each => not first.is_copy_or_reversal(each))
    prove every each in rest {
      if each.rate is none { net_hours(rest, each) == net_hours(left, each) }
    }

    nothing_in_cancelled(work, rest, what)

    without_its_like(work, left, first, what)
    in_proportion(left, first, what)
  }
}

proof fn without_its_like(work: [Pay], left: [Pay], first: Pay, what: Tally) {
  require every each in left {
    if first.is_copy_or_reversal(each) { nets_to_nothing(work, each) }
  }

  spec rest = left.filter(each => not first.is_copy_or_reversal(each))
  claim in_cancelled(work, left, what)
    == in_cancelled(work, rest, what) + in_like(left, first, what)

  if left.size > 0 { without_its_like(work, left[..left.size - 1], first, what) }
}

proof fn in_proportion(left: [Pay], first: Pay, what: Tally) {
  require first.rate is none, what is :hours | :cents
  claim in_like(left, first, what) * first.hours == net_hours(left, first) * what.of(first)

  if left.size > 0 { in_proportion(left[..left.size - 1], first, what) }
}

// If every reversal is cancelled, the hours don't come to less than nothing.
pub proof fn no_hours_are_owed(work: [Pay], left: [Pay]) {
  require every each in left { each.hours >= 0 or is_cancelled(work, each) }
  require every each in left {
    if each.rate is none { net_hours(left, each) == net_hours(work, each) }
  }

  claim tally(left, :hours) >= 0
  decreases left.size

  if left.find_where(each => each.hours < 0) is some(at) {
    first = left[at]
    rest = left.filter(each => not first.is_copy_or_reversal(each))
    prove every each in rest {
      if each.rate is none { net_hours(rest, each) == net_hours(left, each) }
    }

    no_hours_are_owed(work, rest)
    prove tally(left, :hours) == tally(rest, :hours) + net_hours(left, first)
  }
}
