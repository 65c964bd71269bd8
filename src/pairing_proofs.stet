// Why adding up the groups gives the old rate that the rules find in the files.
part of pairing

spec fn fallen_in(groups: [Group], address: Address, reach: Reach, what: Tally) -> Int {
  groups.sum(
    group => if reach.joins(group.key, address)
        and group.value.this.hours < group.value.last.hours {
      tally(work_in(group.value.last.lines), what)
    } else {
      0
    }
  )
}

spec fn Shifts.has_fallen_work_of(self, groups: [Group]) -> Bool {
  every address: Address {
    every reach: Reach {
      every what: Tally {
        tally(@fallen.work_near(address, reach), what) == fallen_in(groups, address, reach, what)
      }
    }
  }
}

// This is `work.old_work`, but with the lines in the order of their groups.
spec fn Shifts.old_work(self, address: Address, sides: Sides) -> [Pay] {
  is_new = sides.last.hours == 0 and sides.this.hours > 0
  nearby = @fallen.work_near(address, :same_client)
  anywhere = @fallen.work_near(address, :any_client)
  if is_new and tally(nearby, :hours) != 0 {
    nearby
  } else if is_new and tally(anywhere, :hours) != 0 {
    anywhere
  } else {
    work_in(sides.last.lines)
  }
}

proof fn work_at(lines: [Frozen<Line>], address: Address) {
  claim own_week(lines_at(lines, address)) == work.at(own_week(lines), address)
  claim work_in(lines_at(lines, address)) == work.at(work_in(lines), address)

  if lines.last() is some(line) {
    before = lines[..lines.size - 1]
    work_at(before, address)
    prove lines == before + [line]
    work.one_more_line(before, line)
    work.one_more_line(lines_at(before, address), line)
  }
}

proof fn work_has_lines(lines: [Frozen<Line>]) {
  claim every each in work_in(lines) { lines.any(line => line.address == each.address) }

  if lines.last() is some(line) {
    before = lines[..lines.size - 1]
    work_has_lines(before)
  }
}

spec fn has_group(groups: [Group], address: Address) -> Bool {
  opaque
  groups.any(group => group.key == address)
}

proof fn sum_by_address(groups: [Group], all: [Pay], counts: fn(Address) -> Bool, what: Tally) {
  require groups.all_distinct(group => group.key)
  claim groups.sum(group => if counts(group.key) {
    tally(work.at(all, group.key), what)
  } else {
    0
  })
    == all.sum(each => if counts(each.address) and has_group(groups, each.address) {
      what.of(each)
    } else {
      0
    })

  if groups.last() is some(group) {
    before = groups[..groups.size - 1]
    sum_by_address(before, all, counts, what)
    filter_sum(all, each => each.address == group.key, each => what.of(each))
    prove not has_group(before, group.key)
    prove every address: Address {
      has_group(groups, address) == (has_group(before, address) or address == group.key)
    }

    prove all.sum(each => if counts(each.address) and has_group(groups, each.address) {
      what.of(each)
    } else {
      0
    })
      == all.sum(each => if counts(each.address) and has_group(before, each.address) {
        what.of(each)
      } else {
        0
      })
        + if counts(group.key) {
          all.sum(each => if each.address == group.key { what.of(each) } else { 0 })
        } else {
          0
        }
  } else {
    prove every address: Address { not has_group(groups, address) }
  }
}

proof fn fallen_is_replaced(
  groups: [Group],
  last: [Frozen<Line>],
  this: [Frozen<Line>],
  address: Address,
  reach: Reach,
  what: Tally,
) {
  require are_groups_of(groups, last, this)

  spec before = work_in(last)
  spec after = work_in(this)
  claim fallen_in(groups, address, reach, what)
    == tally(work.replaced(before, after, address, reach), what)

  prove every group in groups {
    work_in(group.value.last.lines) == work.at(before, group.key)
      and (group.value.this.hours < group.value.last.hours)
        == work.lost_hours(before, after, group.key)
  } by {
    work_at(last, group.key)
    work_at(this, group.key)
  }

  work_has_lines(last)
  prove every each in before { has_group(groups, each.address) }
  sum_by_address(
    groups,
    before,
    other => reach.joins(other, address) and work.lost_hours(before, after, other),
    what,
  )
  filter_sum(
    before,
    each => reach.joins(each.address, address) and work.lost_hours(before, after, each.address),
    each => what.of(each),
  )
}

proof fn group_is_priced_by_the_files(
  groups: [Group],
  at: Int,
  shifts: Shifts,
  last: [Frozen<Line>],
  this: [Frozen<Line>],
) {
  require 0 <= at < groups.size,
    are_groups_of(groups, last, this),
    shifts.has_fallen_work_of(groups)

  spec address = groups[at].key
  spec sides = groups[at].value
  claim own_week(sides.last.lines) == work.at(own_week(last), address)
  claim own_week(sides.this.lines) == work.at(own_week(this), address)
  claim work.under_hours(
    work_in(sides.last.lines),
    work_in(sides.this.lines),
    shifts.old_work(address, sides),
  ) == work.under_hours_at(work_in(last), work_in(this), address)

  work_at(last, address)
  work_at(this, address)
  prove every reach: Reach {
    every what: Tally {
      tally(shifts.fallen.work_near(address, reach), what)
        == tally(work.replaced(work_in(last), work_in(this), address, reach), what)
    }
  } by {
    fallen_is_replaced(groups, last, this, address, reach, what)
  }

  prove work.tally_alike(
    shifts.old_work(address, sides),
    work.old_work(work_in(last), work_in(this), address),
  )
}
