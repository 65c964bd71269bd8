// Why adding up the groups gives the moves that the rules find in the files.
part of pairing

proof fn work_at(lines: [Frozen<Line>], address: Address) {
  claim own_week(lines_at(lines, address)) == work.at(own_week(lines), address)
  claim work_in(lines_at(lines, address)) == work.at(work_in(lines), address)

  if lines.last() is some(line) {
    before = lines[..lines.size - 1]
    work_at(before, address)
    prove lines == before + [line]
    work.one_more_line(before, line)
    work.one_more_line(lines_at(before, address), line)
  }
}

proof fn work_has_lines(lines: [Frozen<Line>]) {
  claim every each in work_in(lines) { lines.any(line => line.address == each.address) }

  if lines.last() is some(line) {
    before = lines[..lines.size - 1]
    work_has_lines(before)
  }
}

spec fn pooled(groups: [Group], placement: Placement, quantity: Quantity) -> Int {
  groups.sum(group => if group.key.placement() == placement {
    quantity.of_pair(work_in(group.value.last.lines), work_in(group.value.this.lines))
  } else {
    0
  })
}

spec fn is_pooled(pools: Map<Placement, Pool>, groups: [Group], placement: Placement) -> Bool {
  every quantity: Quantity {
    moves.quantity_of(pools.get(placement), quantity)
      == quantity.of_sum(pooled(groups, placement, quantity))
  }
}

proof fn client_is_the_files(
  groups: [Group],
  last: [Frozen<Line>],
  this: [Frozen<Line>],
  placement: Placement,
  quantity: Quantity,
) {
  require are_groups_of(groups, last, this)

  spec weeks = weeks_of(last, this)
  claim quantity.of_sum(pooled(groups, placement, quantity)) == weeks.at_client(placement, quantity)

  prove every group in groups {
    quantity.of_pair(work_in(group.value.last.lines), work_in(group.value.this.lines))
      == weeks.at_pair(group.key, quantity)
  } by {
    work_at(last, group.key)
    work_at(this, group.key)
  }

  work_has_lines(last)

  // So every address that has work in either week has a group.
  work_has_lines(this)
  prove every address: Address {
    weeks.addresses().has(address) or weeks.at_pair(address, quantity) == 0
  } by {
    matching.nothing_at_other_pairs(weeks, address, quantity)
  }

  sums.agree(
    groups,
    group => group.key,
    weeks.addresses(),
    address => address,
    address => if address.placement() == placement { weeks.at_pair(address, quantity) } else { 0 },
  )
}

proof fn job_is_the_files(all: Moves, weeks: Weeks, job: Job, quantity: Quantity) {
  require every placement: Placement {
    if placement.job == job {
      moves.totals(all.at_client.get(placement), quantity) == weeks.near(placement, quantity)
    }
  }

  claim moves.quantity_of(all.across_clients.get(job), quantity)
    == weeks.across_clients(job, quantity)

  clients = all.at_client.entry_list()
  prove every placement: Placement {
    weeks.placements().has(placement) or weeks.unmatched(placement, quantity) == 0
  } by {
    matching.nothing_at_other_clients(weeks, placement, quantity)
  }

  prove every placement: Placement {
    if placement.job == job {
      weeks.unmatched(placement, quantity)
        == quantity.unmatched(moves.totals(all.at_client.get(placement), quantity))
    }
  }

  sums.agree(
    clients,
    client => client.key,
    weeks.placements(),
    placement => placement,
    placement => if placement.job == job { weeks.unmatched(placement, quantity) } else { 0 },
  )
  prove moves.unmatched_in(clients, job, quantity)
    == clients.sum(client => if client.key.job == job {
      weeks.unmatched(client.key, quantity)
    } else {
      0
    })
}

proof fn pools_are_the_files(
  groups: [Group],
  all: Moves,
  last: [Frozen<Line>],
  this: [Frozen<Line>],
  placement: Placement,
  quantity: Quantity,
) {
  require are_groups_of(groups, last, this)
  require every other: Placement {
    if other.job == placement.job { is_pooled(all.at_client, groups, other) }
  }

  spec weeks = weeks_of(last, this)
  claim moves.totals(all.at_client.get(placement), quantity) == weeks.near(placement, quantity)
  claim moves.totals(all.across_clients.get(placement.job), quantity)
    == weeks.far(placement.job, quantity)

  prove every other: Placement {
    every each: Quantity {
      if other.job == placement.job {
        moves.quantity_of(all.at_client.get(other), each) == weeks.at_client(other, each)
      }
    }
  } by {
    client_is_the_files(groups, last, this, other, each)
  }

  job_is_the_files(all, weeks, placement.job, :lost)
  job_is_the_files(all, weeks, placement.job, :gained)
  job_is_the_files(all, weeks, placement.job, quantity)
}
