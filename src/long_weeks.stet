// Finds the hours that take a worker's week over the limit.
import ./blend { Blend }
import ./pairing { Pair }
import ./pay { Hours }

pub type Limit = Hours where it >= 0

pub const usual_limit: Limit = 60

// A pair's net hours for this run's own week, and their rate. `pair` is a position.
pub data Stint { pair: Size, hours: Hours, rate: Blend }

// `hours` is the stint's share of what the worker's `week` has beyond the limit.
pub data Excess { stint: Stint, hours: Hours, week: Hours, limit: Limit }

pub fn find(stints: [Stint], pairs: [Pair], limit: Limit) -> List<Excess> {
  by_job = stints.group_by(stint => pairs[stint.pair].address.placement().job)
  var found = List<Excess>()
  for _, of_job in by_job {
    if of_job.sum(stint => stint.hours) <= limit { continue }
    longest_first = of_job.sorted_by(stint => {
      address = pairs[stint.pair].address
      (-stint.hours, address.branch[..], address.client[..])
    })

    found += share_out(longest_first, limit)
  }

  found
}

// Takes the excess from each stint in turn.
fn share_out(stints: [Stint], limit: Limit) -> List<Excess> {
  spec total = stints.sum(stint => stint.hours.units)

  // The shares come to just the excess, and none is more than its own pair's hours.
  claim result.sum(excess => excess.hours.units) == max(total - limit.units, 0)
  claim every excess in result {
    0 < excess.hours <= excess.stint.hours and stints.has(excess.stint)
  }

  week = stints.sum(stint => stint.hours)
  var found = List<Excess>(), left = week - limit
  for at, stint in stints {
    invariant found.sum(excess => excess.hours.units) + left.units == total - limit.units
    invariant left >= 0 or found.is_empty()
    invariant left <= 0
      or left.units <= total - limit.units - stints[..at].sum(each => each.hours.units)

    hours = min(left, stint.hours)
    if hours > 0 {
      found.push(Excess { stint, hours, week, limit })
      left -= hours
    }
  }

  found
}
