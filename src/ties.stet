// Finds the pay for other weeks that shows a worker on the books, such as a late timesheet or
// holiday pay in advance.
import time { Date }
import ./bridge { Standing }
import ./pay { Line }

// Why someone who's paid for just one of the runs' own weeks isn't a starter or a leaver.
pub type Tie = paid_before(Frozen<Line>) | paid_onward(Frozen<Line>)

// For each worker, a correction for a week before this one, and one for this week or a later one.
pub type Ties {
  pub readonly before: Map<Text, Frozen<Line>> = Map(),
  pub readonly onward: Map<Text, Frozen<Line>> = Map(),
}

pub spec fn corrects_before(lines: [Frozen<Line>], worker: Text, this_week: Date) -> Bool {
  any line in lines {
    line.address.worker == worker
      and line.period is :earlier(day) | :later(day)
      and day.day_number() <= this_week.day_number() - 7
  }
}

pub spec fn corrects_onward(lines: [Frozen<Line>], worker: Text, this_week: Date) -> Bool {
  any line in lines {
    line.address.worker == worker
      and line.period is :earlier(day) | :later(day)
      and day.day_number() > this_week.day_number() - 7
  }
}

// `lines` are those of both runs.
pub fn Ties.new(lines: [Frozen<Line>], this_week: Date) -> Ties {
  claim every worker: Text {
    result.before.has(worker) == corrects_before(lines, worker, this_week)
  }

  claim every worker: Text {
    result.onward.has(worker) == corrects_onward(lines, worker, this_week)
  }

  var ties = Ties {}
  for line in lines {
    day = line.other_week() else continue

    // The last run's advance may still be for a week before this one, if the runs are far apart.
    if pay.period_of(day, this_week) is :earlier(_) {
      ties.before[line.address.worker] = line
    } else {
      ties.onward[line.address.worker] = line
    }
  }

  ties
}

// `apparent` is the worker's standing by the runs' own weeks alone.
pub fn Ties.find(self, worker: Text, apparent: Standing) -> Tie? {
  match apparent {
    :starter => :paid_before(try @before.get(worker))
    :leaver => :paid_onward(try @onward.get(worker))
    :stayer => none
  }
}
