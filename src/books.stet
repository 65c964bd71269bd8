// Decides who is on the books, and so who is a starter or a leaver. Pay for a run's own week shows
// that, and so does pay for another, such as a late timesheet or holiday pay in advance.
import time { Date }
import ./pay { Line, Run }

// A worker's standing with the whole agency, whatever their clients.
pub type Standing = starter | leaver | stayer

// Why someone who's paid for just one of the runs' own weeks isn't a starter or a leaver.
pub type Tie = paid_before(Frozen<Line>) | paid_onward(Frozen<Line>)

// Whom each run pays for its own week, and whom they pay for other weeks.
pub type Books { last_workers: Set<Text>, this_workers: Set<Text>, other_weeks: Ties }

// For each worker, a correction for a week before this one, and one for this week or a later one.
type Ties { before: Map<Text, Frozen<Line>> = Map(), onward: Map<Text, Frozen<Line>> = Map() }

pub spec fn was_paid(lines: [Frozen<Line>], worker: Text) -> Bool {
  any line in lines { line.address.worker == worker and line.period is :current }
}

// Whether either run pays the worker for a week before this one.
pub spec fn was_paid_before(last: Run, this: Run, worker: Text) -> Bool {
  was_paid(last.lines, worker) or corrects_before(last.lines + this.lines, worker, this.week)
}

// Whether either run pays the worker for this week or a later one.
pub spec fn is_paid_onward(last: Run, this: Run, worker: Text) -> Bool {
  was_paid(this.lines, worker) or corrects_onward(last.lines + this.lines, worker, this.week)
}

pub spec fn corrects_before(lines: [Frozen<Line>], worker: Text, this_week: Date) -> Bool {
  any line in lines {
    line.address.worker == worker
      and line.period is :earlier(day) | :later(day)
      and day.day_number() <= this_week.day_number() - 7
  }
}

pub spec fn corrects_onward(lines: [Frozen<Line>], worker: Text, this_week: Date) -> Bool {
  any line in lines {
    line.address.worker == worker
      and line.period is :earlier(day) | :later(day)
      and day.day_number() > this_week.day_number() - 7
  }
}

pub fn Books.new(last: Run, this: Run) -> Books {
  Books {
    last_workers: workers_in(last.lines),
    this_workers: workers_in(this.lines),
    other_weeks: Ties.new(last.lines + this.lines, this.week),
  }
}

pub spec fn Books.stays(self, worker: Text) -> Bool {
  (was_here, is_here) = (@last_workers.has(worker), @this_workers.has(worker))
  was_here == is_here
    or (is_here and @other_weeks.before.has(worker))
    or (was_here and @other_weeks.onward.has(worker))
}

pub fn Books.standing(self, worker: Text) -> (Standing, Tie?) {
  claim (result.0 is :stayer) == @stays(worker)

  apparent = standing_of(@last_workers.has(worker), @this_workers.has(worker))
  tie = @other_weeks.find(worker, apparent)
  (if tie is none { apparent } else { :stayer }, tie)
}

// Someone who has only pay for other weeks is neither a starter nor a leaver.
table standing_of(worked_last_week: Bool, worked_this_week: Bool) -> Standing {
  false | true  => :starter
  true  | false => :leaver
  _     | _     => :stayer
}

// Returns the workers who have a line for the run's own week.
fn workers_in(lines: [Frozen<Line>]) -> Set<Text> {
  claim every worker: Text { result.has(worker) == was_paid(lines, worker) }

  var workers = Set<Text>()
  for line in lines {
    if not line.is_correction() { workers.add(line.address.worker) }
  }

  workers
}

// `lines` are those of both runs.
fn Ties.new(lines: [Frozen<Line>], this_week: Date) -> Ties {
  claim every worker: Text {
    result.before.has(worker) == corrects_before(lines, worker, this_week)
  }

  claim every worker: Text {
    result.onward.has(worker) == corrects_onward(lines, worker, this_week)
  }

  var ties = Ties {}
  for line in lines {
    day = line.other_week() else continue

    // The last run's advance may still be for a week before this one, if the runs are far apart.
    if pay.period_of(day, this_week) is :earlier(_) {
      ties.before[line.address.worker] = line
    } else {
      ties.onward[line.address.worker] = line
    }
  }

  ties
}

// `apparent` is the worker's standing by the runs' own weeks alone.
fn Ties.find(self, worker: Text, apparent: Standing) -> Tie? {
  match apparent {
    :starter => :paid_before(try @before.get(worker))
    :leaver => :paid_onward(try @onward.get(worker))
    :stayer => none
  }
}
