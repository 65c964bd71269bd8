// A slow, plain model of the rules in README.md and NOTES.md. It works in whole cents and quarter
// hours from the drawn entries, and has to share no code with the program.
import ./drawn { Entry, Gap }

pub data Runs { last: List<Entry>, this: List<Entry>, gap: Gap }

// `causes` are in the order of the chart.
pub data Totals { last: Int, this: Int, causes: List<Int>, last_quarters: Int, this_quarters: Int }

// `cause` is a position in the chart, or none for the whole change.
pub fn Totals.share(self, cause: Int?) -> Int {
  if cause is some(at) { @causes[at] } else { @this - @last }
}

pub const cause_titles: List<Text> = ["Starters", "Leavers", "Hours", "Rates", "Corrections"]

pub fn Totals.mostly(self) -> Text {
  way = (@this - @last).sign()
  if way == 0 {
    return if @causes == [0, 0, 0, 0, 0] { "" } else { "Cancels out" }
  }

  var best = 0
  for at, amount in @causes {
    if amount * way > @causes[best] * way { best = at }
  }

  cause_titles[best]
}

// Returns the names of a level's rows, in order.
pub fn Runs.rows(self, trail: [Text], cause: Int?) -> List<Text> {
  if trail.size == 4 { return [] }
  listed = @addresses(trail).filter(address => cause is none or @totals(address).share(cause) != 0)
  Set.of(listed.map(address => address[trail.size]))
    .keys()
    .sorted_by(name => (-@totals(trail + [name]).share(cause).abs(), name[..]))
}

pub fn Runs.totals(self, trail: [Text]) -> Totals {
  (last, this) = (under(@last, trail), under(@this, trail))
  each_pair = @addresses(trail).map(address => @causes_at(address))
  Totals {
    last: cents(last),
    this: cents(this),
    causes: List.filled_by(5, at => each_pair.sum(causes => causes[at])),
    last_quarters: quarters(last),
    this_quarters: quarters(this),
  }
}

fn Runs.addresses(self, trail: [Text]) -> List<List<Text>> {
  Set.of(under(@last + @this, trail).map(entry => entry.trail())).keys()
}

fn Runs.causes_at(self, address: [Text]) -> List<Int> {
  (last, this) = (under(@last, address), under(@this, address))
  corrections = other_weeks(this) - other_weeks(last)
  own_week = cents(this) - cents(last) - corrections
  (before, onward) = drawn.on_the_books(@last, @this, @gap)
  worker = (last + this)[0].worker
  if not before.has(worker) { return [own_week, 0, 0, 0, corrections] }
  if not onward.has(worker) { return [0, own_week, 0, 0, corrections] }

  hours = if quarters(this) == quarters(last) {
    0
  } else if quarters(last) == 0 and not is_one_rate(work(last + this)) {
    at_old_rate(work(this), @old_work(address))
  } else {
    at_old_rate(work(this), @old_work(address)) - due(work(last))
  }

  [0, 0, hours, own_week - hours, corrections]
}

// Returns the lines that give the old rate. For new work, they're the worker's lines of that kind
// where hours were lost, at the same client or else at any.
fn Runs.old_work(self, address: [Text]) -> List<Entry> {
  own = work(under(@last, address))
  if quarters(own) != 0 or quarters(under(@this, address)) <= 0 { return own }

  lost = work(@last).filter(entry => {
    place = entry.trail()
    place[2..] == address[2..] and quarters(under(@this, place)) < quarters(under(@last, place))
  })

  at_client = lost.filter(entry => entry.trail()[1] == address[1])
  if quarters(at_client) != 0 { at_client } else if quarters(lost) != 0 { lost } else { own }
}

fn is_one_rate(entries: [Entry]) -> Bool {
  entries.all(entry => not entry.omits_rate and entry.rate == entries[0].rate)
}

fn at_old_rate(this: [Entry], before: [Entry]) -> Int {
  if (not this.is_empty() and is_one_rate(this + before)) or quarters(before) == 0 {
    return due(this)
  }

  (top, bottom) = (due(before) * quarters(this), quarters(before))
  top.sign() * bottom.sign() * ((2 * top.abs() + bottom.abs()) / (2 * bottom.abs()))
}

fn under(entries: [Entry], trail: [Text]) -> List<Entry> {
  entries.filter(entry => entry.trail()[..trail.size] == trail)
}

fn work(entries: [Entry]) -> List<Entry> {
  entries.filter(entry => not entry.is_correction() and entry.quarter_hours != 0)
}

fn quarters(entries: [Entry]) -> Int { work(entries).sum(entry => Int(entry.quarter_hours)) }

fn cents(entries: [Entry]) -> Int { entries.sum(entry => entry.amount().units) }

fn due(entries: [Entry]) -> Int { cents(entries.map(entry => entry.put_right())) }

fn other_weeks(entries: [Entry]) -> Int { cents(entries.filter(entry => entry.is_correction())) }
