// A slow, plain model of the rules in README.md and NOTES.md. It works in whole cents and quarter
// hours from the drawn entries, and has to share no code with the program.
import ./drawn { Entry, Gap }

pub data Runs { last: List<Entry>, this: List<Entry>, gap: Gap }

// `causes` are in the order of the chart.
pub data Totals { last: Int, this: Int, causes: List<Int>, last_quarters: Int, this_quarters: Int }

// `cause` is a position in the chart, or none for the whole change.
pub fn Totals.share(self, cause: Int?) -> Int {
  if cause is some(at) { @causes[at] } else { @this - @last }
}

pub const cause_titles: List<Text> = ["Starters", "Leavers", "Hours", "Rates", "Corrections"]

pub fn Totals.mostly(self) -> Text {
  way = (@this - @last).sign()
  if way == 0 {
    return if @causes == [0, 0, 0, 0, 0] { "" } else { "Cancels out" }
  }

  var best = 0
  for at, amount in @causes {
    if amount * way > @causes[best] * way { best = at }
  }

  cause_titles[best]
}

// Returns the names of a level's rows, in order.
pub fn Runs.rows(self, trail: [Text], cause: Int?) -> List<Text> {
  if trail.size == 4 { return [] }
  listed = @addresses(trail).filter(address => cause is none or @totals(address).share(cause) != 0)
  Set.of(listed.map(address => address[trail.size]))
    .keys()
    .sorted_by(name => (-@totals(trail + [name]).share(cause).abs(), name[..]))
}

pub fn Runs.totals(self, trail: [Text]) -> Totals {
  (last, this) = (under(@last, trail), under(@this, trail))
  each_pair = @addresses(trail).map(address => @causes_at(address))
  Totals {
    last: cents(last),
    this: cents(this),
    causes: List.filled_by(5, at => each_pair.sum(causes => causes[at])),
    last_quarters: quarters(last),
    this_quarters: quarters(this),
  }
}

fn Runs.addresses(self, trail: [Text]) -> List<List<Text>> {
  Set.of(under(@last + @this, trail).map(entry => entry.trail())).keys()
}

fn Runs.causes_at(self, address: [Text]) -> List<Int> {
  (last, this) = (under(@last, address), under(@this, address))
  corrections = other_weeks(this) - other_weeks(last)
  own_week = cents(this) - cents(last) - corrections
  (before, onward) = drawn.on_the_books(@last, @this, @gap)
  worker = (last + this)[0].worker
  if not before.has(worker) { return [own_week, 0, 0, 0, corrections] }
  if not onward.has(worker) { return [0, own_week, 0, 0, corrections] }

  basis = @old_work(address)
  hours = if quarters(last) == 0
      and quarters(basis) != 0
      and not is_one_rate(work(last + this) + basis) {
    at_rate_of(basis, quarters(this))
  } else {
    at_own_rate(work(last), work(this))
  }

  [0, 0, hours, own_week - hours, corrections]
}

// Returns the lines that give the old rate. For new work, they're the worker's lines of that kind
// where hours were lost, at the same client or else at any.
fn Runs.old_work(self, address: [Text]) -> List<Entry> {
  own = work(under(@last, address))
  if quarters(own) != 0 or quarters(under(@this, address)) <= 0 { return own }

  lost = work(@last).filter(entry => {
    place = entry.trail()
    place[2..] == address[2..] and quarters(under(@this, place)) < quarters(under(@last, place))
  })

  at_client = lost.filter(entry => entry.trail()[1] == address[1])
  if quarters(at_client) != 0 { at_client } else if quarters(lost) != 0 { lost } else { own }
}

fn is_one_rate(entries: [Entry]) -> Bool {
  entries.all(entry => not entry.omits_rate and entry.rate == entries[0].rate)
}

// Returns Hours for a pair with this work, apart from any move.
fn at_own_rate(last: [Entry], this: [Entry]) -> Int {
  if quarters(this) == quarters(last) { return 0 }
  if is_one_rate(last + this) { return due(this) - due(last) }
  if quarters(last) == 0 { return for_net_hours(this) }
  if quarters(this) == 0 { return -for_net_hours(last) }
  if (last + this).any(entry => entry.quarter_hours < 0) {
    at_rate_of(last, quarters(this) - quarters(last))
  } else {
    nearest(due(last) * quarters(this), quarters(last)) - due(last)
  }
}

fn for_net_hours(week: [Entry]) -> Int {
  if quarters(counted(week)) == quarters(week) {
    due(week)
  } else {
    at_rate_of(week, quarters(week))
  }
}

// Returns the lines of one week's work that its rate is the average of.
fn counted(week: [Entry]) -> List<Entry> {
  booked = week.filter(entry => net_quarters(week, entry) > 0)
  if booked.is_empty() { week.filter(entry => net_quarters(week, entry) < 0) } else { booked }
}

fn net_quarters(week: [Entry], entry: Entry) -> Int {
  if entry.omits_rate { return entry.quarter_hours }
  quarters(week.filter(other => is_one_rate([entry, other])))
}

fn at_rate_of(week: [Entry], quarter_hours: Int) -> Int {
  quarter_cents = counted(week).sum(entry => if entry.omits_rate {
    4 * entry.amount().units
  } else {
    Int(entry.quarter_hours) * entry.rate_cents()
  })

  nearest(quarter_cents * quarter_hours, 4 * quarters(counted(week)))
}

fn nearest(top: Int, bottom: Int) -> Int {
  top.sign() * bottom.sign() * ((2 * top.abs() + bottom.abs()) / (2 * bottom.abs()))
}

fn under(entries: [Entry], trail: [Text]) -> List<Entry> {
  entries.filter(entry => entry.trail()[..trail.size] == trail)
}

fn work(entries: [Entry]) -> List<Entry> {
  entries.filter(entry => not entry.is_correction() and entry.quarter_hours != 0)
}

fn quarters(entries: [Entry]) -> Int { work(entries).sum(entry => Int(entry.quarter_hours)) }

fn cents(entries: [Entry]) -> Int { entries.sum(entry => entry.amount().units) }

fn due(entries: [Entry]) -> Int { cents(entries.map(entry => entry.put_right())) }

fn other_weeks(entries: [Entry]) -> Int { cents(entries.filter(entry => entry.is_correction())) }
