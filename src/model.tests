// A slow, plain model of the rules in README.md and NOTES.md. It works in whole cents and quarter
// hours from the drawn entries, and has to share no code with the program.
import ./drawn { Entry, Gap }

pub data Runs { last: List<Entry>, this: List<Entry>, gap: Gap }

// `causes` are in the order of the chart.
pub data Totals { last: Int, this: Int, causes: List<Int>, last_quarters: Int, this_quarters: Int }

// `cause` is a position in the chart, or none for the whole change.
pub fn Totals.share(self, cause: Int?) -> Int {
  if cause is some(at) { @causes[at] } else { @this - @last }
}

pub const cause_titles: List<Text> = ["Starters", "Leavers", "Hours", "Rates", "Corrections"]

pub fn Totals.mostly(self) -> Text {
  way = (@this - @last).sign()
  if way == 0 {
    return if @causes == [0, 0, 0, 0, 0] { "" } else { "Cancels out" }
  }

  var best = 0
  for at, amount in @causes {
    if amount * way > @causes[best] * way { best = at }
  }

  cause_titles[best]
}

// Returns the names of a level's rows, in order.
pub fn Runs.rows(self, trail: [Text], cause: Int?) -> List<Text> {
  if trail.size == 4 { return [] }
  listed = @addresses(trail).filter(address => cause is none or @totals(address).share(cause) != 0)
  Set.of(listed.map(address => address[trail.size]))
    .keys()
    .sorted_by(name => (-@totals(trail + [name]).share(cause).abs(), name[..]))
}

pub fn Runs.totals(self, trail: [Text]) -> Totals {
  (last, this) = (under(@last, trail), under(@this, trail))
  each_pair = @addresses(trail).map(address => @causes_at(address))
  Totals {
    last: cents(last),
    this: cents(this),
    causes: List.filled_by(5, at => each_pair.sum(causes => causes[at])),
    last_quarters: quarters(last),
    this_quarters: quarters(this),
  }
}

fn Runs.addresses(self, trail: [Text]) -> List<List<Text>> {
  Set.of(under(@last + @this, trail).map(entry => entry.trail())).keys()
}

fn Runs.causes_at(self, address: [Text]) -> List<Int> {
  (last, this) = (under(@last, address), under(@this, address))
  corrections = other_weeks(this) - other_weeks(last)
  own_week = cents(this) - cents(last) - corrections
  (before, onward) = drawn.on_the_books(@last, @this, @gap)
  worker = (last + this)[0].worker
  if not before.has(worker) { return [own_week, 0, 0, 0, corrections] }
  if not onward.has(worker) { return [0, own_week, 0, 0, corrections] }

  hours = @under_hours(address)
  [0, 0, hours, own_week - hours, corrections]
}

// A pair's change in hours, in ten-thousandths, with its Hours apart from any move, and the lines
// whose rate that's at.
data Shift { client: Text, hours: Int, cents: Int, basis: List<Entry> }

fn Runs.shift_at(self, address: [Text]) -> Shift {
  (last, this) = (work(under(@last, address)), work(under(@this, address)))
  Shift {
    client: address[1],
    hours: (quarters(this) - quarters(last)) * 2500,
    cents: at_own_rate(last, this),
    basis: counted(if quarters(last) == 0 { this } else { last }),
  }
}

fn Runs.under_hours(self, address: [Text]) -> Int {
  own = @shift_at(address)
  if own.hours <= 0 { return own.cents }

  shifts = @addresses([]).filter(other => other[2..] == address[2..]).map(other => @shift_at(other))
  near = shifts.filter(shift => shift.client == own.client)
  far = shifts.group_by(shift => shift.client).values().map(at_client => netted(at_client))
  within = min(lost(near), gained(near))
  across = nearest(min(lost(far), gained(far)) * (gained(near) - within), gained(far))
  moved = nearest((within + across) * own.hours, gained(near))

  givers = fallen(if across > 0 { near + far } else { near })
  (last, this) = (work(under(@last, address)), work(under(@this, address)))
  if is_one_rate(last + this + givers.flat_map(giver => giver.basis)) { return own.cents }
  with_move = nearest((price(near, within) + price(far, across)) * moved, within + across)
    + nearest(own.cents * (own.hours - moved), own.hours)

  // This is rule 6.
  if quarters(last) == 0 or is_negative(last) or is_negative(this) {
    with_move
  } else {
    max(with_move, 0)
  }
}

// It prices so many hours that no rate rounds to nothing.
fn is_negative(week: [Entry]) -> Bool {
  quarters(week) != 0 and at_rate_of(week, 1_000_000_000) < 0
}

// Returns what a client still has to give or take, once its own pairs have been matched.
fn netted(at_client: [Shift]) -> Shift {
  hours = at_client.sum(shift => shift.hours)
  Shift {
    client: at_client[0].client,
    hours,
    cents: price(at_client, hours),
    basis: fallen(at_client).flat_map(shift => shift.basis),
  }
}

fn fallen(shifts: [Shift]) -> List<Shift> { shifts.filter(shift => shift.hours < 0) }

fn lost(shifts: [Shift]) -> Int { shifts.sum(shift => max(-shift.hours, 0)) }

fn gained(shifts: [Shift]) -> Int { shifts.sum(shift => max(shift.hours, 0)) }

fn price(shifts: [Shift], hours: Int) -> Int {
  nearest(fallen(shifts).sum(shift => -shift.cents) * hours, lost(shifts))
}

fn is_one_rate(entries: [Entry]) -> Bool {
  entries.all(entry => not entry.omits_rate and entry.rate == entries[0].rate)
}

// Returns Hours for a pair with this work, apart from any move.
fn at_own_rate(last: [Entry], this: [Entry]) -> Int {
  if quarters(this) == quarters(last) { return 0 }
  if is_one_rate(last + this) { return due(this) - due(last) }
  if quarters(last) == 0 { return for_net_hours(this) }
  if quarters(this) == 0 { return -for_net_hours(last) }
  if (last + this).any(entry => entry.quarter_hours < 0) {
    at_rate_of(last, quarters(this) - quarters(last))
  } else {
    nearest(due(last) * quarters(this), quarters(last)) - due(last)
  }
}

fn for_net_hours(week: [Entry]) -> Int {
  if quarters(counted(week)) == quarters(week) {
    due(week)
  } else {
    at_rate_of(week, quarters(week))
  }
}

// Returns the lines of one week's work that its rate is the average of.
fn counted(week: [Entry]) -> List<Entry> {
  booked = week.filter(entry => net_quarters(week, entry) > 0)
  if booked.is_empty() { week.filter(entry => net_quarters(week, entry) < 0) } else { booked }
}

fn net_quarters(week: [Entry], entry: Entry) -> Int {
  if entry.omits_rate { return entry.quarter_hours }
  quarters(week.filter(other => is_one_rate([entry, other])))
}

fn at_rate_of(week: [Entry], quarter_hours: Int) -> Int {
  quarter_cents = counted(week).sum(entry => if entry.omits_rate {
    4 * entry.amount().units
  } else {
    Int(entry.quarter_hours) * entry.rate_cents()
  })

  nearest(quarter_cents * quarter_hours, 4 * quarters(counted(week)))
}

fn nearest(top: Int, bottom: Int) -> Int {
  if top == 0 { return 0 }
  top.sign() * bottom.sign() * ((2 * top.abs() + bottom.abs()) / (2 * bottom.abs()))
}

fn under(entries: [Entry], trail: [Text]) -> List<Entry> {
  entries.filter(entry => entry.trail()[..trail.size] == trail)
}

// `entries` are from one run. A line that states no rate and its exact reversal cancel.
fn work(entries: [Entry]) -> List<Entry> {
  var left = List<Entry>()
  for entry in entries {
    if entry.is_correction() or entry.quarter_hours == 0 { continue }
    cancelled = left.find_where(other => cancels(entry, other))
    if cancelled is some(at) { left.remove(at) } else { left.push(entry) }
  }

  left
}

fn cancels(a: Entry, b: Entry) -> Bool {
  a.omits_rate
    and b.omits_rate
    and a.trail() == b.trail()
    and a.day() == b.day()
    and Int(a.quarter_hours) + b.quarter_hours == 0
    and a.amount() + b.amount() == 0
}

fn quarters(entries: [Entry]) -> Int { work(entries).sum(entry => Int(entry.quarter_hours)) }

fn cents(entries: [Entry]) -> Int { entries.sum(entry => entry.amount().units) }

fn due(entries: [Entry]) -> Int { cents(entries.map(entry => entry.put_right())) }

fn other_weeks(entries: [Entry]) -> Int { cents(entries.filter(entry => entry.is_correction())) }
