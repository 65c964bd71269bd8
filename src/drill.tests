import ./pairing
import ./samples { earlier_week }

fn listed(trail: Trail, cause: Cause?) -> List<Text> {
  pairs = pairing.pair_up(
    samples.last_run([
      "North,Acme,Ann,Basic,,40,15,600",
      "North,Acme,Bo,Basic,,10,15,150",
      "South,Cray,Cy,Basic,,10,20,200",
      "West,Dyne,Di,Basic,,10,20,200",
    ]),
    samples.this_run([
      "North,Bolt,Ann,Basic,,40,15,600",
      "North,Acme,Bo,Basic,,10,16,160",
      "South,Cray,Cy,Basic,,5,20,100",
      "West,Dyne,Di,Basic,,10,20,200",
    ]),
  )
  level = next_level(trail) else panic("the trail isn't full")
  rows(pairs, trail, level, cause).map(row => "{row.key} {share(row.bridge, cause)}")
}

test "the largest change comes first, whether it's up or down" {
  expect listed([], none) == ["south -100.00", "north 10.00", "west 0.00"]
}

test "a cause lists only where it's at work, even if it nets to zero there" {
  expect listed([], :rates) == ["north 10.00"]
  expect listed([], :starters) == []
  expect listed([], :hours) == ["south -100.00", "north 0.00"]
  expect listed(["north"], :hours) == ["acme -600.00", "bolt 600.00"]
  expect listed(["north", "acme"], :hours) == ["ann -600.00"]
  expect listed(["north", "acme", "ann"], :hours) == ["basic -600.00"]
}

// The tests below check the spec's rules against the rows of the files, in a world so small that
// addresses often meet.
type Few = Int where 0 <= it <= 1

type Entry {
  branch: Few,
  client: Few,
  worker: Int where 0 <= it <= 2,
  kind: Few,
  is_back_pay: Bool,
  quarter_hours: i8,
  rate: Int where 0 <= it <= 3,
  // If this is none, the amount is the hours at the rate, rounded down.
  odd_cents: i16?,
}

fn Entry.trail(self) -> List<Text> { ["b{@branch}", "c{@client}", "w{@worker}", "k{@kind}"] }

fn Entry.rate_cents(self) -> Int { 1533 + 101 * @rate }

fn Entry.amount(self) -> Money {
  Money.units(
    if @odd_cents is some(cents) { Int(cents) } else { Int(@quarter_hours) * @rate_cents() / 4 }
  )
}

fn Entry.row(self) -> Text {
  week = if @is_back_pay { earlier_week } else { "" }
  hours = Money.units(Int(@quarter_hours) * 25)
  "{@trail().join(",")},{week},{hours},{Money.units(@rate_cents())},{@amount()}"
}

// A run can't be empty, so each gets a line for nothing.
fn pairs_of(last: [Entry], this: [Entry]) -> List<Pair> {
  nothing: List<Text> = ["b0,c0,w9,k0,,,,0"]
  pairing.pair_up(
    samples.last_run(nothing + last.map(entry => entry.row())),
    samples.this_run(nothing + this.map(entry => entry.row())),
  )
}

fn every_trail(entries: [Entry]) -> List<List<Text>> {
  var trails: List<List<Text>> = [[]]
  for entry in entries {
    for depth in 1..=4 { trails.push_unique(copy entry.trail()[..depth]) }
  }

  trails
}

fn paid(entries: [Entry], trail: [Text], counts: fn(Entry) -> Bool) -> Money {
  entries
    .filter(entry => entry.trail()[..trail.size] == trail and counts(entry))
    .sum(entry => entry.amount())
}

fn is_new(entry: Entry, other_week: [Entry]) -> Bool {
  not entry.is_back_pay
    and not other_week.any(other => other.worker == entry.worker and not other.is_back_pay)
}

test "every level agrees with the files" (last: List<Entry>, this: List<Entry>) {
  pairs = pairs_of(last, this)
  for trail in every_trail(last + this) {
    found = total(pairs, trail)
    expect found.last == paid(last, trail, _ => true) and found.this == paid(this, trail, _ => true)
    expect Cause.all.sum(cause => found.amount(cause)) == found.this - found.last
    expect found.starters == paid(this, trail, entry => is_new(entry, last))
    expect found.leavers == -paid(last, trail, entry => is_new(entry, this))
    expect found.corrections
      == paid(this, trail, entry => entry.is_back_pay)
        - paid(last, trail, entry => entry.is_back_pay)

    level = next_level(trail) else continue
    for cause in Cause.all {
      below = rows(pairs, trail, level, cause)
      expect below.sum(row => row.bridge.amount(cause)) == found.amount(cause)
      expect below.all(row => row.bridge == total(pairs, trail + [row.key]))
    }
  }
}

test "back pay changes no other cause at any level" (last: List<Entry>, this: List<Entry>) {
  with_back_pay = pairs_of(last, this)
  without = pairs_of(
    last.filter(entry => not entry.is_back_pay),
    this.filter(entry => not entry.is_back_pay),
  )
  for trail in every_trail(last + this) {
    (a, b) = (total(with_back_pay, trail), total(without, trail))
    expect (a.starters, a.leavers, a.hours, a.rates, a.last_hours, a.this_hours)
      == (b.starters, b.leavers, b.hours, b.rates, b.last_hours, b.this_hours)
  }
}

test "the same lines in another order have no causes" (entries: List<Entry>) {
  for pair in pairs_of(entries, entries.reversed()) {
    expect Cause.all.all(cause => pair.bridge.amount(cause) == 0)
  }
}
