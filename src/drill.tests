import random
import ./drawn { Entry, Gap, every_trail, on_the_books, pairs_of }
import ./model
import ./pairing
import ./samples

fn listed(trail: Trail, cause: Cause?) -> List<Text> {
  pairs = pairing.pair_up(
    samples.last_run([
      "North,Acme,Ann,Basic,,40,15,600",
      "North,Acme,Bo,Basic,,10,15,150",
      "South,Cray,Cy,Basic,,10,20,200",
      "West,Dyne,Di,Basic,,10,20,200",
    ]),
    samples.this_run([
      "North,Bolt,Ann,Basic,,40,15,600",
      "North,Acme,Bo,Basic,,10,16,160",
      "South,Cray,Cy,Basic,,5,20,100",
      "West,Dyne,Di,Basic,,10,20,200",
    ]),
  )
  level = next_level(trail) else panic("the trail isn't full")
  rows(pairs, trail, level, cause).map(row => "{row.key} {share(row.bridge, cause)}")
}

test "the largest change comes first, whether it's up or down" {
  expect listed([], none) == ["south -100.00", "north 10.00", "west 0.00"]
}

test "a cause lists only where it's at work, even if it nets to zero there" {
  expect listed([], :rates) == ["north 10.00"]
  expect listed([], :starters) == []
  expect listed([], :hours) == ["south -100.00", "north 0.00"]
  expect listed(["north"], :hours) == ["acme -600.00", "bolt 600.00"]
  expect listed(["north", "acme"], :hours) == ["ann -600.00"]
  expect listed(["north", "acme", "ann"], :hours) == ["basic -600.00"]
}

// The tests below check the spec's rules against the rows of the files.
fn paid(entries: [Entry], trail: [Text], counts: fn(Entry) -> Bool) -> Money {
  entries
    .filter(entry => entry.trail()[..trail.size] == trail and counts(entry))
    .sum(entry => entry.amount())
}

fn worked(entries: [Entry], trail: [Text]) -> pay.Hours {
  entries
    .filter(entry => entry.trail()[..trail.size] == trail and not entry.is_correction())
    .sum(entry => pay.Hours.units(Int(entry.quarter_hours) * 2500))
}

test "every level agrees with the files" (last: List<Entry>, this: List<Entry>, gap: Gap) {
  pairs = pairs_of(last, this, gap)
  (before, onward) = on_the_books(last, this, gap)
  for trail in every_trail(last + this) {
    found = total(pairs, trail)
    expect found.last == paid(last, trail, _ => true) and found.this == paid(this, trail, _ => true)
    expect found.last_hours == worked(last, trail) and found.this_hours == worked(this, trail)
    expect Cause.all.sum(cause => found.amount(cause)) == found.this - found.last
    expect found.starters
      == paid(this, trail, entry => not entry.is_correction() and not before.has(entry.worker))
    expect found.leavers
      == -paid(last, trail, entry => not entry.is_correction() and not onward.has(entry.worker))
    expect found.corrections
      == paid(this, trail, entry => entry.is_correction())
        - paid(last, trail, entry => entry.is_correction())

    level = next_level(trail) else continue
    for cause in Cause.all {
      below = rows(pairs, trail, level, cause)
      expect below.sum(row => row.bridge.amount(cause)) == found.amount(cause)
      expect below.all(row => row.bridge == total(pairs, trail + [row.key]))
    }
  }
}

test "pay for other weeks only shows who's on the books" (
  last: List<Entry>,
  this: List<Entry>,
  gap: Gap,
) {
  with_corrections = pairs_of(last, this, gap)
  (before, onward) = on_the_books(last, this, gap)
  without = pairs_of(
    last.filter(entry => not entry.is_correction()),
    this.filter(entry => not entry.is_correction()),
    gap,
    also_in_last: before,
    also_in_this: onward,
  )
  for trail in every_trail(last + this) {
    (a, b) = (total(with_corrections, trail), total(without, trail))
    expect (a.starters, a.leavers, a.hours, a.rates, a.last_hours, a.this_hours)
      == (b.starters, b.leavers, b.hours, b.rates, b.last_hours, b.this_hours)
  }
}

test "miscalculated amounts leave Hours as if they'd been right" (
  last: List<Entry>,
  this: List<Entry>,
) {
  as_paid = pairs_of(last, this)
  as_due = pairs_of(last.map(entry => entry.put_right()), this.map(entry => entry.put_right()))
  for trail in every_trail(last + this) {
    expect total(as_paid, trail).hours == total(as_due, trail).hours
  }
}

test "the same lines in another order have no causes" (entries: List<Entry>) {
  for pair in pairs_of(entries, entries.reversed()) {
    expect Cause.all.all(cause => pair.bridge.amount(cause) == 0)
  }
}

fn expect_model_agrees(runs: model.Runs) {
  pairs = pairs_of(runs.last, runs.this, runs.gap)
  for trail in every_trail(runs.last + runs.this) {
    found = total(pairs, trail)
    expect runs.totals(trail) == model.Totals {
      last: found.last.units,
      this: found.this.units,
      causes: Cause.all.map(cause => found.amount(cause).units),
      last_quarters: found.last_hours.units / 2500,
      this_quarters: found.this_hours.units / 2500,
    }
  }
}

test "every cause at every level is the plain model's" (runs: model.Runs) {
  expect_model_agrees(runs)
}

test "and so it is on busy runs, where workers often move" (seed: u64, gap: Gap) {
  var rng = random.new(seed)
  last = drawn.busy_run(edit rng)
  expect_model_agrees(model.Runs { last, this: drawn.busy_run(edit rng), gap })
}
