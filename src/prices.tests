// What must never happen to the price of an hour, on drawn runs. These tests know nothing of how
// hours are priced, so they don't share the mistakes of the rule or of its model.
import random
import ./drawn { Entry }
import ./pairing { Pair, Sides }
import ./story

// A line is rounded to the cent, and may be a cent out besides.
const cents_per_line = 2

fn work_of(entries: [Entry], worker: Text, kind: Text) -> List<Entry> {
  entries.filter(
    entry => entry.trail()[2..] == [worker, kind]
      and not entry.is_correction()
      and entry.quarter_hours != 0
  )
}

fn expect_prices_were_paid(last: [Entry], this: [Entry]) {
  for pair in drawn.pairs_of(last, this) {
    work = work_of(last + this, pair.address.worker, pair.address.kind)
    if pair.standing is not :stayer or work.any(entry => entry.omits_rate) { continue }
    (before, after) = (pair.last.hours.units, pair.this.hours.units)
    prices = work.map(entry => (after - before) * entry.rate_cents() / 10_000)
    (some(lowest), some(highest)) = (prices.min(), prices.max()) else continue

    // With no reversal, last week's rounding is part of the old rate, and grows with the hours.
    has_reversal =
      (pair.last.lines + pair.this.lines).any(line => not line.is_correction() and line.hours < 0)
    growth = if not has_reversal and 0 < before < after { after.ceil_div(before) } else { 1 }
    rounding = cents_per_line * work.size * growth
    expect lowest - rounding <= pair.bridge.hours.units <= highest + rounding
  }
}

test "no hour is priced above a worker's highest rate or below their lowest" (seed: u64) {
  var rng = random.new(seed)
  for _ in 0..10 {
    last = drawn.busy_run(edit rng)
    expect_prices_were_paid(last, drawn.busy_run(edit rng))
  }
}

// Adds lines to this run, so that each worker has last week's hours of each kind.
fn with_same_hours(last: [Entry], this: [Entry], edit rng: random.Rng) -> List<Entry> {
  var all = copy this
  for entry in last + this {
    (worker, kind) = (entry.trail()[2], entry.trail()[3])
    loop {
      missing = quarters(work_of(last, worker, kind)) - quarters(work_of(all, worker, kind))
      if missing == 0 { break }
      all.push(Entry {
        ..drawn.busy_run(edit rng)[0],
        worker: entry.worker,
        kind: entry.kind,
        has_work_day: false,
        quarter_hours: i8(missing.clamp(-127, 127)),
        odd_cents: none,
      })
    }
  }

  all
}

fn quarters(entries: [Entry]) -> Int { entries.sum(entry => Int(entry.quarter_hours)) }

// Returns what hours from a negative rate would have taken away, if rule 6 stopped them.
fn stopped_cents(pair: Pair) -> Int {
  some(:inward(lot)) = pair.move?.flow else return 0
  if lot.pay < 0 and pair.last.hours != 0 and pair.bridge.hours == 0 { lot.pay.units } else { 0 }
}

test "a worker whose total hours didn't change has nothing under Hours" (seed: u64) {
  var rng = random.new(seed)
  last = drawn.busy_run(edit rng)
  unbalanced = drawn.busy_run(edit rng)
  this = with_same_hours(last, unbalanced, edit rng)
  pairs = drawn.pairs_of(last, this)
  for (worker, kind), own in pairs.group_by(pair => (pair.address.worker, pair.address.kind)) {
    rounding = cents_per_line * work_of(last + this, worker, kind).size
    expect own.sum(pair => pair.bridge.hours.units + stopped_cents(pair)).abs() <= rounding
  }
}

// Returns the sentence that gives a pair's hours and rates.
fn hours_sentence(pair: Pair) -> Text? {
  story.tell(pair, Sides {})
    .split_text(". ")
    .first_where(each => each.starts_with("Hours "))
    .map(each => Text(each.trim_suffix(".")))
}

test "adding a line and its exact reversal changes no rate, and no cause if it states none" (
  seed: u64,
) {
  var rng = random.new(seed)
  for _ in 0..10 {
    var runs = [drawn.busy_run(edit rng), drawn.busy_run(edit rng)]
    before = drawn.pairs_of(runs[0], runs[1])

    // The new line may be just like one that's there, or differ in what it pays.
    edit run = runs[rng.below(2)]
    (neighbor, other) = (run[rng.below(run.size)], drawn.busy_run(edit rng)[0])
    line = if rng.below(3) == 0 {
      neighbor
    } else {
      Entry {
        ..neighbor,
        quarter_hours: other.quarter_hours,
        rate: other.rate,
        omits_rate: rng.below(2) == 0,
        odd_cents: other.odd_cents,
      }
    }

    for added in [line, line.reversed()] { run.insert(rng.below(run.size + 1), added) }
    for pair in drawn.pairs_of(runs[0], runs[1]) {
      was = before.first_where(each => each.address == pair.address) else panic("it's no new pair")
      expect pair.last.rate() == was.last.rate() and pair.this.rate() == was.this.rate()
      expect hours_sentence(pair) == hours_sentence(was)
      if line.omits_rate { expect pair.bridge == was.bridge }
    }
  }
}
