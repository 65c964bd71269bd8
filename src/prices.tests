// What must never happen to the price of an hour, on drawn runs. These tests know nothing of how
// hours are priced, so they don't share the mistakes of the rule or of its model.
import random
import ./drawn { Entry }

// A line is rounded to the cent, and may be a cent out besides.
const cents_per_line = 2

fn work_of(entries: [Entry], worker: Text, kind: Text) -> List<Entry> {
  entries.filter(
    entry => entry.trail()[2..] == [worker, kind]
      and not entry.is_correction()
      and entry.quarter_hours != 0
  )
}

fn expect_prices_were_paid(last: [Entry], this: [Entry]) {
  for pair in drawn.pairs_of(last, this) {
    work = work_of(last + this, pair.address.worker, pair.address.kind)
    if pair.standing is not :stayer or work.any(entry => entry.omits_rate) { continue }
    (before, after) = (pair.last.hours.units, pair.this.hours.units)
    prices = work.map(entry => (after - before) * entry.rate_cents() / 10_000)
    (some(lowest), some(highest)) = (prices.min(), prices.max()) else continue

    // With no reversal, last week's rounding is part of the old rate, and grows with the hours.
    has_reversal =
      (pair.last.lines + pair.this.lines).any(line => not line.is_correction() and line.hours < 0)
    growth = if not has_reversal and 0 < before < after { after.ceil_div(before) } else { 1 }
    rounding = cents_per_line * work.size * growth
    expect lowest - rounding <= pair.bridge.hours.units <= highest + rounding
  }
}

test "no hour is priced above a worker's highest rate or below their lowest" (seed: u64) {
  var rng = random.new(seed)
  for _ in 0..10 {
    last = drawn.busy_run(edit rng)
    expect_prices_were_paid(last, drawn.busy_run(edit rng))
  }
}
