import ./figures
import ./samples { earlier_week, last_week, this_week }

// Writes each finding as its worker, client, reason and amount.
fn found(last: [Text], this: [Text]) -> List<Text> {
  pairs = pairing.pair_up(samples.last_run(last), samples.this_run(this))
  find(pairs).map(finding => {
    place = pairs[finding.pair].latest_line().written
    "{place.worker} {place.client} {finding.reason().title} {figures.signed(finding.amount)}"
  })
}

// Returns a row of W1's Basic pay at Acme.
fn basic(hours_rate_and_amount: Str, day: Str = "") -> Text {
  "North,Acme,W1,Basic,{day},{hours_rate_and_amount}"
}

const usual = basic("40,15,600")

test "a timesheet that the last run paid is paid twice, unless it's reversed" {
  again = basic("40,15,600", last_week)
  reversal = basic("-40,15,-600", last_week)
  expect found([usual], [usual]) == []
  expect found([usual], [usual, again]) == ["W1 Acme Paid twice +600.00"]
  expect found([usual], [usual, again, reversal]) == []
  expect found([usual, reversal], [usual, again]) == []
}

test "equal daily lines need their own days" {
  days: List<Text> = ["2026-12-28", "2026-12-29", "2026-12-30", "2026-12-31", "2027-01-01"]
  expect found([usual], days.map(day => basic("8,15,120", day))) == []
  expect found([usual], days.map(_ => basic("8,15,120"))) == ["W1 Acme Paid twice +480.00"]
}

test "a blank day is the run's pay_week, and an advance can be paid again" {
  dated = basic("40,15.00,600.00", this_week)
  expect found([usual], [usual, dated]) == ["W1 Acme Paid twice +600.00"]
  expect found([usual, dated], [usual]) == ["W1 Acme Paid twice +600.00"]
}

test "a line that differs in any way isn't a copy" {
  other = each(
    basic("40,15,600", "2027-01-02"),
    basic("40,,600"),
    basic("40,15,600.01"),
    basic("40.0001,15,600"),
    usual.replace("Acme", "Bolt"),
    usual.replace("Basic", "Holiday"),
  )
  expect not found([usual], [usual, other]).any(finding => finding.contains("Paid twice"))
}

test "only an exact reversal cancels a copy, and it cancels just one" {
  other = each(basic("-40,15,-600", "2027-01-02"), basic("-40,,-600"), basic("-39,15,-585"))
  expect found([usual], [usual, usual, other]) == ["W1 Acme Paid twice +600.00"]
  expect found([usual], [basic("-40,15,-600"), usual, usual, usual])
    == ["W1 Acme Paid twice +600.00"]
}

test "no more copies are at stake than this run has" {
  late = basic("8,15,120", earlier_week)
  expect found([late, late, late], [usual]) == []
  expect found([late, late, late], [late]) == ["W1 Acme Paid twice +120.00"]
  expect found([late, late], [late, basic("-8,15,-120", earlier_week)])
    == ["W1 Acme Paid twice +120.00"]
}

test "a pair's repeats are one finding, with flat pay but not deductions" {
  (bonus, deduction, nothing) = (basic(",,50"), basic(",,-20"), basic(",,0"))
  expect found([usual], [usual, bonus, deduction, nothing, usual, bonus, deduction, nothing])
    == ["W1 Acme Paid twice +650.00"]
}
