import random
import ./figures
import ./findings_model as model { Found, Runs }
import ./samples { earlier_week, last_week, this_week }

// Writes each finding as its worker, client, reason and amount.
fn found(last: [Text], this: [Text], max_hours: Limit = long_weeks.usual_limit) -> List<Text> {
  pairs = pairing.pair_up(samples.last_run(last), samples.this_run(this))
  find(pairs, max_hours).map(finding => {
    place = pairs[finding.pair].latest_line().written
    "{place.worker} {place.client} {finding.reason().title} {figures.signed(finding.amount)}"
  })
}

// Returns a row of W1's Basic pay at Acme.
fn basic(hours_rate_and_amount: Str, day: Str = "") -> Text {
  "North,Acme,W1,Basic,{day},{hours_rate_and_amount}"
}

const usual = basic("40,15,600")

test "a miscalculated amount is found, for a starter too, and the largest comes first" {
  expect found([usual], [basic("40,15,60"), "South,Bolt,W2,Basic,,40,15,6000"])
    == ["W2 Bolt Mistyped +5,400.00", "W1 Acme Mistyped -540.00"]
}

test "this run's miscalculated lines count for any week, even if they net to nothing" {
  expect found([basic("40,15,6000")], [basic("40,15,600.01")]) == []
  expect found([usual], [basic("40,15,600.02")]) == ["W1 Acme Mistyped +0.02"]
  expect found([usual], [basic("40,15,610"), basic("1,15,5", earlier_week)])
    == ["W1 Acme Mistyped 0.00"]
}

test "pay for no hours at a stated rate is Mistyped, for any week" {
  expect found([usual], [basic("0,15,600")]) == ["W1 Acme Mistyped +600.00"]
  expect found([usual], [basic(",15,6000")]) == ["W1 Acme Mistyped +6,000.00"]
  expect found([usual], [usual, basic(",15,-30", earlier_week)]) == ["W1 Acme Mistyped -30.00"]
  expect found([usual], [basic(",75,75.01")]) == ["W1 Acme Mistyped +75.01"]
}

test "a flat fee isn't Mistyped, and nor is pay for no hours at no rate" {
  fees: List<Text> = [",,50", "0,0,60", ",75,75", "0,80,-80"]
  expect found([usual], [usual] + fees.map(fee => "North,Acme,W1,Bonus,,{fee}")) == []
  expect found(
    [usual],
    [basic(each(",-20,-20", ",-20,20", ",12.345,12.35", ",12.345,12.34", ",15,0", ",15,0.01"))],
  ) == []
}

test "hours are checked even at a rate of 0, or if they pay just their rate" {
  expect found([basic(",,1")], [basic("40,0,600")]) == ["W1 Acme Mistyped +600.00"]
  expect found([usual], [basic("40,15,15")]) == ["W1 Acme Mistyped -585.00"]
}

const overpaid = basic("40,15,6000")
const overpaid_again = basic("40,15,6000", last_week)
const taken_back = basic("-40,15,-6000", last_week)
const paid_right = basic("40,15,600", last_week)

test "taking back the last run's miscalculated line isn't Mistyped, if it's once and exact" {
  expect found([overpaid], [usual, taken_back, paid_right]) == []
  expect found([overpaid], [usual, taken_back, taken_back, paid_right])
    == ["W1 Acme Mistyped -5,400.00"]
  expect found([overpaid], [usual, basic("-40,15,-5000", last_week), paid_right])
    == ["W1 Acme Mistyped -4,400.00"]
  expect found([overpaid], [usual, basic("-40,15,-6000", "2026-12-26")])
    == ["W1 Acme Mistyped -5,400.00"]
  expect found([overpaid], [usual, taken_back.replace("Acme", "Bolt")])
    == ["W1 Bolt Mistyped -5,400.00"]
}

test "a miscalculated line that the last run reversed itself can't be taken back again" {
  expect found([overpaid, basic("-40,15,-6000"), usual], [usual, taken_back])
    == ["W1 Acme Mistyped -5,400.00"]
  expect found([overpaid, overpaid, basic("-40,15,-6000")], [usual, taken_back]) == []
}

test "a reversal is set against this run's own lines first, once Paid twice is put right" {
  expect found([overpaid], [usual, overpaid_again, taken_back]) == ["W1 Acme Mistyped 0.00"]
  expect found([overpaid], [usual, overpaid_again, taken_back, taken_back])
    == ["W1 Acme Mistyped 0.00"]
  expect found([overpaid, overpaid], [usual, overpaid_again, taken_back])
    == ["W1 Acme Paid twice +6,000.00"]
}

test "a miscalculated 0.00, line with no hours or deduction can be taken back too" {
  (wrong, opposite) =
    each(("40,15,0", "-40,15,0"), (",15,600", "0,15,-600"), ("-4,15,-600", "4,15,600"))
  expect found([basic(wrong)], [basic(opposite, last_week)]) == []
}

test "a copy that's at stake isn't also Mistyped, and gives no rate" {
  expect found([basic("40,15,6000")], [usual, basic("40,15,6000", last_week)])
    == ["W1 Acme Paid twice +6,000.00"]
  dear = basic("20,24,480")
  expect found([usual], [usual, dear, dear]) == ["W1 Acme Paid twice +480.00"]
}

test "a rate jumps if it moves by more than a quarter, either way" {
  last = ["W1", "W2", "W3", "W4"].map(worker => "North,Acme,{worker},Basic,,40,16,640")
  this: List<Text> = [
    "North,Acme,W1,Basic,,40,20,800", "North,Acme,W2,Basic,,40,20.01,800.40",
    "North,Acme,W3,Basic,,30,1.60,48", "North,Acme,W4,Basic,,40,12,480",
  ]
  expect found(last, this) == ["W3 Acme Rate jump -432.00", "W2 Acme Rate jump +160.40"]
}

test "payroll's rounding doesn't make a rate jump, or hide one" {
  expect found([basic("0.5,16,7.99")], [basic("0.5,20,10.01")]) == []
  expect found([basic("0.5,16,8.01")], [basic("40,20.0001,800")]) == ["W1 Acme Rate jump +160.00"]
  expect found([basic("40,16,640")], [basic("40,11.9999,480")]) == ["W1 Acme Rate jump -160.00"]
}

test "a rate jump needs hours in both weeks, and an old rate above zero" {
  dear = basic("40,30,1200")
  before = each(basic("40,0,0"), basic("40,-15,-600"), basic("-40,15,-600"), basic(",,600"))
  expect found([before], [dear]) == []
  expect found([usual], [basic("-40,30,-1200")]) == []
  expect found([usual], [dear.replace("Acme", "Bolt")]) == []
}

test "a rate is the average of what's still booked, stated or not" {
  expect found([usual], [basic("20,15,300"), basic("20,,700")]) == ["W1 Acme Rate jump +400.00"]
  expect found([usual], [basic("40,51,2040"), basic("-40,51,-2040"), usual]) == []
}

test "a line that states no rate and was reversed makes no rate jump, and hides none" {
  put_right = [basic("40,,6000"), basic("-40,,-6000"), basic("40,,600")]
  expect found(put_right, [basic("45,,675")]) == []
  expect found(put_right, [basic("45,,900")]) == ["W1 Acme Rate jump +225.00"]
  expect found([basic("40,,600")], put_right) == []

  one_left = ["20,,500", "20,,500", "-20,,-500", "20,,300"].map(line => basic(line))
  expect found([basic("40,,600")], one_left) == ["W1 Acme Rate jump +200.00"]
}

test "a long week's excess comes from the pair with the most hours, and then the next" {
  this: List<Text> = [
    usual,
    "North,Bolt,W1,Basic,,32,20,640",
    "North,Acme,W1,Overtime,,10,22.50,225",
    basic("8,15,120", earlier_week),
  ]
  expect found([usual], this) == ["W1 Acme Long week +180.00"]
  expect found([usual], this, 72) == []
  expect found([usual], this, 71.5) == ["W1 Acme Long week +7.50"]
  expect found([usual], this, 30) == ["W1 Acme Long week +600.00", "W1 Bolt Long week +40.00"]
}

test "equal hours give way by branch and then client, and a reversal elsewhere is netted" {
  this = ["South,Acme", "North,Cray", "North,bolt"].map(at => "{at},W2,Basic,,25,10,250")
  expect found([usual], this, 45) == ["W2 bolt Long week +250.00", "W2 Cray Long week +50.00"]
  expect found([usual], this + ["West,Dale,W2,Basic,,-14,10,-140"]) == ["W2 bolt Long week +10.00"]
}

test "each reason is worked out as if those before it had been put right" {
  expect found([usual], List.filled(2, basic("70,51,3750"))) == [
    "W1 Acme Paid twice +3,750.00",
    "W1 Acme Rate jump +2,520.00",
    "W1 Acme Mistyped +180.00",
    "W1 Acme Long week +150.00",
  ]
}

test "a starter's line at the limits of a file is found, and not refused" {
  expect found([usual], ["North,Acme,W2,Basic,,1000000,1000000,0"])
    == ["W2 Acme Mistyped -1,000,000,000,000.00", "W2 Acme Long week +999,940,000,000.00"]
}

test "findings of one size go by worker id" {
  this = ["South,Bolt,w3", "West,Cray,W1", "North,Acme,W2"].map(at => "{at},Basic,,1,15,25")
  expect found([usual], this + ["East,Dale,W2,Basic,,1,15,5"]) == [
    "W1 Cray Mistyped +10.00",
    "W2 Dale Mistyped -10.00",
    "W2 Acme Mistyped +10.00",
    "w3 Bolt Mistyped +10.00",
  ]
}

test "findings that are too much to add up are refused, and don't overflow" {
  // Both weeks have a ten-thousandth of an hour until the copy is taken out.
  last: List<Text> = [basic("0.0001,,1000000000")]
  this = [basic("1000000,,1"), basic("1000000,,2")] + last + List.filled(2, basic("-1000000,,1"))
  expect found(last, this) fails Refusal.rate_too_high("w1")
}

test "a timesheet that the last run paid is paid twice, unless it's reversed" {
  again = basic("40,15,600", last_week)
  reversal = basic("-40,15,-600", last_week)
  expect found([usual], [usual]) == []
  expect found([usual], [usual, again]) == ["W1 Acme Paid twice +600.00"]
  expect found([usual], [usual, again, reversal]) == []
  expect found([usual, reversal], [usual, again]) == []
}

test "equal daily lines need their own days" {
  days: List<Text> = ["2026-12-28", "2026-12-29", "2026-12-30", "2026-12-31", "2027-01-01"]
  expect found([usual], days.map(day => basic("8,15,120", day))) == []
  expect found([usual], days.map(_ => basic("8,15,120"))) == ["W1 Acme Paid twice +480.00"]
}

test "a blank day is the run's pay_week, and an advance can be paid again" {
  dated = basic("40,15.00,600.00", this_week)
  expect found([usual], [usual, dated]) == ["W1 Acme Paid twice +600.00"]
  expect found([usual, dated], [usual]) == ["W1 Acme Paid twice +600.00"]
}

test "a line that differs in any way isn't a copy" {
  other = each(
    basic("40,15,600", "2027-01-02"),
    basic("40,,600"),
    basic("40,15,600.01"),
    basic("40.0001,15,600"),
    usual.replace("Acme", "Bolt"),
    usual.replace("Basic", "Holiday"),
  )
  expect not found([usual], [usual, other]).any(finding => finding.contains("Paid twice"))
}

test "only an exact reversal cancels a copy, and it cancels just one" {
  other = each(basic("-40,15,-600", "2027-01-02"), basic("-40,,-600"), basic("-39,15,-585"))
  expect found([usual], [usual, usual, other]) == ["W1 Acme Paid twice +600.00"]
  expect found([usual], [basic("-40,15,-600"), usual, usual, usual])
    == ["W1 Acme Paid twice +600.00"]
}

test "no more copies are at stake than this run has" {
  late = basic("8,15,120", earlier_week)
  expect found([late, late, late], [usual]) == []
  expect found([late, late, late], [late]) == ["W1 Acme Paid twice +120.00"]
  expect found([late, late], [late, basic("-8,15,-120", earlier_week)])
    == ["W1 Acme Paid twice +120.00"]
}

test "a pair's repeats are one finding, with flat pay but not deductions" {
  (bonus, deduction, nothing) = (basic(",,50"), basic(",,-20"), basic(",,0"))
  expect found([usual], [usual, bonus, deduction, nothing, usual, bonus, deduction, nothing])
    == ["W1 Acme Paid twice +650.00"]
}

test "the wrong pay that README.md lists gets no finding, and one wrong rate can give two" {
  reversal = basic("-40,15,-600", last_week)
  expect found([usual], ["North,Bolt,W1,Basic,,40,150,6000"]) == []
  expect found([usual], [usual, basic("40,15,600", "2026-12-21")]) == []
  expect found([usual], [usual, paid_right.replace("Acme", "Bolt")]) == []
  expect found([usual], [usual, reversal, reversal, basic("40,16,640", last_week)]) == []
  expect found([usual], [usual, basic(",,60000"), basic("400,150,60000", earlier_week)]) == []
  expect found([usual], [basic("40,150,600")])
    == ["W1 Acme Mistyped -5,400.00", "W1 Acme Rate jump +5,400.00"]
}

fn found_in(runs: Runs) -> List<Found> {
  pairs = pairing.pair_up(runs.last_run(), runs.this_run())
  find(pairs, Hours.units(runs.max_hours * 10_000)).map(finding => {
    at = pairs[finding.pair].address
    Found {
      address: [at.branch, at.client, at.worker, at.kind],
      reason: Int(finding.reason()),
      cents: finding.amount.units,
    }
  })
}

test "the findings are the plain model's, in its order, whatever the order of the lines" (
  seed: u64,
) {
  var rng = random.new(seed)
  for _ in 0..10 {
    var runs = model.drawn_runs(edit rng)
    wanted = runs.findings()
    expect found_in(runs) == wanted
    rng.shuffle(edit runs.last)
    rng.shuffle(edit runs.this)
    expect found_in(runs) == wanted
  }
}

test "a run that only puts the last one's lines right has nothing Mistyped" (seed: u64) {
  var rng = random.new(seed)
  runs = model.drawn_runs(edit rng)
  var this: List<model.Row> = [model.Row { ..runs.this[0], cents: runs.this[0].due() }]
  for row in model.not_cancelled(runs.last) {
    if rng.below(4) > 0 {
      this += [row.reversed(), model.Row { ..row, cents: row.due() }]
    }
  }

  rng.shuffle(edit this)
  expect found_in(Runs { ..runs, this })
    .all(finding => model.reason_titles[finding.reason] != "Mistyped")
}

type Paid { hours: i8, rate: Int where 1 <= it <= 60, amount: i16, is_back_pay: Bool }

test "whatever its hours, a line at a stated rate pays for them or is one fee, or else is found" (
  line: Paid,
) {
  beyond = line.amount - line.hours * line.rate
  is_fee = line.hours == 0 and Int(line.amount).abs() == line.rate
  row = basic(
    "{line.hours},{line.rate},{line.amount}",
    if line.is_back_pay { earlier_week } else { "" },
  )
  expect found([basic(",,0")], [row], 127)
    == if beyond == 0 or is_fee {
      []
    } else {
      ["W1 Acme Mistyped {figures.signed(Money.units(100 * beyond))}"]
    }
}

type Quarters = Int where 1 <= it <= 400

// Whole units, so that nothing is rounded.
type Price = Int where 1 <= it <= 60

type Timesheet {
  quarters: Quarters,
  old_rate: Price,
  rate: Price,
  excess: u16,
  copies: Int where 1 <= it <= 3,
}

test "no cent is at stake twice: what's left is the allowed hours at the right rates" (
  first: Timesheet,
  others: List<Timesheet>,
  max_hours: Price,
) {
  var runs = Runs { last: [], this: [], max_hours }
  sheets = [first] + others.first_items(3)
  for client, sheet in sheets {
    address: List<Text> = ["b", "c{client}", "w", "k"]
    due = sheet.quarters * sheet.rate * 25
    (last_rate, rate) = (sheet.old_rate * 100, sheet.rate * 100)
    runs.last.push(model.Row { address, day: -7, quarters: 4, rate: last_rate, cents: last_rate })
    cents = due + 2 * Int(sheet.excess)
    runs.this += List.filled(sheet.copies, model.Row {
      address,
      day: 0,
      quarters: sheet.quarters,
      rate,
      cents,
    })
  }

  findings = found_in(runs)
  var quarters_left = 0
  for client, sheet in sheets {
    own = findings.filter(finding => finding.address[1] == "c{client}")
    left = model.paid(model.at(runs.this, ["b", "c{client}", "w", "k"]))
      - own.sum(finding => finding.cents)
    per_quarter = 25
      * if own.any(finding => finding.reason == 2) { sheet.old_rate } else { sheet.rate }
    expect left >= 0 and left % per_quarter == 0
    quarters_left += left / per_quarter
  }

  expect quarters_left == min(sheets.sum(sheet => sheet.quarters), 4 * max_hours)
}
