import ./bridge { Cause }
import ./pay_file
import ./samples { earlier_week, last_week, this_week }

// Describes each pair by its address and the causes that aren't zero.
fn paired(last: [Text], this: [Text]) -> List<Text> {
  pair_up(samples.last_run(last), samples.this_run(this)).map(pair => {
    causes = Cause.all
      .filter(cause => pair.bridge.amount(cause) != 0)
      .map(cause => " {cause.name} {pair.bridge.amount(cause)}")
    at = pair.address
    "{at.branch} {at.client} {at.worker} {at.kind}:{causes.join(",")}"
  })
}

test "lines are paired by worker, client and kind, in any order and any case" {
  expect paired(
    [
      "North,Acme,Ann,Basic,,40,15,600", "North,Acme,Ann,Overtime,,2,20,40",
      "North,Acme,Bo,Basic,,1,9,9",
    ],
    [
      "North,Acme,Bo,Basic,,1,9,9", "north,ACME,ann,overtime,,3,20,60",
      "North,Acme,Ann,Basic,,40,16,640",
    ],
  )
    == [
      "north acme ann basic: rates 40.00",
      "north acme ann overtime: hours 20.00",
      "north acme bo basic:",
    ]
}

test "starters and leavers are those who are in just one run" {
  expect paired(["North,Acme,Ann,Basic,,40,15,600"], ["North,Acme,Bo,Basic,,10,15,150"])
    == ["north acme ann basic: leavers -600.00", "north acme bo basic: starters 150.00"]
}

test "an invisible character counts in an id" {
  pairs = pair_up(samples.last_run([w1]), samples.this_run([w1.replace("W1", "W1\u{200b}")]))
  expect pairs.map(pair => pair.standing) == [:leaver, :starter]
}

test "a worker who moves between clients isn't a starter or a leaver" {
  expect paired(["North,Acme,Ann,Basic,,40,15,600"], ["South,Bolt,Ann,Basic,,30,15,450"])
    == ["north acme ann basic: hours -600.00", "south bolt ann basic: hours 450.00"]
}

test "nor is one whose kind of pay changes" {
  expect paired(["North,Acme,Ann,Basic,,40,15,600"], ["North,Acme,Ann,Holiday,,40,15,600"])
    == ["north acme ann basic: hours -600.00", "north acme ann holiday: hours 600.00"]
}

test "back pay doesn't keep a leaver on the books, or make a starter" {
  expect paired(
    ["North,Acme,Ann,Basic,,40,15,600"],
    ["North,Acme,Ann,Basic,{earlier_week},2,15,30", "North,Acme,Bo,Basic,{earlier_week},1,15,15"],
  )
    == [
      "north acme ann basic: leavers -600.00, corrections 30.00",
      "north acme bo basic: corrections 15.00",
    ]
}

const w1 = "North,Acme,W1,Basic,,40,15,600"

test "a mover whose late timesheet is paid in this run isn't a starter" {
  expect paired(
    [w1],
    [w1, "North,Acme,W2,Basic,{last_week},40,15,600", "North,Bolt,W2,Basic,,30,16,480"],
  )
    == [
      "north acme w1 basic:",
      "north acme w2 basic: corrections 600.00",
      "north bolt w2 basic: hours 480.00",
    ]
}

test "someone who had back pay in the last run isn't a starter" {
  expect paired(
    [w1, "North,Acme,W2,Basic,{earlier_week},8,15,120"],
    [w1, "North,Acme,W2,Basic,,40,15,600"],
  ) == ["north acme w1 basic:", "north acme w2 basic: hours 600.00, corrections -120.00"]
}

test "someone who was paid for this week in advance isn't a leaver" {
  expect paired(
    [w1, "North,Acme,W2,Basic,,40,15,600", "North,Acme,W2,Holiday,{this_week},40,15,600"],
    [w1],
  )
    == [
      "north acme w1 basic:",
      "north acme w2 basic: hours -600.00",
      "north acme w2 holiday: corrections -600.00",
    ]
}

test "back pay gives no old rate" {
  expect paired(
    [w1, "North,Acme,W2,Basic,{earlier_week},8,10,80"],
    [w1, "North,Acme,W2,Basic,,40,15,600", "North,Acme,W2,Bonus,,,,50"],
  )[1..]
    == ["north acme w2 basic: hours 600.00, corrections -80.00", "north acme w2 bonus: rates 50.00"]
}

test "an advance counts by the week that it's for, when the runs are a fortnight apart" {
  last = pay_file.parse("last.csv", samples.csv_text(earlier_week, [
    "North,Acme,Ann,Basic,,1,15,15", "North,Acme,Ann,Basic,2026-12-27,1,15,15",
    "North,Acme,Bo,Basic,,1,15,15", "North,Acme,Bo,Basic,2026-12-28,1,15,15",
    "North,Acme,Cy,Basic,2026-12-27,1,15,15",
    "North,Acme,Di,Basic,2026-12-28,1,15,15",
  ]))
  this = samples.this_run(["North,Acme,Cy,Basic,,1,15,15", "North,Acme,Di,Basic,,1,15,15"])
  expect pair_up(last, this).map(pair => pair.standing) == [:leaver, :stayer, :stayer, :starter]
}

test "a leaver with back pay is still one, and a starter's miscalculated amount is all starters" {
  expect paired(
    [w1, "North,Acme,W2,Basic,,40,15,600"],
    [w1, "North,Acme,W2,Basic,{last_week},2,15,30", "North,Acme,W3,Basic,,10,15,1500"],
  )
    == [
      "north acme w1 basic:",
      "north acme w2 basic: leavers -600.00, corrections 30.00",
      "north acme w3 basic: starters 1500.00",
    ]
}

const w1_miscalculated = "North,Acme,W1,Basic,,40,15,6000"

test "a miscalculated amount for new work is under rates" {
  expect paired([w1], [w1, "North,Acme,W1,Overtime,,4,22.50,900"])
    == ["north acme w1 basic:", "north acme w1 overtime: hours 90.00, rates 810.00"]
}

test "last week's miscalculated amount doesn't price the hours that were lost" {
  expect paired([w1_miscalculated], ["North,Acme,W1,Basic,,20,15,300"])
    == ["north acme w1 basic: hours -300.00, rates -5400.00"]
}

test "nor does it price either end of a move" {
  expect paired([w1_miscalculated], ["North,Bolt,W1,Basic,,40,16,640"]) == [
    "north acme w1 basic: hours -600.00, rates -5400.00",
    "north bolt w1 basic: hours 600.00, rates 40.00",
  ]
}

test "an absurd rate is refused with the worker's id" {
  expect paired(
    ["North,Acme,W7,Basic,,0.0001,,1000000000"],
    ["North,Acme,W7,Basic,,40,15,600"],
  ) fails Refusal.rate_too_high("w7")
}

test "miscalculated lines are refused only once their hours × rate is too much to add up" {
  line = samples.this_run(["North,Acme,W1,Basic,,1000000,1000000,1"]).lines[0]
  last = samples.last_run(["North,Acme,W1,Basic,,,,0"])
  this = Run { ..samples.this_run([w1]), lines: List.filled(10_000, line) }
  expect pair_up(last, this)[0].bridge.hours == 10_000_000_000_000_000
  expect pair_up(last, Run {
    ..this,
    lines: List.filled(100_000, line),
  }) fails Refusal.sum_too_large("w1")
}

test "a mover's hours arrive at the old rate, and the rest is under rates" {
  expect paired(["North,Acme,Ann,Basic,,40,15,600"], ["North,Bolt,Ann,Basic,,40,20,800"])
    == ["north acme ann basic: hours -600.00", "north bolt ann basic: hours 600.00, rates 200.00"]
}

test "the old rate is that of the work that lost hours" {
  expect paired(
    ["North,Acme,Ann,Basic,,20,15,300", "North,Bolt,Ann,Basic,,20,30,600"],
    [
      "North,Acme,Ann,Basic,,20,15,300", "North,Bolt,Ann,Basic,,5,30,150",
      "North,Cray,Ann,Basic,,15,31,465",
    ],
  )
    == [
      "north acme ann basic:",
      "north bolt ann basic: hours -450.00",
      "north cray ann basic: hours 450.00, rates 15.00",
    ]
}

test "a second job on top of the first is all hours" {
  first = "North,Acme,Ann,Basic,,20,15,300"
  expect paired([first], [first, "North,Bolt,Ann,Basic,,10,30,300"])
    == ["north acme ann basic:", "north bolt ann basic: hours 300.00"]
}

test "a client that goes to another branch keeps its own old rate" {
  expect paired(
    ["North,Acme,Ann,Basic,,20,15,300", "North,Bolt,Ann,Basic,,20,30,600"],
    ["South,Acme,Ann,Basic,,20,16,320"],
  )
    == [
      "north acme ann basic: hours -300.00",
      "north bolt ann basic: hours -600.00",
      "south acme ann basic: hours 300.00, rates 20.00",
    ]
}

test "a pair with no hours last week gives those that are now taken back, at this week's rate" {
  expect paired(
    [
      "North,Bolt,Ann,Basic,,20,30,600", "North,Acme,Ann,Basic,,5,15,75",
      "North,Acme,Ann,Basic,,-5,15,-75",
    ],
    ["North,Acme,Ann,Basic,,-2,15,-30", "South,Acme,Ann,Basic,,10,31,310"],
  ).last() == "south acme ann basic: hours 270.00, rates 40.00"
}

test "hours that were taken back give an old rate too" {
  expect paired(
    ["North,Acme,Ann,Basic,,-5,15,-75"],
    ["North,Acme,Ann,Basic,,-10,15,-150", "North,Bolt,Ann,Basic,,10,20,200"],
  ).last() == "north bolt ann basic: hours 175.00, rates 25.00"
}

test "a pair whose hours were all reversed last week is new work, and may be a move" {
  expect paired(
    [
      "North,Acme,Ann,Basic,,40,15,600", "North,Acme,Ann,Basic,,-40,15,-600",
      "North,Bolt,Ann,Basic,,40,20,800",
    ],
    ["North,Acme,Ann,Basic,,40,15,600"],
  ) == ["north acme ann basic: hours 800.00, rates -200.00", "north bolt ann basic: hours -800.00"]
}

test "pay for hours that cancel out is under rates, in either run" {
  repriced: List<Text> = ["North,Acme,Ann,Basic,,-40,15,-600", "North,Acme,Ann,Basic,,40,20,800"]
  worked: List<Text> = ["North,Acme,Ann,Basic,,5,20,100"]
  expect paired(worked, repriced) == ["north acme ann basic: hours -100.00, rates 200.00"]
  expect paired(repriced, worked) == ["north acme ann basic: hours 100.00, rates -200.00"]
  expect paired(repriced + ["North,Bolt,Ann,Basic,,5,20,100"], worked)
    == ["north acme ann basic: hours 100.00, rates -200.00", "north bolt ann basic: hours -100.00"]
}

test "a reversal at another rate leaves the rate that was booked" {
  expect paired(
    ["North,Acme,W1,Basic,,-40,15,-600", "North,Acme,W1,Basic,,41,20,820"],
    [
      "North,Acme,W1,Basic,,40,20,800", "North,Acme,W1,Overtime,,-40,20,-800",
      "North,Acme,W1,Overtime,,41,15,615",
    ],
  )
    == [
      "north acme w1 basic: hours 780.00, rates -200.00",
      "north acme w1 overtime: hours 15.00, rates -200.00",
    ]
}

test "hours move to a client that the worker already had" {
  expect paired(
    ["North,Acme,W1,Basic,,24,15,360", "North,Bolt,W1,Basic,,16,20,320"],
    ["North,Bolt,W1,Basic,,40,20,800"],
  ) == ["north acme w1 basic: hours -360.00", "north bolt w1 basic: hours 360.00, rates 120.00"]
}

test "only the hours that were lost move" {
  expect paired(
    ["North,Acme,W1,Basic,,40,30,1200"],
    ["North,Acme,W1,Basic,,39.75,30,1192.50", "North,Bolt,W1,Basic,,20,15,300"],
  ) == ["north acme w1 basic: hours -7.50", "north bolt w1 basic: hours 303.75, rates -3.75"]
}

test "several pairs give and take in proportion" {
  expect paired(
    ["North,Acme,W1,Basic,,30,15,450", "North,Bolt,W1,Basic,,20,21,420"],
    [
      "North,Acme,W1,Basic,,10,15,150", "North,Bolt,W1,Basic,,10,21,210",
      "North,Cove,W1,Basic,,24,18,432", "North,Dale,W1,Basic,,16,16,256",
    ],
  )
    == [
      "north acme w1 basic: hours -300.00",
      "north bolt w1 basic: hours -210.00",
      "north cove w1 basic: hours 414.00, rates 18.00",
      "north dale w1 basic: hours 268.00, rates -12.00",
    ]
}

test "hours are matched within each client first" {
  expect paired(
    ["North,Acme,W1,Basic,,20,15,300", "North,Bolt,W1,Basic,,20,20,400"],
    ["South,Acme,W1,Basic,,30,15,450", "North,Cove,W1,Basic,,10,22,220"],
  )
    == [
      "north acme w1 basic: hours -300.00",
      "north bolt w1 basic: hours -400.00",
      "south acme w1 basic: hours 500.00, rates -50.00",
      "north cove w1 basic: hours 200.00, rates 20.00",
    ]
}

test "a move at one stated rate leaves no stray cent under rates" {
  expect paired(
    ["North,Acme,W1,Basic,,37.5,15.33,574.87"],
    ["North,Bolt,W1,Basic,,0.5,15.33,7.67", "North,Cove,W1,Basic,,37.5,15.33,574.88"],
  )
    == [
      "north acme w1 basic: hours -574.87",
      "north bolt w1 basic: hours 7.67",
      "north cove w1 basic: hours 574.88",
    ]
}

test "hours that move to another rate bring the very cents that they took" {
  expect paired(["North,Acme,W1,Basic,,37.5,15.33,574.87"], ["North,Bolt,W1,Basic,,37.5,16,600"])
    == ["north acme w1 basic: hours -574.87", "north bolt w1 basic: hours 574.87, rates 25.13"]
}

test "hours from a negative rate take no pay from a pair that has an old rate of its own" {
  (acme, bolt) = ("North,Acme,W1,Basic,,24,-15,-360", "North,Bolt,W1,Basic,,16,20,320")
  expect paired([acme, bolt], ["North,Bolt,W1,Basic,,40,20,800"])
    == ["north acme w1 basic: hours 360.00", "north bolt w1 basic: rates 480.00"]

  // Wherever rule 6 allows it, the move is priced as usual.
  expect paired([acme, bolt], ["North,Bolt,W1,Basic,,60,20,1200"])[1]
    == "north bolt w1 basic: hours 40.00, rates 840.00"
  expect paired([acme, bolt], ["North,Bolt,W1,Basic,,40,-1,-40"])[1]
    == "north bolt w1 basic: hours -360.00"
  expect paired([acme], ["North,Bolt,W1,Basic,,24,20,480"])[1]
    == "north bolt w1 basic: hours -360.00, rates 840.00"
}
