import random
import ./bridge { Cause }
import ./drawn
import ./other_ends
import ./samples { earlier_week }

fn stories(last: [Text], this: [Text]) -> List<Text> {
  pairs = pairing.pair_up(samples.last_run(last), samples.this_run(this))
  pairs.map(pair => tell(pair, other_ends.find(pairs, pair)))
}

const basic = "N,Acme,W1,Basic,,40,15,600"

test "neither end of a move is called a starter or a leaver" {
  expect stories([basic], ["N,Bolt,W1,Basic,,40,16,650"]) == [
    "Moved to other work, so not a leaver. Hours 40 → 0. 40 hours moved out. "
      + "Elsewhere, this week's pay at 16.00 was 10.00 over.",
    "Moved here from other work, so not a starter. Hours 0 → 40, rate 15.00 → 16.00. "
      + "40 hours moved in at 15.00. This week's pay at 16.00 was 10.00 over.",
  ]
}

test "the sentence says how many hours moved, and the rate at which they came in" {
  expect stories(
    ["N,Acme,W1,Basic,,24,15,360", "N,Bolt,W1,Basic,,16,20,320"],
    ["N,Bolt,W1,Basic,,40,20,800"],
  )
    == [
      "Moved to other work, so not a leaver. Hours 24 → 0. 24 hours moved out.",
      "Hours 16 → 40, rate 20.00 → 20.00. 24 hours moved in at 15.00.",
    ]
}

test "hours from several rates come in at their average, however few they are" {
  last: List<Text> = ["N,Acme,W1,Basic,,20,15,300", "N,Acme,W1,Basic,,20,20,400"]
  expect stories(last, ["N,Acme,W1,Basic,,39.75,20,795", "N,Bolt,W1,Basic,,8,12,96"])[1]
    .ends_with(" 0.25 hours moved in at about 17.50.")
}

test "new work that only took a few hours doesn't look like a pay cut" {
  expect stories([basic], ["N,Acme,W1,Basic,,39,15,585", "N,Bolt,W1,Basic,,20,12,240"]) == [
    "Hours 40 → 39, rate 15.00 → 15.00. 1 hour moved out.",
    "Moved here from other work, so not a starter. Hours 0 → 20, rate 12.00. "
      + "1 hour moved in at 15.00.",
  ]
}

test "the sentence gives an average rate and flat pay, and keeps miscalculated back pay apart" {
  this: List<Text> = [
    basic,
    "N,Acme,W1,Basic,,10,20,200",
    "N,Acme,W1,Basic,,,,50",
    "N,Acme,W1,Basic,{earlier_week},1,15,150",
  ]
  expect stories([basic], this) == [
    "Hours 40 → 50, rate 15.00 → about 16.00. Flat pay 0.00 → 50.00. "
      + "Pay for other weeks 0.00 → 150.00.",
  ]
}

test "the sentence gives the rate that was booked, and what a reversal at another rate left" {
  expect stories(
    ["N,Acme,W1,Basic,,-40,15,-600", "N,Acme,W1,Basic,,41,20,820"],
    [
      "N,Acme,W1,Basic,,40,20,800", "N,Acme,W1,Overtime,,-40,20,-800",
      "N,Acme,W1,Overtime,,41,15,615",
    ],
  )
    == [
      "Hours 1 → 40, rate 20.00 → 20.00. Pay for hours that cancel out 200.00 → 0.00.",
      "New here, but had other pay last week, so not a starter. Hours 0 → 1. "
        + "Pay for hours that cancel out 0.00 → -200.00.",
    ]
}

fn at_acme(lines: [Text]) -> List<Text> { lines.map(line => "N,Acme,W1,Basic,,{line}") }

test "the sentence leaves out a line that states no rate and its exact reversal" {
  expect stories(at_acme(["40,,6000", "-40,,-6000", "40,,600"]), at_acme(["45,,675"]))
    == ["Hours 40 → 45, rate about 15.00 → about 15.00."]
  expect stories(at_acme(["40,,600"]), at_acme(["20,,500", "20,,500", "-20,,-500", "20,,300"]))
    == ["Hours 40 → 40, rate about 15.00 → about 20.00."]
}

test "nor does a reversed line that states a rate move the average that it gives" {
  short = at_acme(["0.25,15.02,3.76", "0.25,16.02,4.01"])
  expect stories(short + at_acme(["40,20,800", "-40,20,-800"]), [basic]) == stories(short, [basic])
}

test "an absurd rate that prices no hours still gets a sentence" {
  absurd: List<Text> = [
    "N,Acme,W1,Basic,,0.0001,,1000000000", "N,Acme,W1,Basic,,-1000000,1,-1000000",
  ]
  expect stories(absurd, absurd)[0].ends_with("cancel out is at a rate that's too high to be real.")
}

test "the sentence gives a reason for every cause that's at work in a pair" (seed: u64) {
  var rng = random.new(seed)
  last = drawn.busy_run(edit rng)
  pairs = drawn.pairs_of(last, drawn.busy_run(edit rng))
  for pair in pairs {
    told = tell(pair, other_ends.find(pairs, pair))
    for cause in Cause.all {
      reasons: List<Text> = match cause {
        :starters => ["A starter"]
        :leavers => ["A leaver"]
        :hours => ["Hours "]
        :rates => [", rate ", "week's pay at ", "Flat pay", "Pay for hours that cancel out"]
        :corrections => ["Pay for other weeks"]
      }

      expect pair.bridge.amount(cause) == 0 or reasons.any(reason => told.contains(reason))
    }
  }
}
