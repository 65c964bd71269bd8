import ./long_weeks
import ./samples { earlier_week, last_week, this_week }
import ./pay_file

type Checked { pairs: List<Pair>, found: List<Finding>, week: Date }

const usual = "North,Acme,W1,Basic,,40,15,600"

fn checked(this: [Text], last: [Text] = [usual], week: Str = this_week) -> Checked {
  run = pay_file.parse("this.csv", samples.csv_text(week, this))
  pairs = pairing.pair_up(samples.last_run(last), run)
  Checked { found: findings.find(pairs, long_weeks.usual_limit), pairs, week: run.week }
}

// Ticks the largest finding, and returns how many of the corrected run's that holds for.
fn still_ticked(before: Checked, after: Checked) -> Size {
  finding = before.found[0]
  tick = tick_for(finding, before.pairs[finding.pair], before.week)
  expect holding([tick], before.found, before.pairs, before.week) == Set.of([0])
  holding([tick], after.found, after.pairs, after.week).size
}

const overpaid = "North,Acme,W1,Basic,,40,15,6000"

// Each differs from the first in just one way, and none is miscalculated.
const extras: List<Text> = [
  "North,Acme,W1,Basic,{earlier_week},1,0,0",
  "North,Acme,W1,Basic,2026-12-19,1,0,0",
  "North,Acme,W1,Basic,{earlier_week},2,0,0",
  "North,Acme,W1,Basic,{earlier_week},1,0.0001,0",
  "North,Acme,W1,Basic,{earlier_week},1,,0",
  "North,Acme,W1,Basic,{earlier_week},1,0,-0.01",
]

test "a tick holds just while its pair has the same lines, in any order" (
  before: [u8; 3],
  after: List<u8>,
) {
  (first, second) = (before.map(n => extras[n % 6]), after.first_items(4).map(n => extras[n % 6]))
  ticked = checked([overpaid] + first)
  expect still_ticked(ticked, checked(first.reversed() + [overpaid])) == 1
  expect still_ticked(ticked, checked(second + [overpaid]))
    == Int(first.sorted() == second.sorted())
}

test "a change to any one line ends a tick, though the same amount is at stake" {
  expect still_ticked(checked([overpaid, extras[0]]), checked([overpaid, extras[each(1..6)]])) == 0
  expect still_ticked(checked([overpaid, extras[0]]), checked([overpaid, extras[0], extras[0]]))
    == 0
}

test "a tick outlasts a new spelling, a day that's filled in and other pairs' changes" {
  this: List<Text> = [
    "South,Bolt,W2,Basic,,1,1,9000",
    "NORTH,acme,w1,basic,{this_week},40.0,15.00,6000",
  ]
  expect still_ticked(checked([overpaid]), checked(this)) == 1
}

test "a tick ends if its amount changes, though its own lines don't" {
  long: List<Text> = [usual, "North,Bolt,W1,Basic,,32,20,640"]
  expect still_ticked(checked(long), checked([usual, "North,Bolt,W1,Basic,,33,20,660"])) == 0
  raised: List<Text> = ["North,Acme,W1,Basic,,40,30,1200"]
  expect still_ticked(checked(raised), checked(raised, ["North,Acme,W1,Basic,,40,16,640"])) == 0
}

test "a tick is for one pair, one reason and one week" {
  expect still_ticked(checked([overpaid]), checked([overpaid.replace("W1", "W2")])) == 0

  // Mistyped and Rate jump are both +600.00.
  both = checked(["North,Acme,W1,Basic,,40,30,1800"])
  expect both.found.size == 2 and still_ticked(both, both) == 1

  late: List<Text> = ["North,Acme,W1,Basic,{last_week},40,15,600"]
  expect still_ticked(checked(late), checked(late, week: "2027-01-10")) == 0
}
