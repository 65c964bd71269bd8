import ./drill
import ./pairing
import ./samples { earlier_week }

fn frame_of(last: [Text], this: [Text], chosen: Cause?, columns: Int) -> Frame {
  var frame = Frame.new((columns, height))
  pairs = pairing.pair_up(samples.last_run(last), samples.this_run(this))
  draw(edit frame, drill.total(pairs, []), chosen)
  frame
}

fn drawn(last: [Text], this: [Text], chosen: Cause? = none, columns: Int = 56) -> List<Text> {
  frame_of(last, this, chosen, columns).text().lines().map(line => Text(line.trim_end()))
}

test "each step starts where the last one ended, on an axis that's cut short" {
  expect drawn(
    ["N,Acme,Ann,Basic,,100,10,1000", "N,Acme,Bo,Basic,,6,10,60"],
    [
      "N,Acme,Ann,Basic,,105,10,1050",
      "N,Acme,Cy,Basic,,10,10,100",
      "N,Acme,Ann,Basic,{earlier_week},,,30",
    ],
    :hours,
  )
    == [
      "   Last week   1,060.00  █≈████",
      " 1 Starters     +100.00        █████████████████████",
      " 2 Leavers       -60.00                ▐████████████",
      "▸3 Hours         +50.00                ▐██████████",
      " 4 Rates           0.00                           ┊",
      " 5 Corrections   +30.00                           ██████",
      "   This week   1,180.00  █≈█████████████████████████████",
      "                         └1,030.00 ─────────── 1,180.00┘",
    ]
}

test "negative totals run left from zero, and a cent can still be seen" {
  expect drawn(["N,Acme,Ann,Bonus,,,,100"], ["N,Acme,Ann,Bonus,,,,-100", "N,Acme,Bo,Bonus,,,,0.01"])
    == [
      "   Last week    100.00                  ████████████████",
      " 1 Starters      +0.01                                 ▐",
      " 2 Leavers        0.00                                 ┊",
      " 3 Hours          0.00                                 ┊",
      " 4 Rates       -200.00  ████████████████████████████████",
      " 5 Corrections    0.00  ┊",
      "   This week    -99.99  ████████████████",
      "                        └-99.99 ──────────────── 100.01┘",
    ]
}

test "the axis reaches zero when both totals are below it" {
  lines = drawn(["N,Acme,Ann,Bonus,,,,-50"], ["N,Acme,Ann,Bonus,,,,-100"])
  expect lines[7].contains("└-100.00 ") and lines[7].ends_with(" 0.00┘")
  expect lines[6].count("█") == 2 * lines[0].count("█")
}

test "a rise is green, a fall is red and a total is blue, whichever cause is chosen" (
  chosen: Cause?,
) {
  frame = frame_of(
    ["North,Acme,W1,Basic,,40,30,1200"],
    ["North,Acme,W1,Basic,,39.75,30,1192.50", "North,Bolt,W1,Basic,,20,15,300"],
    chosen,
    80,
  )
  expect frame.text().lines()[3].contains("+296.25") and frame.text().lines()[4].contains("-3.75")

  bars = frame.runs()
    .flat_map(row => row.filter(run => run.text.chars.any(c => c is '█' | '▌' | '▐' | '┊')))
  expect bars.map(run => run.style.color) == [:blue, :usual, :usual, :green, :red, :usual, :blue]
}

test "any amounts can be drawn at any width" (
  last: pay.Amount,
  this: pay.Amount,
  back: pay.Amount,
  columns: u8,
) {
  _ = drawn(
    ["N,Acme,Ann,Basic,,,,{last}"],
    ["N,Acme,Bo,Basic,,,,{this}", "N,Acme,Bo,Basic,{earlier_week},,,{back}"],
    columns: Int(columns),
  )
}
