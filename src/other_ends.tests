import ./samples { earlier_week }

test "each end of a move has the line at the other end, and no back pay" {
  pairs = pairing.pair_up(
    samples.last_run([
      "North,Acme,Ann,Basic,{earlier_week},1,9,9",
      "North,Acme,Ann,Basic,,40,15,600",
    ]),
    samples.this_run(["North,Bolt,Ann,Basic,,40,20,800"]),
  )
  (to, from) = (find(pairs, pairs[0]), find(pairs, pairs[1]))
  expect to.last.lines.is_empty() and to.this.lines.map(line => line.amount) == [800]
  expect from.this.lines.is_empty() and from.last.lines.map(line => line.amount) == [600]
}
