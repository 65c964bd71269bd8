import random
import ./drawn { Entry }

test "the sentence gives a reason for every cause that's at work in a pair" (seed: u64) {
  var rng = random.new(seed)
  last = drawn.busy_run(edit rng)
  for pair in drawn.pairs_of(last, drawn.busy_run(edit rng)) {
    for cause in Cause.all {
      reasons: List<Text> = match cause {
        :starters => ["A starter"]
        :leavers => ["A leaver"]
        :hours => ["Hours "]
        :rates => [", rate ", "week's pay at ", "Flat pay", "Pay for hours that cancel out"]
        :corrections => ["Pay for other weeks"]
      }

      expect pair.bridge.amount(cause) == 0 or reasons.any(reason => story(pair).contains(reason))
    }
  }
}
