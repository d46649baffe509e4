import ../patterns/design { Design }
import ../patterns/pattern { unroll }

test "a band from a card of sterling weighs what it does by hand" {
  // The sheet is 8.288 mg a square millimeter. The band is 56.86 by 4, and its margin is 74.17.
  weights = weigh(80.0 * 50.0, [unroll(Design { kind: :band }, 0.8)], Sheet {})
  expect [weights.offcut, weights.jewelry, weights.dust, weights.leftover]
    == [33.15, 1.89, 0.61, 30.65]
  expect Fate.all.map(fate => weights.percent(fate)) == [6, 2, 92]
}

test "with nothing sawn, it's all left over" {
  weights = weigh(1000.0, [], Sheet { alloy: :fine, thickness: 1.0 })
  expect weights.offcut == 10.49 and weights.leftover == 10.49
}

test "the percentages add up to 100" (offcut: u16, jewelry: u16, dust: u16) {
  weights = Weights(Grams.units(offcut), Grams.units(jewelry), Grams.units(dust))
  expect Fate.all.sum(fate => weights.percent(fate)) == 100
}
