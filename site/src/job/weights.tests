import math { pi }
import ../patterns/design { Cut, Kind }
import ../patterns/pattern { unroll }
import ../testing/designs { Percent, entered, plain_band, share_of }
import ./job { Alloy }

test "a band from a card of sterling weighs what it does by hand" {
  // The sheet is 8.288 mg a square millimeter. The band is 56.86 by 4, and its margin is 74.17.
  weights = weigh(80.0 * 50.0, [unroll(plain_band, 0.8)], Sheet {})
  expect [weights.offcut, weights.jewelry, weights.dust, weights.leftover]
    == [33.15, 1.89, 0.61, 30.65]
  expect Fate.all.map(fate => weights.percent(fate)) == [6, 2, 92]
}

test "a margin is a strip along each edge and a circle's worth of corners, less any overlap" (
  kind: Kind,
  cut: Cut,
  shares: [Percent; 6],
  filing: Percent,
) {
  (pattern, margin) = (unroll(entered(kind, cut, shares), 0.8), 0.3 + share_of(:filing, filing))
  perimeter = polygon.perimeter(pattern.outline())
  excess = margin_area(pattern, margin) - perimeter * margin - pi * margin * margin

  // The hole's edge is simplified by 0.002 mm, and its corners have facets.
  slack = 0.002 * perimeter + 0.03 * margin * margin
  expect excess <= slack

  // Only a collet has a hollow that's tight enough for its margin to overlap itself.
  expect -excess <= slack + if kind == :collet { 0.5 * margin * margin } else { 0.0 }
}

test "with nothing sawn, it's all left over" {
  weights = weigh(1000.0, [], Sheet { alloy: :fine, thickness: 1.0 })
  expect weights.offcut == 10.49 and weights.leftover == 10.49
}

test "a cubic centimeter of each alloy weighs its density" {
  weights = Alloy.all.map(alloy => weigh(500.0, [], Sheet { alloy, thickness: 2.0 }).offcut)
  expect weights == [10.36, 10.49, 10.30]
}

test "the percentages add up to 100" (offcut: u16, jewelry: u16, dust: u16) {
  weights = Weights(Grams.units(offcut), [Grams.units(jewelry)], Grams.units(dust))
  expect Fate.all.sum(fate => weights.percent(fate)) == 100
}

fn in_pennyweights(offcut: Grams, pieces: [Grams], dust: Grams) -> List<Reading> {
  shown = in_unit(Weights(offcut, pieces, dust), :pennyweights)
  [shown.offcut, shown.jewelry, shown.dust, shown.leftover]
}

test "in pennyweights, the leftover is the rest of the offcut" {
  // By itself, the leftover's 8.19 g would be 5.27 dwt, which is more than there is.
  expect in_pennyweights(13.05, [3.67], 1.19) == [8.39, 2.36, 0.77, 5.26]
}

test "in pennyweights, the jewelry is the sum of its pieces" {
  // The pieces are 1.22 and 0.77 dwt. By itself, their 3.08 g would be 1.98 dwt.
  expect in_pennyweights(33.15, [1.89, 1.19], 1.01) == [21.32, 1.99, 0.65, 18.68]
}

test "in pennyweights, an offcut that's used up has no less than nothing left" {
  expect in_pennyweights(3.08, [1.89], 1.19) == [1.98, 1.22, 0.76, 0]
  expect in_pennyweights(3.08, [1.89, 1.19], 0) == [1.98, 1.98, 0, 0]
}
