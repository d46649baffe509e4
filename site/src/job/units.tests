fn shown(unit: Unit, weight: Grams) -> Text { unit.text(unit.reading(weight)) }

// A troy ounce is 31.1035 g and 20 dwt. The last is the heaviest offcut that there can be.
test "a weight is shown to two decimals, in either unit" {
  (weight, grams, pennyweights) = each<(Grams, Text, Text)>(
    (0, "0.00 g", "0.00 dwt"),
    (0.01, "0.01 g", "0.01 dwt"),
    (0.02, "0.02 g", "0.01 dwt"),
    (7.25, "7.25 g", "4.66 dwt"),
    (31.10, "31.10 g", "20.00 dwt"),
    (51.80, "51.80 g", "33.31 dwt"),
    (1057.39, "1057.39 g", "679.92 dwt"),
  )
  expect shown(:grams, weight) == grams and shown(:pennyweights, weight) == pennyweights
}
