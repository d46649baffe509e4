import test_tabs { css, open_tab }
import ../patterns/design { Cut, Kind }
import ../testing/designs { Percent, entered, plain_band }

test "each sketch is labeled with its own measurements" with test_tabs {
  tab = open_tab("/")
  expect tab.texts(css(".formed .title"))
    == ["12.4 × 9.1 mm", "12.7 × 9.4 mm", "0.8 mm", "The seam"]
  tab.click("B Ring band")
  expect tab.texts(css(".formed .title")) == ["17.32 mm", "0.8 mm", "The seam"]
  tab.click("C Cushion bezel")
  expect tab.texts(css(".formed .title")) == ["12 × 9.5 mm", "12.1 × 9.6 mm", "0.8 mm", "The seam"]
  tab.click("D Cuff")
  expect tab.texts(css(".formed .title")) == ["58 × 44 mm", "0.8 mm", "26 mm"]
}

test "a band is drawn as wide as its finger and two thicknesses" {
  expect bounds_of(Sketch(plain_band, 2.0).metal).width().is_near(21.3, 0.02)
}

test "any piece can be sketched" (kind: Kind, cut: Cut, shares: [Percent; 6]) {
  bounds = bounds_of(Sketch(entered(kind, cut, shares), 0.8).metal)
  expect 1.0 < bounds.width() < 100.0 and 1.0 < bounds.height() < 100.0
}
