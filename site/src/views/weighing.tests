import test_tabs { BrowserTab, css }
import ../testing/controls { enter }
import ../testing/pointers { drag }
import ../testing/screen { sum_weights }
import ../testing/visits { open_blank, open_with_band }

with test_tabs

fn squares(tab: BrowserTab) -> List<Int> {
  Fate.all.map(fate => tab.count(css(".waffle .fate-{fate.name}")))
}

test "the sum, the chart and the table agree with a weighing by hand" {
  tab = open_with_band()
  expect tab.texts(css(".sum dt")) == ["The offcut", "Jewelry", "Dust", "Leftover"]
  expect tab.texts(sum_weights) == ["33.15 g", "1.89 g", "0.61 g", "30.65 g"]
  expect squares(tab) == [6, 2, 92]
  expect tab.texts(css(".waffle .title")) == ["6% jewelry", "2% dust", "92% leftover"]
  expect tab.texts(css("tbody tr")) == ["A Ring band finger, 17.3 mm 1.89 g"]
}

test "the alloy, the thickness, the margin and the holes all count" {
  // At 10.49 mg a square millimeter, these are areas of 3921.4, 229.96 and 126.12.
  tab = open_with_band()
  tab.type("Metal", "Fine silver")
  enter(tab, "Sheet thickness", "1")
  enter(tab, "Filing allowance", "0.7")
  tab.click("Round hole")
  drag(tab, [(20.0, 10.0), (25.0, 10.0)])
  expect tab.texts(sum_weights) == ["41.14 g", "2.41 g", "1.32 g", "37.41 g"]
}

test "a piece that doesn't fit uses no silver" {
  tab = open_with_band()
  enter(tab, "Down", "1")
  expect tab.texts(sum_weights) == ["33.15 g", "0.00 g", "0.00 g", "33.15 g"]
  expect tab.has_text(css(".weighing"), "1 piece doesn't fit yet")
  expect tab.texts(css("tbody tr")) == ["A Ring band finger, 17.3 mm runs off the metal"]
}

test "a bare offcut is all leftover" {
  tab = open_blank()
  expect squares(tab) == [0, 0, 100] and tab.is_visible("There are no pieces yet.")
}

test "each piece has its own weight, and they add up to the jewelry" {
  // The bezel is a strip of 35.98 by 4 mm.
  tab = open_with_band()
  tab.click("Add a piece")
  tab.click("Straight bezel")
  expect tab.texts(css("tbody tr"))
    == ["A Ring band finger, 17.3 mm 1.89 g", "B Oval bezel stone, 12 × 9 mm 1.19 g"]
  expect tab.texts(sum_weights)[1] == "3.08 g"

  tab.click("A Ring band")
  enter(tab, "Down", "90")
  expect tab.texts(sum_weights)[1] == "1.19 g"
}
