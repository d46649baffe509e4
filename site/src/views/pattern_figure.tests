import test_tabs { css, open_tab }
import ../testing/controls { enter }
import ../testing/visits { open_blank }

with test_tabs

test "a band's pattern grows by pi times the sheet's thickness" {
  tab = open_blank()
  tab.click("Ring band")
  enter(tab, "Inside diameter", "18")
  enter(tab, "Sheet thickness", "2")
  expect tab.texts(css(".unrolled .title"))[..2] == ["62.83 × 4 mm", "6.28 mm added"]
  expect tab.attribute(css(".unrolled .blank"), "d") == "M-31.416 -2L31.416 -2L31.416 2L-31.416 2Z"
  expect tab.count(css(".unrolled .seam-mark")) == 2
}

test "a collet's pattern gives the lengths of its rim, its base and its side" {
  // At mid-thickness, the cone is 8 + 1.2 tan 14° + 0.8 cos 14° across, and narrows by 8 tan 14°.
  tab = open_blank()
  tab.click("Tapered collet")
  tab.type("Stone shape", "Round")
  expect tab.texts(css(".unrolled .title"))[..4]
    == ["Rim, 28.51 mm", "Base, 22.25 mm", "Side, 4.12 mm", "2.44 mm added"]
}

test "a cuff has no seam marks" {
  tab = open_blank()
  tab.click("Cuff")
  expect tab.count(css(".unrolled .seam-mark")) == 0 and tab.has_text(css(".unrolled"), "No seam")
}

test "each tab shows its own pattern" {
  tab = open_tab("/")
  tab.click("B Ring band")
  expect tab.texts(css(".unrolled .title"))[0] == "56.93 × 4 mm"
  tab.click("C Cushion bezel")
  expect tab.texts(css(".unrolled .title"))[0] == "41.54 × 3.5 mm"
}
