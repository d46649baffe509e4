import test_tabs { css, open_tab, role }
import ./visits { enter, open_blank }

with test_tabs

test "a ring size fills in the diameter and the circumference" {
  tab = open_blank()
  tab.click("Ring band")
  enter(tab, "US ring size", "9,75")
  tab.press("up")
  expect ["US ring size", "Inside diameter", "Circumference"].map(it => tab.value(it))
    == ["10", "19.76", "62.07"]
}

test "an entry that's turned down is explained, and doesn't stay in its field" {
  tab = open_tab("/")
  enter(tab, "Stone length", each("", "twelve", "-3", "51", "NaN"))
  expect tab.is_visible("Stone length has to be from 2 to 50 mm.")
  expect tab.value("Stone length") == "12.4" and tab.is_disabled("Undo")
}

test "an arrow key goes on from what's typed, or from the old value if that won't do" {
  (typed, stepped) = each(("13", "13.1"), ("", "12.5"), ("51", "12.5"))
  tab = open_tab("/")
  tab.type("Stone length", typed)
  tab.press("up")
  expect tab.value("Stone length") == stepped
}

test "a collet that couldn't be formed is turned down" {
  tab = open_tab("/")
  enter(tab, "Wall height", "18")
  expect tab.has_text(css(".toast"), "The wall would pinch shut")
    and tab.value("Wall height") == "6"
}

test "a number that's typed just before changing tabs goes to its own piece" {
  tab = open_tab("/")
  tab.type("Wall height", "5")
  tab.click("C Cushion bezel")
  expect tab.value("Wall height") == "3.5"
  tab.click("A Oval collet")
  expect tab.value("Wall height") == "5"
}

test "pieces keep their letters, and a new one takes the first that's free" {
  tab = open_tab("/")
  tab.click("B Ring band")
  tab.click("Remove piece B")
  tab.click("Add a piece")
  tab.click("Straight bezel")
  tab.type("Stone shape", "Freeform")
  expect tab.texts(role(:tab)) == ["A Oval collet", "B Freeform bezel", "C Cushion bezel", "D Cuff"]
  expect tab.value("Stone girth") == "45"
}

test "a stone keeps its length and width when it's called a cushion" {
  tab = open_blank()
  tab.click("Straight bezel")
  enter(tab, "Stone length", "6")
  enter(tab, "Stone width", "4")
  tab.type("Stone shape", "Cushion")
  expect ["Stone length", "Stone width", "Corner radius"].map(it => tab.value(it))
    == ["6", "4", "2"]
}

test "a shape that the stone's size doesn't allow is turned down" {
  tab = open_tab("/")
  tab.type("Stone shape", "Cushion")
  enter(tab, "Stone length", "40")
  tab.type("Stone shape", "Oval")
  expect tab.has_text(css(".toast"), "The wall would pinch shut")
  expect ["Stone shape", "Stone length", "Stone width"].map(it => tab.value(it))
    == ["cushion", "40", "9.1"]
}
