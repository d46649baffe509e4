import test_tabs { css, open_tab, wait }
import ../testing/controls { add_offcut, choose, enter }
import ../testing/screen { verdict }
import ../testing/visits { open_with_band, saved_box }

with test_tabs

test "a heap is fitted in one step" {
  tab = open_tab("/")
  tab.click("New offcut")
  tab.click("Odd cabochons")
  heaped = tab.texts(verdict)
  expect heaped
    == ["Not ready", "With its margin, A runs into an old hole, and 1 other piece needs room."]
  tab.click("Fit them for me")
  wait(1s)
  expect tab.texts(verdict)[0] == "Ready to saw"
  tab.click("Undo")
  expect tab.texts(verdict) == heaped
}

test "a piece that's too long for the offcut is owned up to" {
  tab = open_with_band()
  tab.click("Add a piece")
  tab.click("Cuff")
  tab.click("Fit them for me")
  wait(1s)
  expect tab.has_text(css(".toast"), "No room was found for 1 piece.")
  expect tab.texts(css(".tag .detail")) == ["fits", "runs off the metal"]
}

test "a change that's made during a fit isn't lost" {
  tab = open_with_band()
  tab.click("Fit them for me")
  enter(tab, "Band width", "6")
  wait(1s)
  expect tab.value("Band width") == "6" and tab.has_text(css(".toast"), "nothing was moved")
}

test "a layout that's tighter than the fitter can manage is left alone" {
  tab = open_with_band()
  tab.click("Draw offcut")
  enter(tab, "Height", "5.2")
  tab.click("Use this rectangle")
  enter(tab, "Down", "2.6")
  tab.click("Fit them for me")
  wait(1s)
  expect tab.texts(verdict)[0] == "Ready to saw" and tab.has_text(css(".toast"), "so it stays")
}

test "a fit that ends after she has chosen a twin offcut moves nothing there" {
  tab = open_tab("/")
  for _ in 0..2 { add_offcut(tab, "Odd cabochons") }
  before = saved_box(tab).offcuts
  tab.click("Fit them for me")
  choose(tab, "Offcut 2")
  wait(1s)
  expect saved_box(tab).offcuts == before and tab.has_text(css(".toast"), "nothing was moved")
}
