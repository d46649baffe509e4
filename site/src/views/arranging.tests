import test_tabs { css, open_tab }
import ./visits { enter, open_blank, verdict }

with test_tabs

test "the verdict follows the margin" {
  tab = open_tab("/")
  expect tab.texts(verdict)[0] == "Ready to saw"
  enter(tab, "Filing allowance", "1.5")
  enter(tab, "Saw cut", "1")
  expect tab.texts(verdict)[0] == "Not ready"
  expect tab.attribute(css(".chosen .margin"), "stroke-width") == "5"

  // The bezel is 2.1 mm from the offcut's edge, and the cuff is 3.
  expect tab.texts(css(".tag .detail"))[2] == "runs off the metal"
}

test "a piece that outgrows its place is named" {
  tab = open_blank()
  expect tab.texts(verdict) == ["Nothing to saw yet", "Add a piece in step 1."]
  tab.click("Ring band")
  expect tab.texts(verdict)[0] == "Ready to saw"
  enter(tab, "Sheet thickness", "2")
  expect tab.texts(verdict) == ["Not ready", "With its margin, A runs off the metal."]
}
