import test_tabs { css }
import ./visits { open_with_band, place, verdict }

test "the leftover becomes the next job's offcut" with test_tabs {
  tab = open_with_band()
  tab.click("All sawn? Start again from the leftover")
  expect tab.texts(css(".sum dd")) == ["30.65 g", "0.00 g", "0.00 g", "30.65 g"]
  tab.click("Ring band")
  expect tab.texts(verdict)[0] == "Ready to saw"
  place(tab, "40", "25")
  expect tab.texts(verdict)[1] == "With its margin, A runs into an old hole."
}
