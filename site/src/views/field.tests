import test_tabs
import ./visits { open_with_band, touch, verdict }

with test_tabs

test "a hole keeps the diameter that was typed for it, when a finger taps out the next" {
  set_time_limit(120s)
  tab = open_with_band()
  tab.click("Round hole")
  touch(tab, 20.0, 15.0)
  tab.type("Hole diameter", "18")
  touch(tab, 60.0, 42.0)
  expect tab.texts(verdict) == ["Not ready", "With its margin, A runs into an old hole."]
  expect tab.value("Hole diameter") == "6"
}
