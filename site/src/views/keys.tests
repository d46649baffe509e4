import test_tabs { BrowserTab }
import ./visits { bench, drawn_outline, open_blank }

with test_tabs

// Moves the crosshair by whole millimeters, and presses Space there.
fn click_by_keys(tab: BrowserTab, across: Int, down: Int) {
  tab.focus(bench)
  for _ in 0..across.abs() {
    tab.press(if across < 0 { "shift+left" } else { "shift+right" })
  }

  for _ in 0..down.abs() {
    tab.press(if down < 0 { "shift+up" } else { "shift+down" })
  }

  tab.press("space")
}

test "an offcut can be drawn with the keyboard alone" {
  tab = open_blank()
  tab.press_in("Draw offcut", "enter")
  for (across, down) in [(0, 0), (12, 0), (0, 9)] { click_by_keys(tab, across, down) }
  tab.press("enter")
  expect drawn_outline(tab) == "M40 25L52 25L52 34Z"
}
