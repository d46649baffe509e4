import test_tabs { css }
import ../views/visits {
  bench, click_each, drag, drawn_outline, enter, open_blank, open_with_band, verdict,
}

with test_tabs

const card = "M0 0L80 0L80 50L0 50Z"

test "an offcut is drawn corner by corner, with each edge's length shown" {
  tab = open_blank()
  tab.click("Draw offcut")
  click_each(tab, [(10.0, 10.0), (50.0, 10.0), (50.0, 10.0), (50.0, 40.0)])
  tab.point_at(bench, 10.0, 10.0)
  expect tab.texts(css("#bench .length")) == ["40", "30", "50"]
  match each(0..3) {
    0 => click_each(tab, [(10.3, 10.2)])
    1 => tab.press("enter")
    else => tab.click("Finish")
  }

  expect drawn_outline(tab) == "M10 10L50 10L50 40Z"
  expect tab.texts(css("#bench .length")) == ["40 mm", "30 mm"]
}

test "an outline that crosses itself is refused, and can be mended" {
  tab = open_blank()
  tab.click("Draw offcut")
  click_each(tab, [(10.0, 10.0), (50.0, 10.0), (10.0, 40.0), (50.0, 40.0), (10.0, 10.0)])
  expect tab.is_visible("An outline can't cross or touch itself.") and drawn_outline(tab) == card
  tab.press(each("backspace", "ctrl+z"))
  tab.press("enter")
  expect drawn_outline(tab) == "M10 10L50 10L10 40Z"
}

test "a drawing that's abandoned leaves nothing behind" {
  tab = open_blank()
  tab.click("Draw offcut")
  click_each(tab, [(10.0, 10.0), (50.0, 10.0), (50.0, 40.0)])
  tab.press("escape")
  tab.click("Sawn hole")
  expect drawn_outline(tab) == card and tab.is_disabled("Back one")
}

test "a hole that's traced freehand under a piece spoils it" {
  tab = open_with_band()
  tab.click("Sawn hole")
  drag(tab, [(20.0, 10.0), (30.0, 10.0), (40.0, 10.0), (30.0, 24.0), (20.0, 10.0)])
  expect tab.attribute(css("#bench .hole"), "d") == "M20 10L40 10L30 24Z"
  expect tab.texts(verdict)[1] == "With its margin, A runs into an old hole."
}

test "a rectangle takes the size that was just typed" {
  tab = open_blank()
  tab.click("Draw offcut")
  enter(tab, "Width", "120")
  tab.type("Height", "32.5")
  tab.click("Use this rectangle")
  expect drawn_outline(tab) == "M0 0L120 0L120 32.5L0 32.5Z"
}
