import test_tabs { css, open_tab }
import ../testing/controls { enter }
import ../testing/pointers { drag, hold }
import ../testing/screen { bench, position, verdict }
import ../testing/visits { open_with_band }

with test_tabs

test "a piece is judged as it's dragged, and the drag is one step to undo" {
  set_time_limit(120s)
  tab = open_with_band()
  hold(tab, [(30.0, 25.0), (30.0, 15.0), (30.0, 1.0)])
  expect tab.texts(verdict)[0] == "Not ready"
  tab.point_at(bench, 35.0, 10.0)
  tab.pointer_up()
  expect position(tab) == ["45", "10", "0"] and tab.texts(verdict)[0] == "Ready to saw"
  expect tab.attribute(css(".laid > g"), "transform") == "translate(45 10) rotate(0)"
  tab.press("ctrl+z")
  expect position(tab) == ["40", "25", "0"]
}

test "the round handle turns a piece about its middle" {
  set_time_limit(120s)
  tab = open_with_band()
  tab.hover(css(".turner"))
  tab.pointer_down()
  tab.point_at(bench, 60.0, 45.0)
  tab.pointer_up()
  expect position(tab) == ["40", "25", "45"]
}

test "a turn is to the nearest half degree, or to the nearest 15 with Shift held" {
  set_time_limit(120s)
  (holds_shift, turn) = each((false, "20"), (true, "15"))
  tab = open_with_band()
  if holds_shift { tab.key_down("shift") }
  tab.hover(css(".turner"))
  tab.pointer_down()
  tab.point_at(bench, 70.0, 36.0)
  tab.pointer_up()
  expect position(tab) == ["40", "25", turn]
}

test "Escape or Undo in the middle of a drag puts the piece back for good" {
  set_time_limit(120s)
  tab = open_with_band()
  hold(tab, [(30.0, 25.0), (30.0, 10.0)])
  tab.press(each("escape", "ctrl+z"))
  tab.point_at(bench, 30.0, 8.0)
  tab.pointer_up()
  expect position(tab) == ["40", "25", "0"]
}

test "a touch that's interrupted, or joined by a second finger, moves nothing" {
  set_time_limit(120s)
  tab = open_with_band()
  tab.finger_down(bench, 30.0, 25.0)
  tab.finger_move(bench, 30.0, 10.0)
  expect position(tab) == ["40", "10", "0"]
  if each(true, false) { tab.cancel_touch() } else { tab.finger_down(bench, 60.0, 40.0, finger: 2) }
  expect position(tab) == ["40", "25", "0"]
}

test "a drag doesn't erase what another tab saves meanwhile" {
  set_time_limit(120s)
  tab = open_with_band()
  other = open_tab("/")
  hold(tab, [(30.0, 25.0), (30.0, 10.0)])
  enter(other, "Band width", "6")
  tab.pointer_up()
  expect tab.value("Band width") == "6" and other.value("Band width") == "6"
}

test "the keys slide, turn and remove the chosen piece" {
  tab = open_with_band()
  for key in ["right", "shift+up", "[", "["] { tab.press_in(bench, key) }
  expect position(tab) == ["40.1", "24", "358"]
  tab.press("delete")
  expect tab.texts(verdict)[0] == "Nothing to saw yet"
}

test "a piece still follows the pointer after a zoom and a pan" {
  set_time_limit(120s)
  tab = open_with_band()
  tab.click("Zoom in")
  zoomed = tab.attribute(bench, "viewBox")
  drag(tab, [(40.0, 35.0), (45.0, 38.0)])
  expect tab.attribute(bench, "viewBox") != zoomed
  drag(tab, [(30.0, 25.0), (32.0, 20.0)])
  expect position(tab) == ["42", "20", "0"]
}

test "a piece can still be brought back after an arrow key has been held for some seconds" {
  set_time_limit(120s)
  tab = open_tab("/")
  tab.click("Remove piece A")
  tab.focus(bench)
  tab.key_down("right")
  for _ in 0..210 { tab.key_repeat("right") }
  tab.key_up("right")
  while tab.is_enabled("Undo") { tab.press("ctrl+z") }
  expect tab.count(css(".laid")) == 4
}

test "whatever a key does while it's held is one step to undo" {
  set_time_limit(120s)
  (target, key) = each(
    (bench, "down"),
    (bench, "]"),
    (bench, "delete"),
    (css("#field-stone_length"), "up"),
    (css("#field-turn"), "down"),
  )
  tab = open_tab("/")
  untouched = tab.texts(css("section"))
  tab.focus(target)
  for _ in 0..2 {
    tab.key_down(key)
    tab.key_repeat(key)
    tab.key_up(key)
  }

  for _ in 0..2 { tab.click("Undo") }
  expect tab.is_disabled("Undo") and position(tab) == ["46", "30", "10"]
  expect tab.texts(css("section")) == untouched
}
