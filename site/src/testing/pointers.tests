// A mouse or a finger. Spots on the bench are in millimeters.
import test_tabs { BrowserTab, wait }
import ./screen { bench }

// Presses at the first spot and moves through the rest, without letting go.
pub fn hold(tab: BrowserTab, spots: [(F64, F64)]) {
  for i, (x, y) in spots {
    tab.point_at(bench, x, y)
    if i == 0 { tab.pointer_down() }
  }
}

pub fn drag(tab: BrowserTab, spots: [(F64, F64)]) {
  hold(tab, spots)
  tab.pointer_up()
}

pub fn click_each(tab: BrowserTab, spots: [(F64, F64)]) {
  for spot in spots { drag(tab, [spot]) }
}

// The spot of the bench that's at these pixels of the screen.
pub fn spot_under(tab: BrowserTab, x: F64, y: F64) -> (F64, F64) {
  frame = tab.bounding_box(bench)
  view_box = tab.attribute(bench, "viewBox") else panic("the bench has one")
  [left, top, width, _] = view_box.split(' ').list().filter_map(it => it.to_float())
    else panic("a viewBox is four numbers")
  (left + (x - frame.x) * width / frame.width, top + (y - frame.y) * width / frame.width)
}

pub fn touch(tab: BrowserTab, x: F64, y: F64) {
  tab.finger_down(bench, x, y)
  tab.finger_up()
}

// As a hand does it, which leaves the page time to move before the button comes up.
pub fn click_slowly(tab: BrowserTab, target: Str) {
  tab.hover(target)
  tab.pointer_down()
  wait(100ms)
  tab.pointer_up()
}
