import test_tabs { BrowserTab, css, open_tab, wait }
import ../testing/controls { add_offcut, choose }
import ../testing/screen { bench }
import ../testing/visits { open_with_saved_band, saved_job }

with test_tabs

fn view_and_piece(tab: BrowserTab) -> (Text?, List<Text>) {
  (tab.attribute(bench, "viewBox"), tab.texts(css("[role=tab][aria-selected=true]")))
}

test "each offcut has its own zoom and its own chosen piece" {
  tab = open_tab("/")
  whole = tab.attribute(bench, "viewBox")
  add_offcut(tab, "Wedding bands")
  unzoomed = tab.attribute(bench, "viewBox")
  for button in ["B Ring band", "Zoom in"] { tab.click(button) }
  zoomed = tab.attribute(bench, "viewBox")
  expect zoomed != unzoomed

  choose(tab, "Offcut 1")
  expect view_and_piece(tab) == (whole, ["A Oval collet"])
  tab.click("D Cuff")
  choose(tab, "Offcut 2")
  expect view_and_piece(tab) == (zoomed, ["B Ring band"])
  choose(tab, "Offcut 1")
  expect view_and_piece(tab) == (whole, ["D Cuff"])
}

// A test can't hold Ctrl while it turns the wheel, so the zoom that gives was checked by hand.
test "the wheel by itself scrolls the page, and leaves the bench alone" {
  set_time_limit(120s)
  tab = open_with_saved_band()
  tab.point_at(bench, 20.0, 10.0)
  (view_box, top, job) =
    (tab.attribute(bench, "viewBox"), tab.bounding_box(bench).y, saved_job(tab))
  tab.scroll_by(bench, 0.0, -100.0)
  wait(1s)
  expect tab.bounding_box(bench).y == top + 100.0 and tab.attribute(bench, "viewBox") == view_box
  expect saved_job(tab) == job and tab.is_disabled("Undo")
}
