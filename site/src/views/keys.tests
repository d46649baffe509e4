import test_tabs { BrowserTab, css }
import ../job/job { Job }
import ../state/tools { Tool }
import ../testing/photos { open_with_photo }
import ../testing/pointers { click_each }
import ../testing/screen { bench, drawn_outline }
import ../testing/visits { end_visit, open_blank, open_with_saved_band, saved_job }

with test_tabs

// Moves the crosshair by whole millimeters, and presses Space there.
fn click_by_keys(tab: BrowserTab, across: Int, down: Int) {
  tab.focus(bench)
  for _ in 0..across.abs() {
    tab.press(if across < 0 { "shift+left" } else { "shift+right" })
  }

  for _ in 0..down.abs() {
    tab.press(if down < 0 { "shift+up" } else { "shift+down" })
  }

  tab.press("space")
}

test "an offcut can be drawn with the keyboard alone" {
  tab = open_blank()
  tab.press_in("Draw offcut", "enter")
  for (across, down) in [(0, 0), (12, 0), (0, 9)] { click_by_keys(tab, across, down) }
  tab.press("enter")
  expect drawn_outline(tab) == "M40 25L52 25L52 34Z"
}

// Two clicks leave something to see in every tool. The second is on the middle of an edge.
fn after_two_clicks(tool: Tool, by_keys: Bool) -> (Job, List<Text>, Text?, List<F64?>) {
  tab = open_with_photo()
  tab.click(tool.title)
  if by_keys {
    click_by_keys(tab, 0, -15)
    if tool == :round_hole { tab.press("space") }
    click_by_keys(tab, 0, -10)
  } else {
    click_each(tab, [(40.0, 10.0), (40.0, 0.0)])
  }

  // A photo's marks aren't snapped, and the browser rounds where the mouse is by 0.003 px or so.
  mark = css("#bench .picked:last-of-type")
  place: List<Text> = if tab.count(mark) == 1 { ["cx", "cy"] } else { [] }
  found = (
    saved_job(tab),
    tab.texts(css(".workbench aside")),
    if tool.draws { tab.attribute(css("#bench .trail"), "d") } else { none },
    place.map(name => tab.attribute(mark, name)?.to_float()?.round_to(1)),
  )
  end_visit(tab)
  found
}

test "in every tool that takes clicks, Space at the crosshair does what a click does" {
  set_time_limit(180s)
  tool = Tool.all[each(1..Tool.all.size)]
  expect after_two_clicks(tool, true) == after_two_clicks(tool, false)
}

test "the view follows the crosshair, which says where it is" {
  tab = open_blank()
  tab.click("Draw offcut")
  click_by_keys(tab, 0, -40)
  frame = (tab.attribute(bench, "viewBox") else "").split(' ').list()
  expect tab.texts(css(".crosshair")) == ["40, -15"] and (frame[1].to_float() else 0.0) < -15.0
}

test "Undo goes back 200 steps, and no further" {
  set_time_limit(300s)
  tab = open_with_saved_band()
  tab.focus(bench)
  for _ in 0..205 { tab.press("]") }
  expect tab.value("Turn") == "205"
  for _ in 0..199 { tab.press("ctrl+z") }
  expect tab.value("Turn") == "6" and tab.is_enabled("Undo")
  tab.press("ctrl+z")
  expect tab.value("Turn") == "5" and tab.is_disabled("Undo")
  tab.press("ctrl+shift+z")
  expect tab.value("Turn") == "6"
}
