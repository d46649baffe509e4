import test_tabs { BrowserTab, css, open_tab, wait }
import ../job/job { Job }
import ../job/samples { Sample }
import ../testing/controls { enter }
import ../testing/pointers { hold, spot_under }
import ../testing/screen { bench, position, verdict }
import ../testing/visits { end_visit, open_touch_screen, open_with_band, saved_job }

with test_tabs

// It stays at the top of the window, so a place on the screen can be given from its corner.
const job_bar = css(".job-bar")

fn scroll_bench_to(tab: BrowserTab, top: F64) {
  tab.scroll_by(job_bar, 0.0, tab.bounding_box(bench).y - top)
  wait(1s)
  expect tab.bounding_box(bench).y.is_near(top, 1.0)
}

type Hand = mouse | finger

// A step on the bench itself would first scroll all of it into view.
const whole_page = css("html")

// Presses on the middle of the target, and moves right across the screen, whatever the page does.
fn pull(tab: BrowserTab, hand: Hand, target: Str, pixels: F64) {
  (box, bar) = (tab.bounding_box(target), tab.bounding_box(job_bar))
  (x, y) = (box.x + box.width / 2.0, box.y + box.height / 2.0)
  scrolled = -tab.bounding_box(whole_page).y
  if hand == :finger {
    tab.finger_down(whole_page, x, y + scrolled)
    wait(100ms)
    if pixels > 0.0 { tab.finger_move(job_bar, x + pixels - bar.x, y - bar.y) }
    tab.finger_up()
  } else {
    tab.point_at(whole_page, x, y + scrolled)
    tab.pointer_down()
    wait(100ms)
    tab.point_at(job_bar, x + pixels - bar.x, y - bar.y)
    tab.pointer_up()
  }
}

fn badge(letter: Str) -> Text { css("#bench .badge-letter", text: letter) }

test "a band that's dragged sideways doesn't drop, though step 1 gets shorter above it" {
  set_time_limit(120s)
  tab = open_touch_screen(1024, 768)
  scroll_bench_to(tab, 340.0)
  pull(tab, :finger, badge("B"), 20.0)
  expect tab.value("Down") == "51" and tab.texts(verdict)[0] == "Ready to saw"
  expect tab.value("Across").to_float() is some(across) and across.is_near(84.0, 0.3)
}

test "a click on a cuff that slips by a pixel doesn't move it" {
  set_time_limit(120s)
  tab = open_tab("/")
  tab.resize(1024, 768)
  tab.type("Stone shape", "Cushion")
  scroll_bench_to(tab, 340.0)
  pull(tab, :mouse, badge("D"), 1.0)
  expect tab.is_visible("Remove piece D") and position(tab) == ["74", "12", "0"]
}

fn millimeters_in(tab: BrowserTab, pixels: F64) -> F64 {
  spot_under(tab, pixels, 0.0).0 - spot_under(tab, 0.0, 0.0).0
}

// What could move the bench, or what's on it, as she takes hold.
data Upset { window: (Int, Int), bench_top: F64?, typed: (Text, Text)? = none, piece: Int }

test "whatever a press sets off, the piece that was under it moves just as far as the hand" {
  set_time_limit(300s)
  upset = each(
    Upset { window: (1024, 768), bench_top: 340.0, piece: 2 },
    Upset { window: (390, 800), bench_top: 450.0, piece: 1 },
    Upset { window: (1024, 2400), bench_top: none, piece: 1 },
    Upset { window: (1024, 2400), bench_top: none, typed: ("Name", "W".repeat(40)), piece: 0 },
    Upset { window: (1280, 800), bench_top: 200.0, typed: ("Across", "300"), piece: 1 },
    Upset { window: (1280, 800), bench_top: 200.0, typed: ("Across", "300"), piece: 0 },
  )
  tab = open_touch_screen(upset.window.0, upset.window.1)
  var expected = Sample.suite.job().pieces.map(piece => Vec.at(piece.placement.at))
  if upset.typed is some((field, text)) {
    tab.type(field, text)
    if field == "Across" { expected[0].x = 300.0 }
  }

  if upset.bench_top is some(top) { scroll_bench_to(tab, top) }
  expected[upset.piece].x += millimeters_in(tab, 20.0)
  pull(tab, each(Hand.mouse, Hand.finger), badge("ABCD"[upset.piece..upset.piece + 1]), 20.0)
  for i, piece in saved_job(tab).pieces {
    expect Vec.at(piece.placement.at).distance_to(expected[i]) < 0.01
  }

  // At the very top of the page, there may be no scrolling back to where it was.
  if upset.bench_top is some(top) { expect tab.bounding_box(bench).y.is_near(top, 1.5) }
}

test "scrolling the page in the middle of a drag doesn't move the piece" {
  set_time_limit(120s)
  tab = open_with_band()
  scroll_bench_to(tab, 150.0)
  (box, bar) = (tab.bounding_box(badge("A")), tab.bounding_box(job_bar))
  hold(tab, [spot_under(tab, box.x, box.y + box.height / 2.0)])
  scroll_bench_to(tab, 100.0)
  tab.point_at(job_bar, box.x - bar.x + 20.0, box.y + box.height / 2.0 - bar.y)
  tab.pointer_up()
  expect tab.value("Down") == "25" and tab.value("Across") != "40"
}

// Shortening the name pulls the bench up, and the page is already at its top.
fn after_renaming(tool: Str, hand: Hand, presses_enter: Bool) -> (Job, List<Text>, Text?) {
  tab = open_touch_screen(390, 3200)
  enter(tab, "Name", "W".repeat(40))
  tab.click(tool)
  tab.type("Name", "W")
  if presses_enter { tab.press("enter") }
  pull(tab, hand, css("#bench .hole:nth-of-type(2)"), if hand == :mouse { 20.0 } else { 0.0 })
  trail = if tool == "Sawn hole" { tab.attribute(css("#bench .trail"), "d") } else { none }
  found = (saved_job(tab), tab.texts(css(".workbench aside")), trail)
  end_visit(tab)
  found
}

test "the other tools act on the spot that was pressed too, though the bench moves away" {
  set_time_limit(300s)
  (tool, hand) = (each("Sawn hole", "Reshape", "Round hole"), each(Hand.mouse, Hand.finger))
  expect after_renaming(tool, hand, false) == after_renaming(tool, hand, true)
}

test "a tap on the bench doesn't press the button that slides under it" {
  set_time_limit(120s)
  tab = open_touch_screen(390, 3200)
  (button, view_box) = (tab.bounding_box("Zoom in"), tab.attribute(bench, "viewBox"))
  enter(tab, "Name", "W".repeat(40))
  expect not tab.bounding_box("Zoom in").overlaps(button)
  tab.type("Name", "Offcut 1")
  tab.finger_down(whole_page, button.x + button.width / 2.0, button.y + button.height / 2.0)
  tab.finger_up()
  expect tab.bounding_box("Zoom in") == button and tab.attribute(bench, "viewBox") == view_box
}
