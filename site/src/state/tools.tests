import test_tabs { BrowserTab, css, open_tab, wait }
import ../job/samples { Sample }
import ../job/silhouette { Outline }
import ../testing/boxes { band_at, four_offcuts }
import ../testing/controls { add_offcut, choose, enter, open_box_file, open_move_menu, place }
import ../testing/pointers { click_each, drag, spot_under, touch }
import ../testing/screen { bench, drawn_outline, sum_weights, verdict }
import ../testing/visits {
  open_blank, open_touch_screen, open_with, open_with_band, open_with_box, saved_box, saved_job,
}

with test_tabs

const blank_outline = "M0 0L80 0L80 50L0 50Z"

test "an offcut is drawn corner by corner, with each edge's length shown" {
  set_time_limit(120s)
  tab = open_blank()
  tab.click("Draw offcut")
  click_each(tab, [(10.0, 10.0), (50.0, 10.0), (50.0, 10.0), (50.0, 40.0)])
  tab.point_at(bench, 10.0, 10.0)
  expect tab.texts(css("#bench .length")) == ["40", "30", "50"]
  match each(0..3) {
    0 => click_each(tab, [(10.3, 10.2)])
    1 => tab.press("enter")
    else => tab.click("Finish")
  }

  expect drawn_outline(tab) == "M10 10L50 10L50 40Z"
  expect tab.texts(css("#bench .length")) == ["40 mm", "30 mm"]
}

test "with Shift held, corners snap to whole millimeters" {
  set_time_limit(120s)
  tab = open_blank()
  tab.click("Draw offcut")
  tab.key_down("shift")
  click_each(tab, [(10.3, 9.8), (49.6, 10.4), (50.2, 39.7)])
  tab.key_up("shift")
  tab.click("Finish")
  expect drawn_outline(tab) == "M10 10L50 10L50 40Z" and tab.texts(sum_weights)[0] == "4.97 g"
}

test "an outline that crosses itself is refused, and can be mended" {
  set_time_limit(120s)
  tab = open_blank()
  tab.click("Draw offcut")
  click_each(tab, [(10.0, 10.0), (50.0, 10.0), (10.0, 40.0), (50.0, 40.0), (10.0, 10.0)])
  expect tab.is_visible("An outline can't cross or touch itself.")
    and drawn_outline(tab) == blank_outline
  tab.press(each("backspace", "ctrl+z"))
  tab.press("enter")
  expect drawn_outline(tab) == "M10 10L50 10L10 40Z"
}

test "a drawing that's abandoned leaves nothing behind" {
  set_time_limit(120s)
  tab = open_blank()
  tab.click("Draw offcut")
  click_each(tab, [(10.0, 10.0), (50.0, 10.0), (50.0, 40.0)])
  tab.press("escape")
  tab.click("Sawn hole")
  expect drawn_outline(tab) == blank_outline and tab.is_disabled("Back one")
}

test "a hole that's traced freehand under a piece spoils it" {
  set_time_limit(120s)
  tab = open_with_band()
  tab.click("Sawn hole")
  drag(tab, [(20.0, 10.0), (30.0, 10.0), (40.0, 10.0), (30.0, 24.0), (20.0, 10.0)])
  expect tab.attribute(css("#bench .hole"), "d") == "M20 10L40 10L30 24Z"
  expect tab.texts(verdict)[1] == "With its margin, A runs into an old hole."
}

test "a rectangle takes the size that was just typed" {
  tab = open_blank()
  tab.click("Draw offcut")
  enter(tab, "Width", "120")
  tab.type("Height", "32.5")
  tab.click("Use this rectangle")
  expect drawn_outline(tab) == "M0 0L120 0L120 32.5L0 32.5Z"
}

test "corners are dragged, added, typed and removed" {
  set_time_limit(120s)
  tab = open_blank()
  tab.click("Reshape")
  drag(tab, [(80.0, 50.0), (70.0, 45.0)])
  drag(tab, [(40.0, 0.0), (40.0, 10.0)])
  enter(tab, "Across", "33")
  expect drawn_outline(tab) == "M0 0L33 10L80 0L70 45L0 50Z"
  tab.press_in(bench, "delete")
  tab.press("delete")
  expect drawn_outline(tab) == "M0 0L80 0L70 45L0 50Z"
}

test "a corner can't be dragged across an edge, and a triangle can't lose one" {
  set_time_limit(120s)
  tab = open_blank()
  tab.click("Reshape")
  drag(tab, [(80.0, 50.0), (40.0, 10.0), (40.0, -5.0)])
  expect drawn_outline(tab) == "M0 0L80 0L40 10L0 50Z"
  tab.click("Remove corner")
  click_each(tab, [(0.0, 0.0)])
  tab.click("Remove corner")
  expect tab.is_visible("An outline needs at least three corners.")
  expect drawn_outline(tab) == "M0 0L80 0L0 50Z"
}

test "a corner can be typed as far as a page allows, and no farther" {
  set_time_limit(120s)
  tab = open_with(Sample.blank.job())
  tab.click("Reshape")
  click_each(tab, [(80.0, 0.0)])
  enter(tab, "Across", "210.1")
  expect tab.is_visible("An offcut can be up to 210 × 160 mm, so that it prints on one page.")
  expect tab.value("Across") == "80" and tab.is_disabled("Undo")
  enter(tab, "Across", "210")
  expect tab.value("Across") == "210" and tab.texts(sum_weights)[0] == "60.09 g"
}

// The offcut's only hole, and what the offcut weighs.
fn hole_and_weight(tab: BrowserTab) -> (Text, Text) {
  (tab.attribute(css("#bench .hole"), "d") else "no hole", tab.texts(sum_weights)[0])
}

test "a sawn hole is dragged whole or by a corner, and each drag is one step" {
  set_time_limit(120s)
  tab = open_blank()
  tab.click("Sawn hole")
  click_each(tab, [(10.0, 10.0), (30.0, 10.0), (30.0, 20.0), (10.0, 20.0)])
  tab.click("Finish")
  expect hole_and_weight(tab) == ("M10 10L30 10L30 20L10 20Z", "31.49 g")
  tab.click("Reshape")
  drag(tab, [(20.0, 15.0), (50.0, 35.0)])
  expect hole_and_weight(tab) == ("M40 30L60 30L60 40L40 40Z", "31.49 g")
  drag(tab, [(60.0, 40.0), (70.0, 40.0)])
  expect hole_and_weight(tab) == ("M40 30L60 30L70 40L40 40Z", "31.08 g")
  tab.click("Undo")
  expect hole_and_weight(tab) == ("M40 30L60 30L60 40L40 40Z", "31.49 g")
}

test "a round hole is dragged out, resized, moved and removed" {
  set_time_limit(120s)
  tab = open_with_band()
  tab.click("Round hole")
  drag(tab, [(40.0, 15.0), (43.0, 19.0)])
  expect tab.value("Hole diameter") == "10" and tab.texts(verdict)[0] == "Ready to saw"
  enter(tab, "Hole diameter", "14.9")
  expect tab.texts(verdict)[0] == "Not ready"
  drag(tab, [(42.0, 15.0), (42.0, 12.0)])
  expect tab.value("Down") == "12" and tab.texts(verdict)[0] == "Ready to saw"
  expect tab.count(css("#bench .hole")) == 1
  tab.click("Remove hole")
  expect tab.count(css("#bench .hole")) == 0
}

test "undoing a new hole takes its fields away" {
  set_time_limit(120s)
  tab = open_blank()
  tab.click("Round hole")
  click_each(tab, [(40.0, 15.0)])
  expect tab.value("Hole diameter") == "6"
  tab.click("Undo")
  expect not tab.is_visible("Hole diameter")
}

test "half an outline is still there after a look at the photo" {
  set_time_limit(120s)
  tab = open_blank()
  tab.click("Draw offcut")
  click_each(tab, [(10.0, 10.0), (50.0, 10.0), (50.0, 40.0)])
  tab.click("Photo")
  tab.click("Draw offcut")
  expect tab.is_enabled("Finish")
}

test "an unfinished outline outlasts the other tools and a new offcut" {
  set_time_limit(120s)
  (drawing, drawn) =
    each((Tool.outline, css("#bench .outline")), (Tool.sawn_hole, css("#bench .hole")))
  tab = open_blank()
  tab.click(drawing.title)
  click_each(tab, [(10.0, 10.0), (50.0, 10.0)])
  for other in Tool.all.filter(it => it != drawing) {
    tab.click(other.title)
    if other.draws { click_each(tab, [(20.0, 30.0)]) }
  }

  add_offcut(tab, "Blank sheet")
  tab.click(drawing.title)
  expect tab.is_visible("0 corners drawn")
  click_each(tab, [(20.0, 30.0)])
  choose(tab, "Offcut 2")
  click_each(tab, [(50.0, 40.0)])
  tab.click("Finish")
  expect tab.attribute(drawn, "d") == "M10 10L50 10L50 40Z"
}

test "the browser asks before leaving just while an outline is unfinished" {
  set_time_limit(120s)
  (next, questions) = each(("Photo", 1), ("Back one", 1), ("Finish", 0), ("Cancel", 0))
  tab = open_blank()
  tab.click(each("Draw offcut", "Sawn hole"))
  click_each(tab, [(10.0, 10.0), (50.0, 10.0), (50.0, 40.0)])
  tab.click(next)
  tab.reload()
  expect tab.browser_messages().count(it => it == "Leave site?") == questions
}

// Its last corner is 14 pixels from its first, which a fingertip covers.
fn tap_out_strip_on_phone(tool: Tool) -> BrowserTab {
  tab = open_touch_screen(390, 800)
  add_offcut(tab, "Blank sheet")
  tab.click(tool.title)
  expect tab.has_text(css("#bench-hint"), "Finish")
  for (x, y) in [(10.0, 20.0), (70.0, 20.0), (70.0, 24.0), (10.0, 24.0)] { touch(tab, x, y) }
  tab
}

test "a narrow slot that's tapped out on a phone has four corners, and spoils a band across it" {
  set_time_limit(120s)
  tab = tap_out_strip_on_phone(:sawn_hole)
  expect tab.is_visible("4 corners drawn")
  tab.tap("Finish")
  expect tab.texts(sum_weights)[0] == "31.16 g"
  tab.click("Ring band")
  place(tab, "40", "25")
  enter(tab, "Turn", "4")
  expect tab.texts(verdict) == ["Not ready", "With its margin, A runs into an old hole."]
}

test "a narrow strip is finished by a fifth tap, on its first corner" {
  set_time_limit(120s)
  tab = tap_out_strip_on_phone(:outline)
  expect drawn_outline(tab) == blank_outline
  touch(tab, 10.0, 20.0)
  expect drawn_outline(tab) == "M10 20L70 20L70 24L10 24Z" and tab.texts(sum_weights)[0] == "1.99 g"
}

test "three clicks and one on the first corner give a triangle" {
  set_time_limit(120s)
  tab = open_blank()
  tab.click("Draw offcut")
  click_each(tab, [(10.0, 10.0), (40.0, 10.0), (40.0, 30.0), (10.0, 10.0)])
  expect drawn_outline(tab) == "M10 10L40 10L40 30Z"
}

fn open_with_band_across_hole() -> BrowserTab {
  job = Job { silhouette: Silhouette.rectangle(80.0, 50.0), pieces: [band_at(0, 40.0, 25.0)] }
  open_with(job.with_hole(Hole.punched(Vec(40.0, 25.0), 10.0)))
}

fn use_rectangle(tab: BrowserTab, width: Str) {
  tab.click("Draw offcut")
  enter(tab, "Width", width)
  tab.click("Use this rectangle")
}

test "correcting the outline doesn't hide the hole under a band" {
  tab = open_with_band_across_hole()
  expect tab.texts(sum_weights)[0] == "32.50 g"
  use_rectangle(tab, "82")
  expect tab.texts(verdict)[0] == "Not ready"
  if each(true, false) { tab.click("Keep the holes") } else { tab.press("escape") }
  expect tab.texts(sum_weights)[0] == "33.33 g"
  expect tab.texts(verdict)[1] == "With its margin, A runs into an old hole."
  tab.click("Undo")
  expect tab.texts(sum_weights)[0] == "32.50 g"
}

test "the holes can be cleared along with the outline, and with none nothing is asked" {
  tab = open_with_band_across_hole()
  use_rectangle(tab, "82")
  tab.click("Clear them")
  expect tab.texts(verdict)[0] == "Ready to saw"
  expect tab.texts(sum_weights) == ["33.98 g", "1.89 g", "0.61 g", "31.48 g"]
  tab.click("Undo")
  expect drawn_outline(tab) == blank_outline and tab.count(css("#bench .hole")) == 1
  tab.click("Redo")
  use_rectangle(tab, "80")
  expect drawn_outline(tab) == blank_outline and not tab.is_visible("Clear them")
}

type Way =
  | rectangle
  | same_rectangle
  | button
  | enter_key
  | space_key
  | held_space
  | click
  | tap
  | freehand

// Gives the 80 by 50 mm offcut a new outline, and returns that.
fn redraw(tab: BrowserTab, way: Way) -> Outline {
  corners: List<(F64, F64)> = [(40.0, 25.0), (70.0, 25.0), (70.0, 45.0)]
  tab.click("Draw offcut")
  if way is :button | :enter_key | :space_key | :held_space | :click { click_each(tab, corners) }
  match way {
    :rectangle | :same_rectangle => {
      width = if way == :rectangle { 30.0 } else { 80.0 }
      use_rectangle(tab, "{width}")
      return Silhouette.rectangle(width, 50.0).outline
    }
    :button => tab.click("Finish")
    :enter_key => tab.press("enter")
    :space_key => {
      tab.point_at(bench, 40.0, 25.0)
      tab.press("space")
    }
    :held_space => {
      tab.key_down("space")
      tab.point_at(bench, 40.0, 25.0)
      tab.key_repeat("space")
      tab.key_up("space")
    }
    :click => click_each(tab, [corners[0]])
    :tap => for (x, y) in corners + [corners[0]] { touch(tab, x, y) }
    :freehand => drag(tab, corners + [corners[0]])
  }

  corners.map(((x, y)) => Vec(x, y).point())
}

// The first hole covers all of the triangle that `redraw` draws, and the others are off it.
fn holed_job() -> Job {
  holes = [
    Hole.punched(Vec(55.0, 35.0), 40.0),
    Hole.punched(Vec(0.0, 40.0), 6.0),
    Hole.through([Vec(5.0, 5.0), Vec(35.0, 5.0), Vec(5.0, 15.0)]),
  ]
  Job {
    ..Sample.wedding.job(),
    silhouette: Silhouette { ..Silhouette.rectangle(80.0, 50.0), holes },
  }
}

test "however an outline is given, the holes stay put unless she clears them, and it's one step" {
  set_time_limit(400s)
  (way, answer) = (Way.all[each(0..Way.all.size)], each("Keep the holes", "Clear them", "escape"))
  before = holed_job()
  tab = open_with(before)
  outline = redraw(tab, way)
  expect tab.is_visible("Clear them")
  if answer == "escape" { tab.press(answer) } else { tab.click(answer) }

  holes = if answer == "Clear them" { [] } else { before.silhouette.holes }
  after = Job { ..before, silhouette: Silhouette { outline, holes } }
  if after != before {
    expect saved_job(tab) == after
    tab.click("Undo")
    expect saved_job(tab) == before
  }

  expect tab.is_disabled("Undo") and tab.count(css("#bench .hole")) == 3
}

test "nothing is asked about an outline that's refused" {
  set_time_limit(120s)
  tab = open_with(holed_job())
  tab.click("Draw offcut")
  click_each(tab, [(10.0, 10.0), (50.0, 10.0), (10.0, 40.0), (50.0, 40.0), (10.0, 10.0)])
  expect tab.is_visible("An outline can't cross or touch itself.")
    and not tab.is_visible("Clear them")
  expect drawn_outline(tab) == blank_outline and tab.count(css("#bench .hole")) == 3
}

test "leaving without an answer keeps both the new outline and the holes" {
  tab = open_with(holed_job())
  use_rectangle(tab, "82")
  tab.reload()
  expect drawn_outline(tab) == "M0 0L82 0L82 50L0 50Z" and tab.count(css("#bench .hole")) == 3
}

test "her answer doesn't clear the holes of a job that another tab has started meanwhile" {
  tab = open_with(holed_job())
  use_rectangle(tab, "82")
  other = open_tab("/")
  for button in ["New offcut", "Odd cabochons"] { other.click(button) }
  tab.click("Clear them")
  expect tab.count(css("#bench .hole")) == 5 and tab.has_text(css(".toast"), "holes were kept")
}

test "the tap that finishes an outline doesn't press the button that appears under it" {
  set_time_limit(120s)
  tab = open_with(holed_job())
  _ = redraw(tab, :tap)
  wait(1s)
  button = tab.bounding_box("Clear them")
  tab.press("escape")
  tab.click("Draw offcut")
  (x, y) = spot_under(tab, button.x + button.width / 2.0, button.y + button.height / 2.0)
  for (across, down) in [(x, y), (x - 20.0, y), (x - 20.0, y + 10.0), (x, y)] {
    touch(tab, across, down)
  }

  expect tab.count(css("#bench .hole")) == 3 and tab.is_visible("Clear them")
}

test "her answer doesn't clear the holes of a twin that another tab has put on the bench" {
  tab = open_with(Sample.blank.job().with_hole(Hole.punched(Vec(40.0, 25.0), 6.0)))
  add_offcut(tab, "Blank sheet")
  tab.click("Round hole")
  tab.press_in(bench, "space")
  use_rectangle(tab, "80")
  box = saved_box(tab)
  expect box.offcuts[0].job == box.offcuts[1].job
  choose(open_tab("/"), "Offcut 1")
  tab.click("Clear them")
  expect saved_box(tab).offcuts == box.offcuts and tab.has_text(css(".toast"), "holes were kept")
}

test "a hole that's picked on one offcut isn't picked on the next" {
  tab = open_with(holed_job())
  add_offcut(tab, "Blank sheet")
  tab.click("Round hole")
  tab.press_in(bench, "space")
  expect tab.is_visible("Remove hole")
  choose(tab, "Offcut 1")
  expect not tab.is_visible("Remove hole")
}

// The ways in which other work comes to the bench.
type Switch = choosing | removing | new_offcut | moving | all_sawn | opening

fn switch_work(tab: BrowserTab, switch: Switch) {
  match switch {
    :choosing => choose(tab, "Big sheet")
    :removing => for button in ["Remove offcut", "Remove it"] { tab.click(button) }
    :new_offcut => add_offcut(tab, "Blank sheet")
    :moving => {
      open_move_menu(tab)
      tab.click(css(".destination b", text: "Big sheet"))
    }
    :all_sawn => tab.click("All sawn? Start again from the leftover")
    :opening => {
      tab.click("Save the box")
      open_box_file(tab, tab.downloads()[0].body)
      tab.click("Replace it")
    }
  }
}

test "new work starts with Move patterns, but choosing or removing an offcut keeps the tool" {
  set_time_limit(180s)
  switch = Switch.all[each(0..Switch.all.size)]
  tab = open_with_box(four_offcuts())
  tab.click("Round hole")
  switch_work(tab, switch)
  expect saved_box(tab) != four_offcuts()
  expect tab.texts(css(".tool-bar [aria-pressed=true]"))
    == [if switch is :choosing | :removing { "Round hole" } else { "Move patterns" }]
}
