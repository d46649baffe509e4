import test_tabs { BrowserTab, css, wait }
import ../box/box { ScrapBox }
import ../job/job { Job }
import ../job/samples { Sample }
import ../testing/boxes { four_offcuts }
import ../testing/pointers { click_slowly, touch }
import ../testing/screen { bench, benched, verdict }
import ../testing/visits {
  end_visit, open_with, open_with_band, open_with_box, saved_box, saved_job,
}

with test_tabs

test "a hole keeps the diameter that was typed for it, when a finger taps out the next" {
  set_time_limit(120s)
  tab = open_with_band()
  tab.click("Round hole")
  touch(tab, 20.0, 15.0)
  tab.type("Hole diameter", "18")
  touch(tab, 60.0, 42.0)
  expect tab.texts(verdict) == ["Not ready", "With its margin, A runs into an old hole."]
  expect tab.value("Hole diameter") == "6"
}

// What a jeweler might do next, with a number still in its field. The spots are in millimeters.
type Move = tap(F64, F64) | slide(F64, F64) | tap_on(Text) | key(Text) | browser_print

fn make(tab: BrowserTab, move: Move) {
  match move {
    :tap(x, y) => touch(tab, x, y)
    :slide(x, y) => {
      tab.finger_down(bench, x, y)
      tab.finger_move(bench, x, y + 9.0)
      tab.finger_up()
    }
    :tap_on(target) => tab.tap(target)
    :key(key) => tab.press(key)
    :browser_print => tab.set_printing(true)
  }
}

data Typing { first: List<Move> = [], field: Text, number: Text, next: Move }

// The job that's saved, and what its template says.
fn outcome(typing: Typing, presses_enter: Bool) -> (Job, List<Text>) {
  tab = open_with(Sample.suite.job())
  for move in typing.first { make(tab, move) }
  tab.type(typing.field, typing.number)
  if presses_enter { tab.press("enter") }
  expect tab.value(typing.field) == typing.number
  make(tab, typing.next)
  found = (saved_job(tab), tab.texts(css(".template li")))
  tab.set_printing(false)
  end_visit(tab)
  found
}

test "whatever comes next, a number that's typed counts as if Enter had been pressed" {
  set_time_limit(300s)
  corner: List<Move> = [:tap_on("Reshape"), :tap(148.0, 0.0)]
  hole: List<Move> = [:tap_on("Round hole"), :tap(23.0, 44.0)]
  typing = each(
    Typing { field: "Stone length", number: "13", next: :tap(74.0, 12.0) },
    Typing { field: "Stone length", number: "13", next: :tap_on("C Cushion bezel") },
    Typing { field: "Stone length", number: "13", next: :key("up") },
    Typing { field: "Turn", number: "40", next: :key("down") },
    Typing { field: "Saw cut", number: "0.2", next: :slide(60.0, 12.0) },
    Typing { field: "Sheet thickness", number: "1.2", next: :browser_print },
    Typing { first: corner, field: "Across", number: "150", next: :tap(148.0, 31.0) },
    Typing { first: corner, field: "Across", number: "150", next: :tap(135.0, 60.0) },
    Typing { first: hole, field: "Hole diameter", number: "25", next: :tap_on("Move patterns") },
  )
  expect outcome(typing, false) == outcome(typing, true)
}

type Press = after_enter | mouse | finger

// All that the page shows after a press on the control, and whether that took the focus. The name
// pushes everything below it down, and the window is too tall for scrolling to make up for that.
fn after_pressing(control: Str, press: Press) -> (Text, Text?, Bool) {
  tab = open_with_box(four_offcuts())
  tab.resize(390, 7000)
  tab.type("Name", "W".repeat(40))
  if press == :after_enter { tab.press("enter") }
  if press == :finger { tab.tap(control) } else { click_slowly(tab, control) }
  wait(1s)
  has_focus = tab.count(control) == 1 and tab.is_focused(control)
  found = (tab.screen(), tab.attribute(bench, "viewBox"), has_focus)
  end_visit(tab)
  found
}

test "every kind of control takes the click that ends an entry, as it would after Enter" {
  set_time_limit(300s)
  control = each(
    css(".scraps li:last-child button"),
    css("[role=tab]:last-child"),
    css("label[for=field-thickness]"),
    "Sheet thickness",
    "Add a piece",
    "Move to…",
    "Remove piece A",
    "Sawn hole",
    "Zoom in",
    "All sawn? Start again from the leftover",
  )
  expected = after_pressing(control, :after_enter)
  expect after_pressing(control, :mouse) == expected
  expect after_pressing(control, :finger) == expected
}

test "a number or a name that's still in its field outlasts a reload, unless it's refused" {
  set_time_limit(120s)
  tab = open_with_band()
  for typed in ["19.5", "195"] {
    tab.type("Inside diameter", typed)
    tab.reload()
    expect tab.value("Inside diameter") == "19.5"
    expect tab.has_text(css(".template li"), "File to 63.77 × 4 mm.")
  }

  tab.type("Name", "Mary")
  tab.reload()
  expect benched(tab) == "Mary"
}

type Leaving = reload | visit | away_and_back

// The box that she finds when she comes back.
fn box_after(leaving: Leaving, field: Str, text: Str, presses_enter: Bool) -> ScrapBox {
  tab = open_with_box(ScrapBox(Sample.suite.job()))
  tab.type(field, text)
  if presses_enter { tab.press("enter") }
  if leaving == :reload { tab.reload() } else { tab.visit("/?elsewhere") }
  if leaving == :away_and_back { tab.back() }
  found = saved_box(tab)
  end_visit(tab)
  found
}

test "however she leaves, what's typed in any kind of field is kept just as Enter would keep it" {
  set_time_limit(300s)
  (field, text, is_accepted) = each(
    ("Name", " Mary ", true),
    ("Name", " ", false),
    ("Sheet thickness", "1,2", true),
    ("Stone length", "13", true),
    ("Stone length", "130", false),
    ("Wall height", "20", false),
    ("Saw cut", "0.2", true),
    ("Across", "-3", true),
  )
  leaving = Leaving.all[each(0..Leaving.all.size)]
  found = box_after(leaving, field, text, false)
  expect found == box_after(leaving, field, text, true)
  expect (found != ScrapBox(Sample.suite.job())) == is_accepted
}
