import test_tabs { BrowserTab, css, open_blank_tab, open_tab, role }
import ./job/samples { Sample }
import ./views/visits { bench, drawn_outline, enter, open_blank, open_with }

with test_tabs

const sample_tabs: List<Text> = ["A Oval collet", "B Ring band", "C Cushion bezel", "D Cuff"]
const unreadable = "Your saved job couldn't be read, so this is a sample."

test "starting a new job can be undone and redone" {
  tab = open_blank()
  expect tab.count(role(:tab)) == 0
  tab.click("Undo")
  expect tab.texts(role(:tab)) == sample_tabs and tab.is_disabled("Undo")
  tab.click("Redo")
  expect tab.count(role(:tab)) == 0 and tab.is_disabled("Redo")
}

test "a look at a sample doesn't cost her the job that she has made" {
  tab = open_blank()
  tab.click("Cuff")
  tab.click("New job")
  tab.click("Wedding bands")
  tab.reload()
  expect tab.texts(role(:tab)) == ["A Cuff"]
}

test "her job is replaced only if she agrees" {
  (answer, pieces) = each(("Keep mine", 1), ("Replace it", 2))
  tab = open_blank()
  tab.click("Cuff")
  tab.click("New job")
  tab.click("Wedding bands")
  tab.click(answer)
  expect tab.count(role(:tab)) == pieces
}

test "an offcut with no pieces yet is her job too" {
  tab = open_blank()
  change(tab, :outline)
  tab.click("New job")
  tab.click("Wedding bands")
  expect tab.is_visible("Replace your job?")
  tab.click("Keep mine")
  expect drawn_outline(tab) == "M0 0L70 0L70 50L0 50Z"
}

// Each changes just one thing about a job.
type Change =
  | alloy
  | thickness
  | kerf
  | filing
  | outline
  | holes
  | size
  | cut
  | place
  | turn
  | pieces

fn change(tab: BrowserTab, what: Change) {
  match what {
    :alloy => tab.type("Metal", "Argentium silver")
    :thickness => enter(tab, "Sheet thickness", "0.81")
    :kerf => enter(tab, "Saw cut", "0.31")
    :filing => enter(tab, "Filing allowance", "0.31")
    :outline => {
      tab.click("Draw offcut")
      enter(tab, "Width", "70")
      tab.click("Use this rectangle")
      if tab.is_visible("Keep the holes") { tab.click("Keep the holes") }
    }
    // This adds a hole to the blank sheet, and nudges the one in the middle of the suite.
    :holes => {
      tab.click("Round hole")
      tab.press_in(bench, "space")
      if tab.count(css("#bench .hole")) > 1 { tab.press("right") }
    }
    :size => enter(tab, "Stone length", "12.41")
    :cut => tab.type("Stone shape", "Cushion")
    :place => tab.press_in(bench, "right")
    :turn => tab.press_in(bench, "]")
    :pieces => tab.click("Remove piece A")
  }
}

test "any one change makes a sample her own, until it's undone" {
  set_time_limit(300s)
  what = Change.all[each(0..Change.all.size)]
  needs_a_piece = what is :size | :cut | :place | :turn | :pieces
  tab = if needs_a_piece or each(true, false) { open_tab("/") } else { open_blank() }
  change(tab, what)
  hers = tab.stored(:unsent, "job")
  for button in ["New job", "Wedding bands", "Keep mine"] { tab.click(button) }
  expect tab.stored(:unsent, "job") == hers

  for button in ["Undo", "New job", "Wedding bands"] { tab.click(button) }
  expect tab.texts(role(:tab)) == ["A Ring band", "B Ring band"]
}

test "the job outlasts a reload" {
  tab = open_blank()
  tab.click("Cuff")
  tab.reload()
  expect tab.texts(role(:tab)) == ["A Cuff"]
}

// No page test can kill the browser. Of its areas, only :unsent is on disk at once.
test "the job is kept where a crash can't take it" {
  tab = open_blank()
  tab.click("Cuff")
  expect (tab.stored(:unsent, "job") else "").contains("cuff")
}

test "a job that an earlier version saved is opened, and doesn't come back over later work" {
  tab = open_with(Sample.wedding.job())
  tab.click("Remove piece A")
  tab.reload()
  expect tab.texts(role(:tab)) == ["B Ring band"]
}

test "a second tab's work shows in the first, whose Undo can't erase it" {
  first = open_blank()
  open_tab("/").click("Cuff")
  expect first.texts(role(:tab)) == ["A Cuff"] and first.is_disabled("Undo")
}

test "a saved job that's damaged gives way to the sample, and the page says so" {
  tab = open_blank_tab()
  tab.store(:local, "job", `{"offcut":{"outline":[]}}`)
  tab.visit("/")
  expect tab.texts(role(:tab)) == sample_tabs and tab.is_visible(unreadable)
  tab.click("Remove piece A")
  expect not tab.is_visible(unreadable)
}

test "so does one with two pieces of one letter, a piece that can't be formed, or broken text" {
  tab = open_tab("/")
  tab.click("Remove piece A")
  saved = tab.stored(:unsent, "job") else panic("a change is saved at once")
  (sound, damaged) = each((`"id":2`, `"id":1`), ("17.32", "-4"), ("cuff", "bangle"), ("]", ""))
  tab.store(:unsent, "job", saved.replace(sound, damaged))
  tab.reload()
  expect tab.texts(role(:tab)) == sample_tabs and tab.is_visible(unreadable)
}

test "work goes on when the browser can't save it" {
  tab = open_blank()
  tab.set_storage_full(true)
  tab.click("Cuff")
  expect tab.texts(role(:tab)) == ["A Cuff"]
}

test "the page fits a phone and a tablet" {
  tab = open_tab("/")
  tab.resize(each(360, 800), 800)
  expect not tab.overflows_horizontally(css("html"))
}

test "there's room for twelve pieces" {
  set_time_limit(120s)
  tab = open_tab("/")
  for _ in 4..12 {
    tab.click("Add a piece")
    tab.click("Straight bezel")
  }

  expect tab.texts(role(:tab))[11] == "L Oval bezel" and tab.is_disabled("No more pieces")
}

test "nothing that's done at random breaks the page" {
  set_time_limit(120s)
  open_tab("/").run_random_steps(80)
}
