import json
import test_tabs { BrowserTab, css, open_blank_tab, open_tab, role, wait }
import ./job/samples { Sample }
import ./testing/controls { add_offcut, enter }
import ./testing/screen { bench, card_weights, sum_weights, verdict }
import ./testing/visits { open_blank, saved_box }

with test_tabs

const sample_tabs: List<Text> = ["A Oval collet", "B Ring band", "C Cushion bezel", "D Cuff"]
const unreadable = "Your saved job couldn't be read, so this is a sample."

// The blank sheet, with a round hole of 10 mm at (40, 25) and a band at (40, 10).
const last_version_job = `{"sheet":{"alloy":"sterling","thickness":0.8,"kerf":0.3,"filing":0.3},"offcut":{"outline":[{"x":0,"y":0},{"x":80000,"y":0},{"x":80000,"y":50000},{"x":0,"y":50000}],"holes":[{"round":[{"x":40000,"y":25000},10]}]},"pieces":[{"id":0,"design":{"kind":"band","cut":"oval","sizes":[]},"placement":{"at":{"x":40000,"y":10000},"degrees":0}}]}`

test "the README's example runs as it's shown" {
  tab = open_tab("/")
  for button in ["New offcut", "Blank sheet", "Ring band"] { tab.click(button) }
  tab.type("Sheet thickness", "1")
  tab.type("US ring size", "7")
  tab.click("Fit them for me")
  wait(1s)
  expect tab.texts(verdict)[0] == "Ready to saw" and tab.is_enabled("Print the template")
  expect tab.texts(sum_weights) == ["41.44 g", "2.38 g", "0.78 g", "38.28 g"]
  expect tab.texts(css(".template li"))
    == ["A Ring band for a finger, 17.32 mm. File to 57.55 × 4 mm."]
}

test "adding an offcut can be undone and redone" {
  tab = open_blank()
  expect tab.count(role(:tab)) == 0
  tab.click("Undo")
  expect tab.texts(role(:tab)) == sample_tabs and tab.is_disabled("Undo")
  tab.click("Redo")
  expect tab.count(role(:tab)) == 0 and tab.is_disabled("Redo")
}

test "a look at a sample doesn't cost her the job that she has made" {
  tab = open_blank()
  tab.click("Cuff")
  add_offcut(tab, "Wedding bands")
  tab.reload()
  expect saved_box(tab).offcuts.map(it => it.job.pieces.size) == [4, 1, 2]
}

// Each changes just one thing about a job.
type Change =
  | alloy
  | thickness
  | kerf
  | filing
  | outline
  | holes
  | size
  | cut
  | place
  | turn
  | pieces

fn change(tab: BrowserTab, what: Change) {
  match what {
    :alloy => tab.type("Metal", "Argentium silver")
    :thickness => enter(tab, "Sheet thickness", "0.81")
    :kerf => enter(tab, "Saw cut", "0.31")
    :filing => enter(tab, "Filing allowance", "0.31")
    :outline => {
      tab.click("Draw offcut")
      enter(tab, "Width", "70")
      tab.click("Use this rectangle")
      if tab.is_visible("Keep the holes") { tab.click("Keep the holes") }
    }
    // This adds a hole to the blank sheet, and nudges the one in the middle of the suite.
    :holes => {
      tab.click("Round hole")
      tab.press_in(bench, "space")
      if tab.count(css("#bench .hole")) > 1 { tab.press("right") }
    }
    :size => enter(tab, "Stone length", "12.41")
    :cut => tab.type("Stone shape", "Cushion")
    :place => tab.press_in(bench, "right")
    :turn => tab.press_in(bench, "]")
    :pieces => tab.click("Remove piece A")
  }
}

test "no change reaches another offcut, and a new offcut leaves hers as it is" {
  set_time_limit(300s)
  what = Change.all[each(0..Change.all.size)]
  needs_a_piece = what is :size | :cut | :place | :turn | :pieces
  tab = open_blank()
  add_offcut(
    tab,
    if needs_a_piece or each(true, false) { Sample.suite.title } else { "Blank sheet" },
  )
  before = saved_box(tab).offcuts
  change(tab, what)
  hers = saved_box(tab).offcuts
  expect hers[..2] == before[..2] and hers[2] != before[2]

  add_offcut(tab, "Wedding bands")
  expect saved_box(tab).offcuts[..3] == hers
  expect tab.texts(role(:tab)) == ["A Ring band", "B Ring band"]
}

test "the job outlasts a reload" {
  tab = open_blank()
  tab.click("Cuff")
  tab.reload()
  expect tab.texts(role(:tab)) == ["A Cuff"]
}

// No page test can kill the browser. Of its areas, only :unsent is on disk at once.
test "the job is kept where a crash can't take it" {
  tab = open_blank()
  tab.click("Cuff")
  expect (tab.stored(:unsent, "box") else "").contains("cuff")
}

// The first version kept just one job, in :local.
fn open_with_oldest_job(saved: Str) -> BrowserTab {
  tab = open_blank_tab()
  tab.store(:local, "job", saved)
  tab.visit("/")
  tab
}

test "a job that the first version saved opens whole, as Offcut 1" {
  job = Sample.all[each(0..Sample.all.size)].job()
  tab = open_with_oldest_job(json.encode(job))
  expect tab.count(role(:alert)) == 0
  add_offcut(tab, "Blank sheet")
  expect saved_box(tab).offcuts[0] == ScrapBox(job).benched()
}

test "a job that an earlier version saved is opened, and doesn't come back over later work" {
  tab = open_with_oldest_job(json.encode(Sample.wedding.job()))
  tab.click("Remove piece A")
  tab.reload()
  expect tab.texts(role(:tab)) == ["B Ring band"]
}

test "the job that the last version saved opens as Offcut 1, with no warning" {
  tab = open_tab("/")
  tab.store(:local, "job", json.encode(Sample.wedding.job()))
  tab.store(:unsent, "job", last_version_job)
  tab.reload()
  expect tab.count(role(:alert)) == 0 and tab.texts(css(".job-bar .scrap-name")) == ["Offcut 1"]
  expect tab.texts(sum_weights)[0] == "32.50 g" and tab.is_enabled("Print the template")
  expect [tab.value("Across"), tab.value("Down")] == ["40", "10"]

  add_offcut(tab, "Blank sheet")
  expect saved_box(tab).offcuts.map(it => json.encode(it.job))[0] == last_version_job
  tab.reload()
  expect tab.texts(css(".job-bar .scrap-name")) == ["Offcut 2"]
}

test "a second tab's work shows in the first, whose Undo can't erase it" {
  first = open_blank()
  open_tab("/").click("Cuff")
  expect first.texts(role(:tab)) == ["A Cuff"] and first.is_disabled("Undo")
}

test "a saved job that's damaged gives way to the sample, and the page says so" {
  tab = open_with_oldest_job(`{"offcut":{"outline":[]}}`)
  expect tab.texts(role(:tab)) == sample_tabs and tab.is_visible(unreadable)
  tab.click("Remove piece A")
  expect not tab.is_visible(unreadable)
}

test "so does one with two pieces of one letter, a piece that can't be formed, or broken text" {
  tab = open_tab("/")
  (key, saved) = each(
    ("job", json.encode(Sample.suite.job())),
    ("box", json.encode(ScrapBox(Sample.suite.job()))),
  )
  (sound, damaged) = each((`"id":2`, `"id":1`), ("17.32", "-4"), ("cuff", "bangle"), ("]", ""))
  tab.store(:local, "job", if key == "box" { json.encode(Sample.wedding.job()) } else { none })
  tab.store(:unsent, key, saved.replace(sound, damaged))
  tab.reload()
  expect tab.texts(role(:tab)) == sample_tabs and tab.is_visible(unreadable.replace("job", key))
}

test "work goes on when the browser can't save it" {
  tab = open_blank()
  tab.set_storage_full(true)
  tab.click("Cuff")
  expect tab.texts(role(:tab)) == ["A Cuff"]
}

test "an old job's box grows even if it can never be saved" {
  tab = open_with_oldest_job(json.encode(Sample.wedding.job()))
  tab.set_storage_full(true)
  add_offcut(tab, "Blank sheet")
  expect tab.texts(card_weights) == ["31.88 g", "33.15 g"]
}

test "the page fits a phone and a tablet" {
  tab = open_tab("/")
  tab.resize(each(360, 800), 800)
  expect not tab.overflows_horizontally(css("html"))
}

test "there's room for twelve pieces" {
  set_time_limit(120s)
  tab = open_tab("/")
  for _ in 4..12 {
    tab.click("Add a piece")
    tab.click("Straight bezel")
  }

  expect tab.texts(role(:tab))[11] == "L Oval bezel" and tab.is_disabled("No more pieces")
}

test "nothing that's done at random breaks the page" {
  set_time_limit(120s)
  open_tab("/").run_random_steps(80)
}
