// Ways to open the page, and to see what it has saved.
import json
import test_tabs { BrowserTab, open_blank_tab, open_tab }
import ../box/box { ScrapBox }
import ../job/job { Job }
import ./boxes { band_at, strip }
import ./controls { add_offcut, place }

// A test can't fill :unsent before a visit, so this opens the page and then reloads it.
pub fn open_with_box(box: ScrapBox) -> BrowserTab {
  tab = open_tab("/")
  tab.store(:unsent, "box", json.encode(box))
  tab.reload()
  tab
}

// It's Offcut 1, and the only one in the box.
pub fn open_with(job: Job) -> BrowserTab { open_with_box(ScrapBox(job)) }

// A bare offcut of 80 by 50 mm, in 0.8 mm sterling, with a margin of 0.6 mm. It's Offcut 2.
pub fn open_blank() -> BrowserTab {
  tab = open_tab("/")
  add_offcut(tab, "Blank sheet")
  tab
}

// The bare offcut, with a strip of 56.86 by 4 mm across its middle.
pub fn open_with_band() -> BrowserTab {
  tab = open_blank()
  tab.click("Ring band")
  place(tab, "40", "25")
  tab
}

// The same, but alone in the box and with nothing to undo.
pub fn open_with_saved_band() -> BrowserTab {
  open_with(Job { ..strip(:sterling, 0.8, 80.0, 50.0), pieces: [band_at(0, 40.0, 25.0)] })
}

pub fn open_touch_screen(width: Int, height: Int) -> BrowserTab {
  tab = open_blank_tab()
  tab.add_touch_screen()
  tab.resize(width, height)
  tab.visit("/")
  tab
}

pub fn saved_box(tab: BrowserTab) -> ScrapBox {
  json.try_decode<ScrapBox>(tab.stored(:unsent, "box") else "") else panic("no box is saved")
}

pub fn saved_job(tab: BrowserTab) -> Job { saved_box(tab).benched().job }

// For a test that goes through the page twice, and compares. A test's tabs share their storage, so
// the second visit would find the first one's box, and an open tab would go on following it.
pub fn end_visit(tab: BrowserTab) {
  tab.store(:unsent, "box", none)
  tab.close()
}
