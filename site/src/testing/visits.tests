// Ways to open the page, and to see what it has saved.
import json
import test_tabs { BrowserTab, open_blank_tab, open_tab }
import ../box/box { ScrapBox }
import ../job/job { Job }
import ./controls { add_offcut, place }

// As if this job had been saved by an earlier version. A test can't fill :unsent before a visit.
pub fn open_with(job: Job) -> BrowserTab {
  tab = open_blank_tab()
  tab.store(:local, "job", json.encode(job))
  tab.visit("/")
  tab
}

pub fn open_with_box(box: ScrapBox) -> BrowserTab {
  tab = open_tab("/")
  tab.store(:unsent, "box", json.encode(box))
  tab.reload()
  tab
}

// A bare offcut of 80 by 50 mm, in 0.8 mm sterling, with a margin of 0.6 mm. It's Offcut 2.
pub fn open_blank() -> BrowserTab {
  tab = open_tab("/")
  add_offcut(tab, "Blank sheet")
  tab
}

// The bare offcut, with a strip of 56.86 by 4 mm across its middle.
pub fn open_with_band() -> BrowserTab {
  tab = open_blank()
  tab.click("Ring band")
  place(tab, "40", "25")
  tab
}

pub fn open_touch_screen(width: Int, height: Int) -> BrowserTab {
  tab = open_blank_tab()
  tab.add_touch_screen()
  tab.resize(width, height)
  tab.visit("/")
  tab
}

pub fn saved_box(tab: BrowserTab) -> ScrapBox {
  json.try_decode<ScrapBox>(tab.stored(:unsent, "box") else "") else panic("no box is saved")
}

pub fn saved_job(tab: BrowserTab) -> Job { saved_box(tab).benched().job }
