// Ways to open the page, which the page tests share.
import codec
import json
import test_tabs { BrowserTab, css, open_blank_tab, open_tab, wait }
import ../box/box { ScrapBox }
import ../job/job { Job }

// As if this job had been saved by an earlier version. A test can't fill :unsent before a visit.
pub fn open_with(job: Job) -> BrowserTab {
  tab = open_blank_tab()
  tab.store(:local, "job", json.encode(job))
  tab.visit("/")
  tab
}

pub fn open_with_box(box: ScrapBox) -> BrowserTab {
  tab = open_tab("/")
  tab.store(:unsent, "box", json.encode(box))
  tab.reload()
  tab
}

pub fn saved_box(tab: BrowserTab) -> ScrapBox {
  json.try_decode<ScrapBox>(tab.stored(:unsent, "box") else "") else panic("no box is saved")
}

pub fn saved_job(tab: BrowserTab) -> Job { saved_box(tab).benched().job }

pub fn add_offcut(tab: BrowserTab, sample: Str) {
  tab.click("New offcut")
  tab.click(sample)
}

pub const names = css(".scrap .scrap-name")
pub const totals = css(".totals > div")

pub fn choose(tab: BrowserTab, name: Str) { tab.click(css(".scrap .scrap-name", text: name)) }

pub fn benched(tab: BrowserTab) -> Text {
  tab.texts(css(".scrap[aria-pressed=true] .scrap-name")).join(" and ")
}

// A bare offcut of 80 by 50 mm, in 0.8 mm sterling, with a margin of 0.6 mm. It's Offcut 2.
pub fn open_blank() -> BrowserTab {
  tab = open_tab("/")
  add_offcut(tab, "Blank sheet")
  tab
}

// A plain picture of 400 by 260 pixels.
const plain_png = "iVBORw0KGgoAAAANSUhEUgAAAZAAAAEEAQMAAAA8hvDaAAAAA1BMVEWwmHCLubLkAAAAJElEQVR42u3BMQEAAADCoPVPbQsvoAAAAAAAAAAAAAAAAICHATPMAAHisM7gAAAAAElFTkSuQmCC"

fn choose_file(tab: BrowserTab, format: Str, contents: [u8]) {
  tab.click("Photo")
  tab.add_file("scrap", format, contents)
  tab.type(css(".workbench input[type=file]"), "scrap")
}

pub fn choose_photo(tab: BrowserTab) {
  choose_file(tab, "image/png", codec.from_base64(plain_png) else panic("it's base64"))
}

pub fn open_with_file(format: Str, contents: [u8]) -> BrowserTab {
  tab = open_blank()
  choose_file(tab, format, contents)
  tab
}

pub fn open_with_photo() -> BrowserTab {
  tab = open_blank()
  choose_photo(tab)
  tab
}

pub fn enter(tab: BrowserTab, field: Str, text: Str) {
  tab.type(field, text)
  tab.press("enter")
}

// Its coordinates are millimeters.
pub const bench = css("#bench")
pub const verdict = css(".verdict > *")

// The bare offcut, with a strip of 56.86 by 4 mm across its middle.
pub fn open_with_band() -> BrowserTab {
  tab = open_blank()
  tab.click("Ring band")
  place(tab, "40", "25")
  tab
}

pub fn place(tab: BrowserTab, across: Str, down: Str) {
  enter(tab, "Turn", "0")
  enter(tab, "Across", across)
  enter(tab, "Down", down)
}

// Presses at the first spot and moves through the rest, without letting go.
pub fn hold(tab: BrowserTab, spots: [(F64, F64)]) {
  for i, (x, y) in spots {
    tab.point_at(bench, x, y)
    if i == 0 { tab.pointer_down() }
  }
}

pub fn drag(tab: BrowserTab, spots: [(F64, F64)]) {
  hold(tab, spots)
  tab.pointer_up()
}

pub fn click_each(tab: BrowserTab, spots: [(F64, F64)]) {
  for spot in spots { drag(tab, [spot]) }
}

// The spot of the bench that's at these pixels of the screen.
pub fn spot_under(tab: BrowserTab, x: F64, y: F64) -> (F64, F64) {
  frame = tab.bounding_box(bench)
  view_box = tab.attribute(bench, "viewBox") else panic("the bench has one")
  [left, top, width, _] = view_box.split(' ').list().filter_map(it => it.to_float())
    else panic("a viewBox is four numbers")
  (left + (x - frame.x) * width / frame.width, top + (y - frame.y) * width / frame.width)
}

pub fn touch(tab: BrowserTab, x: F64, y: F64) {
  tab.finger_down(bench, x, y)
  tab.finger_up()
}

pub fn drawn_outline(tab: BrowserTab) -> Text? { tab.attribute(css("#bench .outline"), "d") }

// All that the browser's own Print puts on paper, with the name of any drawing.
pub fn on_paper(tab: BrowserTab) -> Text {
  tab.set_printing(true)
  shown = tab.screen()
  tab.set_printing(false)
  shown.lines()[1..].join(" ")
}

pub fn open_touch_screen(width: Int, height: Int) -> BrowserTab {
  tab = open_blank_tab()
  tab.add_touch_screen()
  tab.resize(width, height)
  tab.visit("/")
  tab
}

// As a hand does it, which leaves the page time to move before the button comes up.
pub fn click_slowly(tab: BrowserTab, target: Str) {
  tab.hover(target)
  tab.pointer_down()
  wait(100ms)
  tab.pointer_up()
}
