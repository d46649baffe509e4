// Ways to open the page, which the page tests share.
import test_tabs { BrowserTab, open_tab }

// A bare offcut of 80 by 50 mm, in 0.8 mm sterling, with a margin of 0.6 mm.
pub fn open_blank() -> BrowserTab {
  tab = open_tab("/")
  tab.click("New job")
  tab.click("Blank sheet")
  tab
}

pub fn enter(tab: BrowserTab, field: Str, text: Str) {
  tab.type(field, text)
  tab.press("enter")
}
