// Ways to work the page's fields, buttons and menus.
import test_tabs { BrowserTab, css }

pub fn enter(tab: BrowserTab, field: Str, text: Str) {
  tab.type(field, text)
  tab.press("enter")
}

// Puts the chosen piece there, unturned.
pub fn place(tab: BrowserTab, across: Str, down: Str) {
  enter(tab, "Turn", "0")
  enter(tab, "Across", across)
  enter(tab, "Down", down)
}

pub fn add_offcut(tab: BrowserTab, sample: Str) {
  tab.click("New offcut")
  tab.click(sample)
}

pub fn choose(tab: BrowserTab, name: Str) { tab.click(css(".scrap .scrap-name", text: name)) }
