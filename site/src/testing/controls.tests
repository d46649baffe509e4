// Ways to work the page's fields, buttons and menus.
import test_tabs { BrowserTab, becomes_true, css }
import ./screen { destinations_offered }

pub fn enter(tab: BrowserTab, field: Str, text: Str) {
  tab.type(field, text)
  tab.press("enter")
}

// Puts the chosen piece there, unturned.
pub fn place(tab: BrowserTab, across: Str, down: Str) {
  enter(tab, "Turn", "0")
  enter(tab, "Across", across)
  enter(tab, "Down", down)
}

pub fn add_offcut(tab: BrowserTab, sample: Str) {
  tab.click("New offcut")
  tab.click(sample)
}

pub fn choose(tab: BrowserTab, name: Str) { tab.click(css(".scrap .scrap-name", text: name)) }

// Opens Move to… for the chosen piece, and waits for its search to end.
pub fn open_move_menu(tab: BrowserTab) {
  tab.click("Move to…")
  expect becomes_true(10s, () => tab.count(destinations_offered) > 0)
}

// Gives this file to Open a box.
pub fn open_box_file(tab: BrowserTab, contents: [u8]) {
  tab.add_file("box.json", "application/json", contents)
  tab.type(css(".backup input[type=file]"), "box.json")
}
