// Ways to lay a photo under the bench.
import codec
import test_tabs { BrowserTab, css }
import ./visits { open_blank }

// A plain picture of 400 by 260 pixels.
const plain_png = "iVBORw0KGgoAAAANSUhEUgAAAZAAAAEEAQMAAAA8hvDaAAAAA1BMVEWwmHCLubLkAAAAJElEQVR42u3BMQEAAADCoPVPbQsvoAAAAAAAAAAAAAAAAICHATPMAAHisM7gAAAAAElFTkSuQmCC"

fn choose_file(tab: BrowserTab, format: Str, contents: [u8]) {
  tab.click("Photo")
  tab.add_file("scrap", format, contents)
  tab.type(css(".workbench input[type=file]"), "scrap")
}

pub fn choose_photo(tab: BrowserTab) {
  choose_file(tab, "image/png", codec.from_base64(plain_png) else panic("it's base64"))
}

pub fn open_with_file(format: Str, contents: [u8]) -> BrowserTab {
  tab = open_blank()
  choose_file(tab, format, contents)
  tab
}

pub fn open_with_photo() -> BrowserTab {
  tab = open_blank()
  choose_photo(tab)
  tab
}
