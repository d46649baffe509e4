// Names for the parts of the page, and ways to read what it shows.
import test_tabs { BrowserTab, css }

// The scrap box has a card for each offcut, and a total for each metal.
pub const cards = css(".scrap")
pub const card_names = css(".scrap .scrap-name")
pub const card_weights = css(".scrap .weight")
pub const totals = css(".totals > div")

// The rows of Move to…
pub const destinations_offered = css(".destination")

// Step 3's weights: the offcut, the jewelry, the dust and the leftover.
pub const sum_weights = css(".sum dd")

// Its coordinates are millimeters.
pub const bench = css("#bench")
pub const verdict = css(".verdict > *")

pub fn benched(tab: BrowserTab) -> Text {
  tab.texts(css(".scrap[aria-pressed=true] .scrap-name")).join(" and ")
}

// The chosen piece's.
pub fn position(tab: BrowserTab) -> List<Text> {
  ["Across", "Down", "Turn"].map(it => tab.value(it))
}

pub fn drawn_outline(tab: BrowserTab) -> Text? { tab.attribute(css("#bench .outline"), "d") }

// All that the browser's own Print puts on paper, with the name of any drawing.
pub fn on_paper(tab: BrowserTab) -> Text {
  tab.set_printing(true)
  shown = tab.screen()
  tab.set_printing(false)
  shown.lines()[1..].join(" ")
}
