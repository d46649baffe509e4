import test_tabs { BrowserTab, css, open_tab }
import ./visits { click_each, enter, open_blank, open_with_band, place }

with test_tabs

const pixels_per_mm = 96.0 / 25.4

// The width and the height of something on the paper, in millimeters.
fn printed_size(tab: BrowserTab, selector: Str) -> List<Text> {
  box = tab.bounding_box(css(".template {selector}"))
  [box.width, box.height].map(pixels => (pixels / pixels_per_mm).to_fixed(2))
}

test "rulers, offcut and pattern print at true size, from any window" {
  tab = open_with_band()
  place(tab, "30", "10")
  tab.resize(each(390, 1280), 800)
  tab.set_printing(true)
  expect printed_size(tab, ".across")[0] == "100.00" and printed_size(tab, ".down")[1] == "50.00"
  expect printed_size(tab, ".inches")[0] == "50.80"
  expect printed_size(tab, ".edge") == ["80.00", "50.00"]
  expect printed_size(tab, ".blank") == ["56.86", "4.00"]

  (edge, blank) =
    (tab.bounding_box(css(".template .edge")), tab.bounding_box(css(".template .blank")))
  expect ((blank.x - edge.x) / pixels_per_mm).is_near(30.0 - 28.43, 0.01)
  expect ((blank.y - edge.y) / pixels_per_mm).is_near(10.0 - 2.0, 0.01)
}

test "the largest offcut is turned to fit the page, which has nothing else on it" {
  tab = open_with_band()
  tab.click("Draw offcut")
  enter(tab, "Width", "210")
  enter(tab, "Height", "160")
  tab.click("Use this rectangle")
  tab.set_printing(true)
  expect printed_size(tab, ".edge") == ["160.00", "210.00"]

  // A4 is the narrower paper, and Letter the shorter.
  drawing = tab.bounding_box(css(".template svg"))
  expect drawing.width / pixels_per_mm < 190.0
    and (drawing.y + drawing.height) / pixels_per_mm < 259.0
  expect tab.texts(css("h1, h2, h3, button")) == ["Sawing template · Sterling silver, 0.8 mm thick"]
}

test "the lanes are as wide as the saw and the file need" {
  tab = open_with_band()
  enter(tab, "Saw cut", "0.25")
  enter(tab, "Filing allowance", "0.5")
  expect tab.attribute(css(".saw-lane"), "stroke-width") == "1.5"
  expect tab.attribute(css(".file-lane"), "stroke-width") == "1"
  expect tab.texts(css(".close-up .detail"))[1..] == ["0.25 mm for the saw", "0.5 mm for the file"]
  expect tab.texts(css(".template li"))
    == ["A Ring band for a finger, 17.3 mm. File to 56.86 × 4 mm."]
}

test "the sample's template has every hole, piece and seam mark" {
  tab = open_tab("/")
  expect [".brink", ".blank", ".seam-mark"].map(it => tab.count(css(".template {it}"))) == [5, 4, 6]
}

test "a layout that isn't ready has no Print button, and says so on paper" {
  tab = open_with_band()
  expect tab.is_enabled("Print the template")
  enter(tab, "Down", "1")
  expect tab.is_disabled("Print the template")
  expect tab.texts(css(".template p")) == ["Not ready. With its margin, A runs off the metal."]
  expect open_blank().is_disabled("Print the template")
}

test "a turned piece is printed the same way round as it was checked" {
  // Turned clockwise, the band's right end dips. The other way, it would run into this hole.
  tab = open_with_band()
  enter(tab, "Turn", "30")
  tab.click("Round hole")
  click_each(tab, [(57.0, 15.0)])
  expect tab.is_enabled("Print the template")

  // Each mark is 1 mm deep, so their boxes start 55.86 mm apart along the band.
  marks = tab.bounding_boxes(css(".template .seam-mark"))
  expect ((marks[1].y - marks[0].y) / pixels_per_mm).is_near(55.86 / 2.0, 0.01)
}
