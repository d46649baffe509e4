import test_tabs { BrowserTab, css, open_tab }
import ../geometry/vec { Bounds }
import ../job/job { Job, Placement }
import ../job/silhouette { Hole, Silhouette }
import ../patterns/design { Design, Kind }
import ../testing/boxes { band_at }
import ../testing/controls { enter, place }
import ../testing/pointers { click_each }
import ../testing/screen { on_paper }
import ../testing/visits { open_blank, open_with, open_with_band }

with test_tabs

const pixels_per_mm = 96.0 / 25.4

// The width and the height of something on the paper, in millimeters.
fn printed_size(tab: BrowserTab, selector: Str) -> List<Text> {
  box = tab.bounding_box(css(".template {selector}"))
  [box.width, box.height].map(pixels => (pixels / pixels_per_mm).to_fixed(2))
}

test "rulers, offcut and pattern print at true size, from any window" {
  tab = open_with_band()
  place(tab, "30", "10")
  tab.resize(each(390, 1280), 800)
  tab.set_printing(true)
  expect printed_size(tab, ".across")[0] == "100.00" and printed_size(tab, ".down")[1] == "50.00"
  expect printed_size(tab, ".inches")[0] == "50.80"
  expect printed_size(tab, ".edge") == ["80.00", "50.00"]
  expect printed_size(tab, ".blank") == ["56.86", "4.00"]

  (edge, blank) =
    (tab.bounding_box(css(".template .edge")), tab.bounding_box(css(".template .blank")))
  expect ((blank.x - edge.x) / pixels_per_mm).is_near(30.0 - 28.43, 0.01)
  expect ((blank.y - edge.y) / pixels_per_mm).is_near(10.0 - 2.0, 0.01)
}

test "the largest offcut is turned to fit the page, which has nothing else on it" {
  tab = open_with_band()
  tab.click("Draw offcut")
  enter(tab, "Width", "210")
  enter(tab, "Height", "160")
  tab.click("Use this rectangle")
  tab.set_printing(true)
  expect printed_size(tab, ".edge") == ["160.00", "210.00"]

  // A4 is the narrower paper, and Letter the shorter.
  drawing = tab.bounding_box(css(".template svg"))
  expect drawing.width / pixels_per_mm < 190.0
    and (drawing.y + drawing.height) / pixels_per_mm < 259.0
  expect tab.texts(css("h1, h2, h3, button"))
    == ["Sawing template · Offcut 2 · Sterling silver, 0.8 mm thick"]
}

test "the longest name fits a phone, and leaves the largest drawing on one sheet" {
  set_time_limit(120s)
  tab = open_with_band()
  tab.click("Draw offcut")
  enter(tab, "Width", "210")
  enter(tab, "Height", "160")
  tab.click("Use this rectangle")
  enter(tab, "Name", "W".repeat(40))
  tab.resize(360, 800)
  expect not tab.overflows_horizontally(css("html"))
  tab.set_printing(true)
  drawing = tab.bounding_box(css(".template svg"))
  expect (drawing.y + drawing.height) / pixels_per_mm < 259.0
  expect not tab.overflows_horizontally(css(".template h3"))
}

test "the lanes are as wide as the saw and the file need" {
  tab = open_with_band()
  enter(tab, "Saw cut", "0.25")
  enter(tab, "Filing allowance", "0.5")
  expect tab.attribute(css(".saw-lane"), "stroke-width") == "1.5"
  expect tab.attribute(css(".file-lane"), "stroke-width") == "1"
  expect tab.texts(css(".close-up .detail"))[1..] == ["0.25 mm for the saw", "0.5 mm for the file"]
  expect tab.texts(css(".template li"))
    == ["A Ring band for a finger, 17.3 mm. File to 56.86 × 4 mm."]
}

test "a collet's rim, base and side are each given to file to" {
  // At mid-thickness this cone is 8.69 mm across its rim, and 4.62 mm less across its base.
  design = Design { kind: :collet, cut: :round }.resized(:taper, 60.0).resized(:lip, 0.0)
  pieces: List<Piece> = [
    band_at(0, 40.0, 5.0),
    Piece { id: 2, design, placement: Placement(Vec(40.0, 25.0)) },
  ]
  tab = open_with(Job { silhouette: Silhouette.rectangle(80.0, 50.0), pieces })
  expect tab.texts(css(".template li"))[1]
    == "C Round collet for a stone, 8 mm. File to rim 27.31, base 12.8, side 4.62 mm."
}

test "the sample's template has every hole, piece and seam mark" {
  tab = open_tab("/")
  expect [".brink", ".blank", ".seam-mark"].map(it => tab.count(css(".template {it}"))) == [5, 4, 6]
}

test "a layout that isn't ready has no Print button, and says so on paper" {
  tab = open_with_band()
  expect tab.is_enabled("Print the template")
  enter(tab, "Down", "1")
  expect tab.is_disabled("Print the template")
  expect tab.texts(css(".template p")) == ["Not ready. With its margin, A runs off the metal."]
  expect open_blank().is_disabled("Print the template")
}

test "a turned piece is printed the same way round as it was checked" {
  // Turned clockwise, the band's right end dips. The other way, it would run into this hole.
  tab = open_with_band()
  enter(tab, "Turn", "30")
  tab.click("Round hole")
  click_each(tab, [(57.0, 15.0)])
  expect tab.is_enabled("Print the template")

  // Each mark is 1 mm deep, so their boxes start 55.86 mm apart along the band.
  marks = tab.bounding_boxes(css(".template .seam-mark"))
  expect ((marks[1].y - marks[0].y) / pixels_per_mm).is_near(55.86 / 2.0, 0.01)
}

// No two sides of this offcut are alike, so a mirror or a wrong turn would show.
fn lopsided_job(origin: Vec, width: F64, height: F64) -> Job {
  corners = [Vec(0.0, 9.0), Vec(width, 0.0), Vec(width - 20.0, height), Vec(5.0, height - 12.0)]
  holes = [
    Hole.punched(origin + Vec(30.0, 110.0), 14.0),
    Hole.through([Vec(110.0, 20.0), Vec(135.0, 24.0), Vec(112.0, 33.0)].map(it => origin + it)),
  ]
  laid = [(Kind.band, Vec(45.0, 40.0), 25.0), (Kind.collet, Vec(95.0, 100.0), 290.0)]
  pieces = List.filled_by(laid.size, id => Piece {
    id,
    design: Design { kind: laid[id].0 },
    placement: Placement(origin + laid[id].1, laid[id].2),
  })

  Job { silhouette: Silhouette(corners.map(it => origin + it), holes), pieces }
}

// Where things are on the paper, in millimeters.
fn printed(tab: BrowserTab, selector: Str) -> List<Bounds> {
  tab.bounding_boxes(css(".template {selector}")).map(box => Bounds {
    low: Vec(box.x, box.y) / pixels_per_mm,
    high: Vec(box.x + box.width, box.y + box.height) / pixels_per_mm,
  })
}

// A browser measures a turned path by turning the upright box round it.
fn placed_box(outline: [Vec], placement: Placement) -> List<Vec> {
  Bounds { low, high } = Bounds.around(outline)
  [low, Vec(high.x, low.y), high, Vec(low.x, high.y)].map(corner => placement.place(corner))
}

// The offcut's top left corner is the paper's too, or after a quarter turn clockwise, its top
// right.
fn are_in_place(
  found: [Bounds],
  outlines: [List<Vec>],
  metal: Bounds,
  edge: Bounds,
  is_turned: Bool,
) -> Bool {
  if found.size != outlines.size { return false }
  for i, outline in outlines {
    wanted = Bounds.around(outline.map(corner => {
      step = corner - metal.low
      if is_turned { Vec(edge.high.x - step.y, edge.low.y + step.x) } else { edge.low + step }
    }))

    if found[i].low.distance_to(wanted.low) > 0.01 { return false }
    if found[i].high.distance_to(wanted.high) > 0.01 { return false }
  }

  true
}

test "turned or not, everything is printed where it was checked, and clear of the rulers" {
  set_time_limit(120s)

  // In floats, 260.1 - 100.1 is a little over 160.
  (width, height, is_turned) =
    each((210.0, 160.0, true), (160.001, 140.0, true), (160.0, 210.0, false))
  job = lopsided_job(each(Vec(-70.0, 33.0), Vec(100.1, -200.0)), width, height)
  tab = open_with(job)
  expect tab.is_enabled("Print the template")
  tab.set_printing(true)

  (edge, drawing) = (printed(tab, ".edge")[0], printed(tab, "svg")[0])
  expect drawing.holds(edge.low) and drawing.holds(edge.high)
  for ruler in printed(tab, ".ruler") + printed(tab, ".rulers text") {
    expect drawing.holds(ruler.low) and drawing.holds(ruler.high)
    expect ruler.high.x < edge.low.x or ruler.high.y < edge.low.y
  }

  layout = job.fresh_layout()
  var pieces = List<List<Vec>>(), marks = List<List<Vec>>()
  for i, piece in job.pieces {
    pieces.push(placed_box(job.pattern(i).outline(), piece.placement))
    marks += job.pattern(i).seam_marks().map(mark => placed_box(mark, piece.placement))
  }

  drawn: List<(Text, List<List<Vec>>)> = [
    (".edge", [layout.metal.corners()]),
    (".old-hole", layout.holes.map(hole => hole.corners())),
    (".blank", pieces),
    (".saw-lane", pieces),
    (".file-lane", pieces),
    (".seam-mark", marks),
  ]
  for (selector, outlines) in drawn {
    expect are_in_place(printed(tab, selector), outlines, layout.metal.bounds(), edge, is_turned)
  }
}

test "a hole that bites the edge is trimmed to the metal, so it can't cover a ruler" {
  job = Job { silhouette: Silhouette.rectangle(200.0, 50.0) }.with_hole(Hole.punched(Vec {}, 100.0))
  tab = open_with(job)
  expect tab.attribute(css(".template .old-hole"), "clip-path") == "url(#on-metal)"
  expect tab.count(css("#on-metal > [d='M0 0L200 0L200 50L0 50Z']")) == 1
}

const heading = "Sawing template · Offcut 2 · Sterling silver, 0.8 mm thick"

// Their margins overlap by 0.1 mm.
fn open_with_crowded_bands() -> BrowserTab {
  tab = open_with_band()
  place(tab, "40", "10")
  tab.click("Add a piece")
  tab.click("Ring band")
  place(tab, "40", "15.1")
  tab
}

test "crowded bands are in the preview, but the browser's own Print leaves them off the paper" {
  set_time_limit(120s)
  tab = open_with_crowded_bands()
  expect on_paper(tab)
    == "{heading} Not ready. With its margin, A is too close to B, and 1 other piece needs room."
  expect tab.texts(css(".template svg .title")) == ["A", "B"]
  expect tab.has_text(css(".template"), "File to")
}

test "with no pieces, the paper only says to add one" {
  set_time_limit(120s)
  expect on_paper(open_blank()) == "{heading} Nothing to saw yet. Add a piece in step 1."
}

test "a number that makes room counts for the browser's own Print, without Enter" {
  set_time_limit(120s)
  tab = open_with_crowded_bands()
  tab.type("Down", "15.2")
  tab.set_printing(true)
  expect printed_size(tab, ".across")[0] == "100.00" and printed_size(tab, ".down")[1] == "50.00"
  expect printed_size(tab, ".edge") == ["80.00", "50.00"]
  expect printed(tab, ".blank").map(strip => "{brief(strip.width())} × {brief(strip.height())}")
    == ["56.86 × 4", "56.86 × 4"]
  expect tab.count(css(".template li"), showing: "File to 56.86 × 4 mm.") == 2
}
