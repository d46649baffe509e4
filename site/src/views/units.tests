// Weigh in, which concerns several of the page's sections.
import test_tabs { BrowserTab, css, open_tab }
import ../box/box { ScrapBox }
import ../job/job { Job }
import ../testing/boxes { band_at, box_of, strip }
import ../testing/controls { choose, enter, open_box_file, open_move_menu }
import ../testing/screen {
  card_weights, destinations_offered, on_paper, sum_weights, totals, verdict,
}
import ../testing/visits { open_with_box }

with test_tabs

fn three_offcuts() -> ScrapBox {
  box_of([
    ("Strip", Job { ..strip(:sterling, 1.0, 70.0, 10.0), pieces: [band_at(0, 35.0, 5.0)] }),
    ("Big sheet", strip(:sterling, 1.0, 100.0, 50.0)),
    ("Thin fine", strip(:fine, 0.4, 60.0, 20.0)),
  ])
}

fn open_in_pennyweights(box: ScrapBox) -> BrowserTab {
  tab = open_with_box(box)
  tab.type("Weigh in", "Pennyweights")
  tab
}

// How many weights the whole page gives in grams, and how many in pennyweights.
fn units_shown(tab: BrowserTab) -> (Int, Int) {
  words = tab.texts(css("body")).join(" ").words().list()
  (words.count(word => word == "g"), words.count(word => word == "dwt"))
}

test "a saved box opens in grams, and pennyweights change every weight and nothing in the box" {
  tab = open_with_box(three_offcuts())
  (shown, stored) = (tab.texts(css("section")), tab.stored(:unsent, "box"))
  expect tab.value("Weigh in") == "grams" and units_shown(tab) == (10, 0)
  expect tab.texts(totals) == ["Sterling silver 59.05 g", "Fine silver 5.04 g"]
  expect tab.texts(sum_weights) == ["7.25 g", "2.38 g", "0.78 g", "4.09 g"]

  tab.type("Weigh in", "Pennyweights")
  expect tab.texts(card_weights) == ["4.66 dwt", "33.31 dwt", "3.24 dwt"]
  expect tab.texts(totals) == ["Sterling silver 37.97 dwt", "Fine silver 3.24 dwt"]
  expect units_shown(tab) == (0, 10)
  expect tab.is_disabled("Undo") and tab.stored(:unsent, "box") == stored

  tab.type("Weigh in", "Grams")
  expect tab.texts(css("section")) == shown and tab.stored(:unsent, "box") == stored
}

test "step 3 is in pennyweights, and the chart, the verdict and the template are as they were" {
  tab = open_with_box(three_offcuts())
  (said, paper) = (tab.texts(verdict), on_paper(tab))
  tab.type("Weigh in", "Pennyweights")
  expect tab.texts(sum_weights) == ["4.66 dwt", "1.53 dwt", "0.50 dwt", "2.63 dwt"]
  expect tab.texts(css("tbody tr")) == ["A Ring band finger, 17.3 mm 1.53 dwt"]
  expect tab.texts(css(".waffle .title")) == ["33% jewelry", "11% dust", "56% leftover"]
  expect tab.texts(verdict) == said
  expect on_paper(tab) == paper and paper.ends_with("File to 57.49 × 4 mm.")
}

test "Move to… is in pennyweights, and so is the offcut that a piece is moved to" {
  set_time_limit(120s)
  tab = open_in_pennyweights(three_offcuts())
  open_move_menu(tab)
  expect tab.texts(destinations_offered) == [
    "Thin fine Fine silver, 0.4 mm · 3.24 dwt Room found",
    "Big sheet Sterling silver, 1 mm · 33.31 dwt Room found",
  ]
  expect units_shown(tab) == (0, 12)
  tab.click(css(".destination b", text: "Big sheet"))
  expect tab.texts(sum_weights) == ["33.31 dwt", "1.53 dwt", "0.50 dwt", "31.28 dwt"]
}

test "Move to… goes by the weights that are shown, so a tie in pennyweights is in box order" {
  set_time_limit(120s)
  tab = open_in_pennyweights(box_of([
    ("Home", three_offcuts().benched().job),
    ("Heavier", strip(:sterling, 1.0, 70.0, 10.0)),
    ("Lighter", strip(:sterling, 1.0, 69.9, 10.0)),
  ]))
  open_move_menu(tab)
  expect tab.texts(destinations_offered) == [
    "Heavier Sterling silver, 1 mm · 4.66 dwt Room found",
    "Lighter Sterling silver, 1 mm · 4.66 dwt Room found",
  ]
}

test "the leftover is in pennyweights, and still is after a reload" {
  tab = open_in_pennyweights(three_offcuts())
  tab.click("All sawn? Start again from the leftover")
  if each(false, true) { tab.reload() }
  expect tab.texts(card_weights)[0] == "2.63 dwt"
    and tab.texts(totals)[0] == "Sterling silver 35.94 dwt"
  expect tab.value("Weigh in") == "pennyweights"
}

test "Undo and Redo never change the unit, and choosing one doesn't clear them" {
  tab = open_in_pennyweights(three_offcuts())
  choose(tab, "Big sheet")
  enter(tab, "Sheet thickness", "1.2")
  expect tab.texts(card_weights)[1] == "39.97 dwt"
    and tab.texts(totals)[0] == "Sterling silver 44.63 dwt"
  tab.type("Weigh in", "Grams")
  expect tab.texts(card_weights)[1] == "62.16 g"
  if each(true, false) { tab.click("Undo") } else { tab.press_in("Weigh in", "control+z") }
  expect tab.texts(card_weights)[1] == "51.80 g" and tab.is_disabled("Undo")
  tab.type("Weigh in", "Pennyweights")
  tab.click("Redo")
  expect tab.texts(card_weights)[1] == "39.97 dwt"
}

test "the unit isn't in the box's file, and opening one leaves it alone" {
  set_time_limit(120s)
  tab = open_in_pennyweights(three_offcuts())
  tab.click("Save the box")
  tab.type("Weigh in", "Grams")
  tab.click("Save the box")
  [first, second] = tab.downloads() else panic("two files were saved")
  expect first.text() == second.text()

  (unit, weight) = each<(Text, Text)>(("Grams", "7.25 g"), ("Pennyweights", "4.66 dwt"))
  tab.type("Weigh in", unit)
  enter(tab, "Sheet thickness", "2")
  open_box_file(tab, first.text())
  tab.click("Replace it")
  expect tab.texts(card_weights)[0] == weight
}

test "the pennyweights that are shown add up, where converting each figure wouldn't" {
  // By themselves, sterling's 66.30 g would be 42.63 dwt, and the jewelry's 3.78 g 2.43 dwt.
  sheet = strip(:sterling, 0.8, 80.0, 50.0)
  pieces = [band_at(0, 40.0, 10.0), band_at(1, 40.0, 25.0)]
  tab = open_in_pennyweights(box_of([("Two bands", Job { ..sheet, pieces }), ("Bare", sheet)]))
  expect tab.texts(card_weights) == ["21.32 dwt", "21.32 dwt"]
  expect tab.texts(totals) == ["Sterling silver 42.64 dwt"]
  expect tab.texts(css("tbody tr > :last-child")) == ["1.22 dwt", "1.22 dwt"]
  expect tab.texts(sum_weights) == ["21.32 dwt", "2.44 dwt", "0.79 dwt", "18.09 dwt"]
}

test "a choice in another tab is followed, even by an open list, and leaves Undo as it was" {
  set_time_limit(120s)
  tab = open_with_box(three_offcuts())
  enter(tab, "Across", "36")
  open_move_menu(tab)
  open_tab("/").type("Weigh in", "Pennyweights")
  expect units_shown(tab) == (0, 12) and not tab.is_disabled("Undo")
}

test "the unit can be chosen even if it can't be saved" {
  tab = open_with_box(three_offcuts())
  tab.set_storage_full(true)
  tab.type("Weigh in", "Pennyweights")
  expect units_shown(tab) == (0, 10)
}

test "a saved unit that can't be read gives way to grams" {
  tab = open_in_pennyweights(three_offcuts())
  tab.store(:local, "unit", `"ounces"`)
  tab.reload()
  expect units_shown(tab) == (10, 0) and tab.value("Weigh in") == "grams"
}

test "the unit can be chosen with the keyboard alone" {
  tab = open_with_box(three_offcuts())
  tab.press_in(css(".scrap[aria-pressed=true]"), "shift+tab")
  expect tab.is_focused("Weigh in")
  tab.press("down")
  expect units_shown(tab) == (0, 10) and tab.is_focused("Weigh in")
}

fn heaviest_box() -> ScrapBox {
  pieces = List.filled_by(12, id => band_at(id, 105.0, 10.0 + 12.0 * F64(id)))
  box_of([
    ("Fine", Job { ..strip(:fine, 3.0, 210.0, 160.0), pieces }),
    ("Sterling", strip(:sterling, 3.0, 210.0, 160.0)),
    ("Argentium", strip(:argentium, 3.0, 210.0, 160.0)),
  ])
}

test "the heaviest offcuts fit a phone and a tablet in pennyweights" {
  set_time_limit(120s)
  tab = open_in_pennyweights(heaviest_box())
  tab.resize(each(320, 360, 800, 1000), 800)
  for part in [css("html"), css(".sum"), css(".scrap-box > header")] {
    expect not tab.overflows_horizontally(part)
  }
}
