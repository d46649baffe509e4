import test_tabs { css, open_tab, role }
import ../common/numbers { brief }
import ../geometry/vec { Vec }
import ../job/job { Job, Placement }
import ../job/silhouette { Silhouette }
import ../testing/controls { enter }
import ../testing/designs { designed }
import ../testing/screen { sum_weights }
import ../testing/visits { open_blank, open_with, open_with_band }

with test_tabs

test "a ring size fills in the diameter and the circumference" {
  tab = open_blank()
  tab.click("Ring band")
  enter(tab, "US ring size", "9,75")
  tab.press("up")
  expect ["US ring size", "Inside diameter", "Circumference"].map(it => tab.value(it))
    == ["10", "19.76", "62.07"]
}

test "an entry that's turned down is explained, and doesn't stay in its field" {
  tab = open_tab("/")
  enter(tab, "Stone length", each("", "twelve", "-3", "51", "NaN"))
  expect tab.is_visible("Stone length has to be from 2 to 50 mm.")
  expect tab.value("Stone length") == "12.4" and tab.is_disabled("Undo")
}

test "an arrow key goes on from what's typed, or from the old value if that won't do" {
  (typed, stepped) = each(("13", "13.1"), ("", "12.5"), ("51", "12.5"))
  tab = open_tab("/")
  tab.type("Stone length", typed)
  tab.press("up")
  expect tab.value("Stone length") == stepped
}

test "a collet that couldn't be formed is turned down" {
  tab = open_tab("/")
  enter(tab, "Wall height", "18")
  expect tab.has_text(css(".toast"), "The wall would pinch shut")
    and tab.value("Wall height") == "6"
}

test "a number that's typed just before changing tabs goes to its own piece" {
  tab = open_tab("/")
  tab.type("Wall height", "5")
  tab.click("C Cushion bezel")
  expect tab.value("Wall height") == "3.5"
  tab.click("A Oval collet")
  expect tab.value("Wall height") == "5"
}

test "pieces keep their letters, and a new one takes the first that's free" {
  tab = open_tab("/")
  tab.click("B Ring band")
  tab.click("Remove piece B")
  tab.click("Add a piece")
  tab.click("Straight bezel")
  tab.type("Stone shape", "Freeform")
  expect tab.texts(role(:tab)) == ["A Oval collet", "B Freeform bezel", "C Cushion bezel", "D Cuff"]
  expect tab.value("Stone girth") == "45"
}

test "a stone keeps its length and width when it's called a cushion" {
  tab = open_blank()
  tab.click("Straight bezel")
  enter(tab, "Stone length", "6")
  enter(tab, "Stone width", "4")
  tab.type("Stone shape", "Cushion")
  expect ["Stone length", "Stone width", "Corner radius"].map(it => tab.value(it))
    == ["6", "4", "2"]
}

test "a shape that the stone's size doesn't allow is turned down" {
  tab = open_tab("/")
  tab.type("Stone shape", "Cushion")
  enter(tab, "Stone length", "40")
  tab.type("Stone shape", "Oval")
  expect tab.has_text(css(".toast"), "The wall would pinch shut")
  expect ["Stone shape", "Stone length", "Stone width"].map(it => tab.value(it))
    == ["cushion", "40", "9.1"]
}

test "a band can be 25 mm wide, and no wider" {
  tab = open_with_band()
  for width in ["25", "25.01"] {
    enter(tab, "Band width", width)
    expect tab.has_text(css(".template li"), "File to 56.86 × 25 mm.")
    expect tab.texts(sum_weights) == ["33.15 g", "11.78 g", "0.82 g", "20.55 g"]
    expect tab.is_visible("Band width has to be from 1 to 25 mm.") == (width == "25.01")
  }
}

// These are written out, so that a slip in Measure's own table shows.
table limits(measure: Measure) -> (F64, F64) {
  :stone_diameter or :stone_length or :stone_width => (2.0, 50.0)
  :corner                     => (0.0, 25.0)
  :girth                      => (6.0, 180.0)
  :ease                       => (0.0, 1.0)
  :lip                        => (0.0, 3.0)
  :height                     => (1.0, 20.0)
  :taper                      => (1.0, 60.0)
  :finger                     => (10.0, 30.0)
  :finger_girth               => (32.0, 94.0)
  :us_size                    => (0.0, 22.0)
  :band_width                 => (1.0, 25.0)
  :wrist_width                => (35.0, 80.0)
  :wrist_depth                => (25.0, 65.0)
  :opening                    => (10.0, 50.0)
  :middle_width or :end_width => (3.0, 50.0)
  else                        => panic("no piece has this measure")
}

// Other measurements with which a piece can be formed over all of this one's range.
table room_for(measure: Measure) -> List<(Measure, F64)> {
  :stone_diameter or :stone_length or :stone_width or :height => [(:taper, 1.0), (:corner, 1.0)]
  :corner => [(:stone_length, 50.0), (:stone_width, 50.0)]
  else    => []
}

test "every field of every piece takes all of its range, and nothing beyond" {
  set_time_limit(300s)
  kind = Kind.all[each(0..Kind.all.size)]
  cuts: List<Cut> = if cuts_for(kind).is_empty() { [:oval] } else { cuts_for(kind) }
  cut = cuts[each(0..cuts.size)]
  fields = Design { kind, cut }.fields()
  measure = fields[each(0..fields.size)]
  piece = Piece {
    id: 0,
    design: designed(kind, cut, room_for(measure)),
    placement: Placement(Vec {}),
  }

  tab = open_with(Job { silhouette: Silhouette.rectangle(80.0, 50.0), pieces: [piece] })

  (low, high) = limits(measure)
  for size in [low - 0.01, low, (low + high) / 2.0, high, high + 0.01] {
    is_sharp_collet = kind == :collet and measure == :corner and size == 0.0
    kept = tab.value(measure.label)
    enter(tab, measure.label, brief(size))
    expect tab.value(measure.label)
      == if low <= size <= high and not is_sharp_collet { brief(size) } else { kept }
  }
}
