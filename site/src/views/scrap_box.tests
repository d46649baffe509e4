import test_tabs { css, open_tab, role }
import ../job/samples { Sample }
import ../testing/boxes { four_offcuts }
import ../testing/controls { add_offcut, choose, enter }
import ../testing/pointers { click_slowly }
import ../testing/screen { bench, benched, card_names, card_weights, cards, sum_weights, totals }
import ../testing/visits { open_blank, open_with, open_with_box, saved_box }

with test_tabs

test "each offcut is shown in order, and each metal's total is the sum of what's shown" {
  tab = open_with_box(four_offcuts())
  expect tab.texts(cards) == [
    "Thin fine Fine silver, 0.4 mm 7.55 g Ready to saw",
    "Big sheet Sterling silver, 0.8 mm 33.15 g Nothing to saw yet",
    "Short strip Sterling silver, 1.5 mm 7.21 g Nothing to saw yet",
    "Heavy strip Sterling silver, 1.5 mm 13.05 g Nothing to saw yet",
  ]
  expect tab.texts(totals) == ["Sterling silver 53.41 g", "Fine silver 7.55 g"]
  expect tab.has_text(css(".template li:last-child"), "File to 55.61 × 4 mm.")
}

test "a card and the totals follow the work on the bench, and its undoing" {
  tab = open_with_box(four_offcuts())
  before = tab.texts(css(".scrap-box"))
  tab.type("Metal", "Argentium silver")
  tab.click("Draw offcut")
  enter(tab, "Height", "10")
  tab.click("Use this rectangle")
  expect tab.texts(cards)[0] == "Thin fine Argentium silver, 0.4 mm 3.30 g Not ready"
  expect tab.attribute(css("[aria-pressed=true] .small-metal"), "d") == "M0 0L80 0L80 10L0 10Z"
  expect tab.count(css(".small-piece.troubled")) == 2
  expect tab.texts(totals) == ["Sterling silver 53.41 g", "Argentium silver 3.30 g"]
  for _ in 0..2 { tab.click("Undo") }
  expect tab.texts(css(".scrap-box")) == before
}

test "choosing an offcut puts it on the bench, isn't a step, and outlasts a reload" {
  tab = open_with_box(four_offcuts())
  choose(tab, "Short strip")
  expect tab.is_disabled("Undo")
  tab.reload()
  expect benched(tab) == "Short strip" and tab.count(role(:tab)) == 0
  expect tab.value("Sheet thickness") == "1.5" and tab.texts(sum_weights)[0] == "7.21 g"
}

test "a number that's typed just before choosing goes to its own offcut" {
  tab = open_with_box(four_offcuts())
  tab.type("Sheet thickness", "0.8")
  choose(tab, "Short strip")
  expect tab.texts(card_weights) == ["15.11 g", "33.15 g", "7.21 g", "13.05 g"]
}

test "a choice in another tab is followed, and leaves Undo as it was" {
  tab = open_with_box(four_offcuts())
  tab.click("Remove piece A")
  choose(open_tab("/"), "Big sheet")
  expect benched(tab) == "Big sheet"
  tab.click("Undo")
  expect benched(tab) == "Thin fine" and tab.count(role(:tab)) == 2
}

test "new offcuts come last until there are 24, which outlast a reload" {
  set_time_limit(180s)
  tab = open_with_box(four_offcuts())
  add_offcut(tab, "Blank sheet")
  expect tab.count(role(:dialog)) == 0 and tab.texts(card_names)[4..] == ["Offcut 1"]
  expect benched(tab) == "Offcut 1" and tab.texts(totals)[0] == "Sterling silver 86.56 g"
  for _ in 5..24 { add_offcut(tab, "Blank sheet") }
  choose(tab, "Offcut 7")
  expect tab.is_disabled("New offcut")
  tab.reload()
  expect tab.texts(card_names)[4..] == List.filled_by(20, i => "Offcut {i + 1}")
  expect benched(tab) == "Offcut 7" and tab.is_disabled("New offcut")
  tab.resize(each(360, 800), 800)
  expect not tab.overflows_horizontally(css("html"))
}

test "a name that's refused is explained, and doesn't stay in its field" {
  (typed, reason) = each<(Text, Text)>(
    (" thin FINE ", "Another offcut is already called “Thin fine”."),
    ("   ", "A name has to be 1 to 40 characters."),
    ("x".repeat(41), "A name has to be 1 to 40 characters."),
  )
  tab = open_with_box(four_offcuts())
  add_offcut(tab, "Blank sheet")
  enter(tab, "Name", typed)
  expect tab.is_visible(reason) and tab.value("Name") == "Offcut 1" and benched(tab) == "Offcut 1"
}

test "renaming is one step, and a new offcut steers clear of the name in any case" {
  tab = open_with_box(four_offcuts())
  add_offcut(tab, "Blank sheet")
  tab.type("Name", " OFFCUT 1 ")
  add_offcut(tab, "Blank sheet")
  expect tab.texts(card_names)[4..] == ["OFFCUT 1", "Offcut 2"]
  tab.click("Undo")
  expect tab.value("Name") == "OFFCUT 1" and tab.has_text(css(".template h3"), "· OFFCUT 1 ·")
  tab.click("Undo")
  expect tab.texts(card_names)[4..] == ["Offcut 1"]
}

test "an offcut is removed only if she agrees, and one Undo puts it back in its place" {
  tab = open_with_box(four_offcuts())
  tab.click("Remove offcut")
  expect tab.is_visible("Remove Thin fine?") and tab.has_text(role(:dialog), "It has 2 pieces.")
  if each(true, false) { tab.press("escape") } else { tab.click("Keep it") }
  expect saved_box(tab) == four_offcuts() and tab.is_disabled("Undo")

  for button in ["Remove offcut", "Remove it"] { tab.click(button) }
  expect benched(tab) == "Big sheet" and tab.texts(totals) == ["Sterling silver 53.41 g"]
  tab.click("Undo")
  expect saved_box(tab) == four_offcuts() and benched(tab) == "Thin fine"
}

test "an unfinished outline leaves and comes back with its offcut, and passes to no other" {
  tab = open_with_box(four_offcuts())
  add_offcut(tab, "Blank sheet")
  tab.click("Draw offcut")
  tab.press_in(bench, "space")
  for button in ["Remove offcut", "Remove it"] { tab.click(button) }
  add_offcut(tab, "Blank sheet")
  tab.click("Draw offcut")
  expect benched(tab) == "Offcut 1" and tab.is_visible("0 corners drawn")
  for _ in 0..2 { tab.click("Undo") }
  expect benched(tab) == "Offcut 1" and tab.is_visible("1 corner drawn")
}

test "the only offcut can't be removed" {
  expect open_with(Sample.blank.job()).is_disabled("Remove offcut")
}

test "her answer removes nothing that another tab has chosen, changed or left alone in the box" {
  tab = open_with(Sample.blank.job())
  add_offcut(tab, "Blank sheet")
  choose(tab, "Offcut 1")
  tab.click("Remove offcut")
  other = open_tab("/")
  what = each("chosen", "changed", "alone")
  if what == "changed" { other.click("Cuff") } else { choose(other, "Offcut 2") }
  if what == "alone" {
    for button in ["Remove offcut", "Remove it"] { other.click(button) }
  }

  theirs = saved_box(other)
  tab.click("Remove it")
  expect saved_box(tab) == theirs and tab.has_text(css(".toast"), "nothing was removed")
}

test "one click or tap both accepts a name that makes its card taller, and works the button" {
  set_time_limit(300s)
  (name, button) = ("Sterling strip from Mary", each("Save the box", "Remove offcut"))
  tab = open_blank()
  tab.resize(each(390, 1280, 1920), 900)
  enter(tab, "Name", "Strip")
  tab.type("Name", name)
  if each(true, false) { click_slowly(tab, button) } else { tab.tap(button) }
  if button == "Save the box" {
    expect tab.downloads().map(file => file.text().contains(name)) == [true]
  } else {
    expect tab.is_visible("Remove {name}?")
  }
}
