import test_tabs { BrowserTab, css }
import ../job/job { Job }
import ../job/silhouette { Hole, Silhouette }
import ../testing/boxes { band_at }
import ../testing/controls { enter, place }
import ../testing/screen { on_paper, sum_weights, verdict }
import ../testing/visits { open_with, open_with_band }

with test_tabs

test "the leftover becomes the next job's offcut" {
  tab = open_with_band()
  tab.click("All sawn? Start again from the leftover")
  expect tab.texts(sum_weights) == ["30.65 g", "0.00 g", "0.00 g", "30.65 g"]
  tab.click("Ring band")
  expect tab.texts(verdict)[0] == "Ready to saw"
  place(tab, "40", "25")
  expect tab.texts(verdict)[1] == "With its margin, A runs into an old hole."
}

// Whether Print and the leftover are offered, and whether the sheet is free of a warning.
fn offers(tab: BrowserTab) -> List<Bool> {
  [
    tab.is_enabled("Print the template"),
    tab.is_enabled("All sawn? Start again from the leftover"),
    tab.count(css(".template .stop")) == 0,
  ]
}

// Two strips of 56.86 by 4 mm, on an offcut with a deep notch in its left side and two holes.
fn open_with_two_bands() -> BrowserTab {
  corners = [(0, 0), (0, 30), (70, 30), (70, 50), (0, 50), (0, 90), (140, 90), (140, 0)]
  holes = [
    Hole.punched(Vec(105.0, 15.0), 2.0),
    Hole.through([Vec(5.0, 60.0), Vec(75.0, 60.0), Vec(75.0, 80.0), Vec(5.0, 80.0)]),
  ]
  pieces = [band_at(0, 31.0, 10.0), band_at(1, 30.0, 16.0)]
  tab = open_with(Job {
    silhouette: Silhouette(corners.map(((x, y)) => Vec(F64(x), F64(y))), holes),
    pieces,
  })

  tab.click("B Ring band")
  tab
}

test "any trouble with the last piece withdraws Print and the leftover, until it's undone" {
  (entries, trouble) = each<(List<(Text, Text)>, Text)>(
    ([("Down", "40")], "B runs off the metal"),
    ([("Down", "70"), ("Across", "40")], "B runs into an old hole"),
    ([("Across", "105")], "B runs into an old hole"),
    ([("Inside diameter", "18")], "B runs off the metal"),
    ([("Sheet thickness", "1.5")], "B runs off the metal"),
    ([("Saw cut", "0.71")], "A is too close to B, and 1 other piece needs room"),
    ([("Filing allowance", "0.71")], "A is too close to B, and 1 other piece needs room"),
  )
  tab = open_with_two_bands()
  expect offers(tab) == [true, true, true]
  for (field, text) in entries { enter(tab, field, text) }
  expect tab.texts(verdict) == ["Not ready", "With its margin, {trouble}."]
  expect offers(tab) == [false, false, false]
  for _ in entries { tab.click("Undo") }
  expect offers(tab) == [true, true, true]
}

test "neither is offered once the last piece has gone" {
  tab = open_with_band()
  tab.click(each("Remove piece A", "All sawn? Start again from the leftover"))
  expect offers(tab) == [false, false, false]
}

fn warning_sheet(trouble: Str) -> Text {
  "Sawing template · Offcut 1 · Sterling silver, 0.8 mm thick Not ready. With its margin, {trouble}."
}

test "whatever the trouble, it's all that the paper has, even while it's still being typed" {
  set_time_limit(180s)
  (field, text, trouble) = each(
    ("Down", "40", "B runs off the metal"),
    ("Across", "105", "B runs into an old hole"),
    ("Saw cut", "0.71", "A is too close to B, and 1 other piece needs room"),
  )
  tab = open_with_two_bands()
  tab.resize(each(390, 1280), 800)
  template = on_paper(tab)
  expect template.contains("(The offcut and its patterns") and template.contains("File to")
  tab.type(field, text)
  expect on_paper(tab) == warning_sheet(trouble)
  tab.click("Undo")
  expect on_paper(tab) == template
}

test "no menu, question or notice that's open gets on to the paper" {
  set_time_limit(120s)
  tab = open_with_two_bands()
  enter(tab, "Down", "40")
  enter(tab, "Band width", "99")
  if each(false, true) {
    tab.click("Draw offcut")
    enter(tab, "Height", "30")
    tab.click("Use this rectangle")
    expect tab.is_visible("Keep the old holes?")
  } else {
    tab.click("New offcut")
  }

  expect on_paper(tab) == warning_sheet("B runs off the metal")
}
