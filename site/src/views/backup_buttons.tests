import json
import test_tabs { BrowserTab, css, open_tab, role }
import ../job/samples { Sample }
import ../testing/boxes { four_offcuts }
import ../testing/controls { add_offcut, choose, open_box_file }
import ../testing/screen { bench, benched, card_names }
import ../testing/visits { open_with_box, saved_box }

with test_tabs

fn save(tab: BrowserTab) -> Text {
  tab.click("Save the box")
  file = tab.downloads().last() else panic("nothing was downloaded")
  expect file.name == "scrap-box.json"
  file.text()
}

test "a saved box replaces hers only if she agrees, and that's one step" {
  set_time_limit(120s)
  tab = open_with_box(four_offcuts())
  (shown, file) = (tab.texts(css("section")), save(tab))
  for name in ["Big sheet", "Short strip"] {
    choose(tab, name)
    for button in ["Remove offcut", "Remove it"] { tab.click(button) }
  }

  two = saved_box(tab)
  open_box_file(tab, file)
  expect tab.has_text(role(:dialog), "Yours has 2 offcuts, and the file has 4 offcuts.")
  if each(true, false) { tab.press("escape") } else { tab.click("Keep mine") }
  expect tab.texts(card_names) == ["Thin fine", "Heavy strip"] and saved_box(tab) == two

  open_box_file(tab, file)
  tab.click("Replace it")
  expect tab.texts(css("section")) == shown and save(tab) == file
  tab.click("Undo")
  expect saved_box(tab) == two
}

fn with_twenty_five(file: Str) -> Text {
  job = json.encode(Sample.blank.job())
  more = List.filled_by(21, i => "\{\"name\":\"Extra {i}\",\"job\":{job}},")
  file.replace(`"offcuts":[`, `"offcuts":[` + more.join(""))
}

test "a file that's refused is explained, with no question and no change" {
  set_time_limit(120s)
  tab = open_with_box(four_offcuts())
  file = save(tab)
  not_a_box = "It isn't a saved box, or it has been cut short."
  (contents, reason) = each<(List<u8>, Text)>(
    ([], not_a_box),
    (concat([file.first_bytes(file.size / 2)]), not_a_box),
    ([0xff, 0xd8, 0xff], "It can't be read as text."),
    (
      concat([file.replace(`"thickness":0.8`, `"thickness":9`)]),
      "Sheet thickness has to be from 0.1 to 3 mm. See offcuts[1].job.sheet.",
    ),
    (concat([file.replace("Big sheet", "Thin fine")]), "Two offcuts are called “Thin fine”."),
    (concat([`{"offcuts":[],"bench":0}`]), "A box holds 1 to 24 offcuts, and it has 0."),
    (concat([with_twenty_five(file)]), "A box holds 1 to 24 offcuts, and it has 25."),
  )
  open_box_file(tab, contents)
  expect tab.is_visible("That file can't be opened. {reason}") and tab.count(role(:dialog)) == 0
  expect saved_box(tab) == four_offcuts() and tab.is_disabled("Undo")
}

test "a box opens in another browser with the same offcut on the bench, and none of its outlines" {
  hers = open_with_box(four_offcuts())
  choose(hers, "Short strip")
  tab = open_tab("/", browser: "phone")
  tab.click("Draw offcut")
  tab.press_in(bench, "space")
  open_box_file(tab, save(hers))
  tab.click("Replace it")
  expect benched(tab) == "Short strip"
  choose(tab, "Thin fine")
  tab.click("Draw offcut")
  expect tab.is_visible("0 corners drawn")
}

test "her answer doesn't cost the offcut that another tab has added meanwhile" {
  tab = open_with_box(four_offcuts())
  open_box_file(tab, save(tab))
  add_offcut(open_tab("/"), "Blank sheet")
  tab.click("Replace it")
  expect tab.count(card_names) == 5 and tab.has_text(css(".toast"), "it wasn't replaced")
}
