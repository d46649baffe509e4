import json
import test_tabs { BrowserTab, becomes_true, css, role, wait }
import ../job/job { Job }
import ../job/samples { Sample }
import ../testing/boxes { band_at, box_of, four_offcuts }
import ../testing/controls { add_offcut, choose, enter, open_move_menu }
import ../testing/screen {
  benched, cards, destinations_offered, on_paper, sum_weights, totals, verdict,
}
import ../testing/visits { open_with, open_with_box, saved_box, saved_job }

with test_tabs

fn offer_to_move_band(tab: BrowserTab) {
  tab.click("B Ring band")
  open_move_menu(tab)
}

fn move_band_to(tab: BrowserTab, name: Str) {
  offer_to_move_band(tab)
  tab.click(css(".destination b", text: name))
}

test "the other offcuts are listed with room first, and then lightest first" {
  set_time_limit(120s)
  tab = open_with_box(four_offcuts())
  offer_to_move_band(tab)
  expect tab.texts(destinations_offered) == [
    "Heavy strip Sterling silver, 1.5 mm · 13.05 g Room found",
    "Big sheet Sterling silver, 0.8 mm · 33.15 g Room found",
    "Short strip Sterling silver, 1.5 mm · 7.21 g No room found",
  ]
  tab.press("escape")
  choose(tab, "Short strip")
  enter(tab, "Sheet thickness", "0.4")
  choose(tab, "Thin fine")
  offer_to_move_band(tab)
  expect tab.texts(destinations_offered)[0]
    == "Short strip Sterling silver, 0.4 mm · 1.92 g Room found"
}

test "a moved band is cut for its new sheet, and Undo and Redo take the bench with them" {
  set_time_limit(120s)
  tab = open_with_box(four_offcuts())
  move_band_to(tab, "Heavy strip")
  expect benched(tab) == "Heavy strip" and tab.texts(verdict)[0] == "Ready to saw"
  expect tab.texts(css(".template :is(h3, li)")) == [
    "Sawing template · Heavy strip · Sterling silver, 1.5 mm thick",
    "A Ring band for a finger, 17.3 mm. File to 59.06 × 4 mm.",
  ]
  expect tab.texts(sum_weights) == ["13.05 g", "3.67 g", "1.19 g", "8.19 g"]
  choose(tab, "Thin fine")
  expect tab.texts(role(:tab)) == ["A Round bezel"]
  expect [tab.value("Across"), tab.value("Down")] == ["30", "8"]
  expect tab.texts(sum_weights) == ["7.55 g", "0.55 g", "0.19 g", "6.81 g"]

  choose(tab, "Big sheet")
  tab.click("Undo")
  expect saved_box(tab) == four_offcuts() and tab.is_disabled("Undo")
  choose(tab, "Short strip")
  tab.click("Redo")
  expect benched(tab) == "Heavy strip" and tab.texts(role(:tab)) == ["A Ring band"]

  others = saved_box(tab).offcuts[..3].list()
  tab.click("All sawn? Start again from the leftover")
  expect tab.texts(cards)[3] == "Heavy strip Sterling silver, 1.5 mm 8.19 g Nothing to saw yet"
  expect tab.texts(totals) == ["Sterling silver 48.55 g", "Fine silver 7.55 g"]
  expect saved_box(tab).offcuts[..3] == others
}

test "with no room it lies below the metal, which stops only that offcut from printing" {
  set_time_limit(120s)
  tab = open_with_box(four_offcuts())
  move_band_to(tab, "Short strip")
  expect saved_job(tab).pieces[0].placement.at.y > 10_600
  expect tab.has_text(css(".toast"), "No room was found")
  expect on_paper(tab)
    == "Sawing template · Short strip · Sterling silver, 1.5 mm thick Not ready. With its margin, A runs off the metal."
  choose(tab, "Thin fine")
  paper = on_paper(tab)
  expect paper.starts_with("Sawing template · Thin fine · Fine silver, 0.4 mm thick Print at 100%")
  expect paper.ends_with("2 in A A Round bezel for a stone, 10 mm. File to 32.99 × 4 mm.")
}

test "a first band lies along the sheet, whether it's moved or added, and fitting leaves it there" {
  set_time_limit(120s)
  tab = open_with_box(four_offcuts())
  if each(true, false) {
    move_band_to(tab, "Big sheet")
  } else {
    add_offcut(tab, "Blank sheet")
    tab.click("Ring band")
  }

  landed = saved_job(tab)
  expect tab.value("Turn") is "0" | "180" and tab.texts(verdict)[0] == "Ready to saw"
  tab.click("Fit them for me")
  wait(1s)
  expect saved_job(tab) == landed
}

test "a full offcut comes last and can't be chosen, and a piece with no room disturbs no other" {
  set_time_limit(120s)
  var named: List<(Text, Job)> = four_offcuts().offcuts.map(it => ("{it.name}", it.job))
  named[1].1.pieces = List.filled_by(12, id => band_at(id, 40.0, 4.0 * F64(id)))
  named[3].1.pieces = [band_at(0, 35.0, 6.0)]
  tab = open_with_box(box_of(named))
  offer_to_move_band(tab)
  expect tab.texts(css(".destination :is(b, .prospect)"))
    == ["Short strip", "No room found", "Heavy strip", "No room found", "Big sheet", "Full"]
  expect tab.is_disabled(css(".destination.full"))

  tab.click(css(".destination b", text: "Heavy strip"))
  expect tab.texts(role(:tab)) == ["A Ring band", "B Ring band"]
  expect tab.is_visible("Remove piece B") and saved_job(tab).pieces[1].placement.at.y > 14_600
  expect saved_job(tab).pieces[0] == band_at(0, 35.0, 6.0)
  expect tab.texts(verdict)[1] == "With its margin, B runs off the metal."
}

test "an open list is searched again when another tab takes the room" {
  set_time_limit(120s)
  tab = open_with_box(four_offcuts())
  offer_to_move_band(tab)
  taken = four_offcuts().with_bench(3)
  job = Job { ..taken.benched().job, pieces: [band_at(0, 35.0, 6.0)] }
  tab.store(:unsent, "box", json.encode(taken.with_job(job).with_bench(0)))
  expect becomes_true(10s, () => tab.count(destinations_offered) > 0)
  expect tab.texts(css(".destination.room_found b")) == ["Big sheet"]
}

test "a piece can be moved with the keyboard alone" {
  set_time_limit(120s)
  tab = open_with_box(four_offcuts())
  tab.press_in("Move to…", "enter")
  expect becomes_true(10s, () => tab.count(destinations_offered) > 0)
  for key in ["down", "enter"] { tab.press(key) }
  expect benched(tab) == "Short strip" and tab.texts(role(:tab)) == ["A Round bezel"]
}

test "with one offcut, there's nowhere to move a piece" {
  expect open_with(Sample.wedding.job()).is_disabled("Move to…")
}
