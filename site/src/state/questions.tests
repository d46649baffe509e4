import test_tabs { BrowserTab, open_tab }
import ../geometry/vec { Vec }
import ../job/silhouette { Hole }
import ../testing/boxes { box_of, strip }
import ../testing/controls { choose, enter, open_box_file }
import ../testing/visits { open_with_box, saved_box }

with test_tabs

table Topic | accept: Str  | if_outdated: Str {
  removing  | "Remove it"  | "The box changed meanwhile, so nothing was removed."
  replacing | "Replace it" | "The box changed meanwhile, so it wasn't replaced."
  clearing  | "Clear them" | "The job changed meanwhile, so its holes were kept."
}

fn bring_up(tab: BrowserTab, topic: Topic) {
  match topic {
    :removing => tab.click("Remove offcut")
    :replacing => {
      tab.click("Save the box")
      open_box_file(tab, tab.downloads()[0].body)
    }
    :clearing => for button in ["Draw offcut", "Use this rectangle"] { tab.click(button) }
  }
}

// What another tab does while the question is open.
type Meanwhile = chooses_another | renames_this | changes_this | changes_another

fn interfere(other: BrowserTab, meanwhile: Meanwhile) {
  if meanwhile is :chooses_another | :changes_another { choose(other, "Spare") }
  if meanwhile is :changes_this | :changes_another { enter(other, "Saw cut", "0.4") }
  if meanwhile == :changes_another { choose(other, "Holed") }
  if meanwhile == :renames_this { enter(other, "Name", "Renamed") }
}

table still_counts(topic: Topic, meanwhile: Meanwhile) -> Bool {
  :removing  | :changes_another                  => true
  :replacing | :chooses_another                  => true
  :clearing  | :changes_another or :renames_this => true
  _          | _                                 => false
}

test "her answer counts unless another tab has changed what the question was about" {
  set_time_limit(240s)
  (topic, meanwhile) =
    (Topic.all[each(0..Topic.all.size)], Meanwhile.all[each(0..Meanwhile.all.size)])
  sheet = strip(:sterling, 0.8, 70.0, 50.0)
  holed = sheet.with_hole(Hole.punched(Vec(40.0, 25.0), 6.0))
  tab = open_with_box(box_of([("Holed", holed), ("Spare", sheet)]))
  bring_up(tab, topic)
  interfere(open_tab("/"), meanwhile)
  theirs = saved_box(tab)
  tab.click(topic.accept)
  expect (saved_box(tab) != theirs) == still_counts(topic, meanwhile)
  expect tab.is_visible(topic.if_outdated) == not still_counts(topic, meanwhile)
}
