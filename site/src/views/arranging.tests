import test_tabs { css, open_tab }
import ../job/samples { Sample }
import ./ink { outline_path }
import ./visits { enter, open_blank, verdict }

with test_tabs

test "the verdict follows the margin" {
  tab = open_tab("/")
  expect tab.texts(verdict)[0] == "Ready to saw"
  enter(tab, "Filing allowance", "1.5")
  enter(tab, "Saw cut", "1")
  expect tab.texts(verdict)[0] == "Not ready"
  expect tab.attribute(css(".chosen .margin"), "stroke-width") == "5"

  // The bezel is 2.1 mm from the offcut's edge, and the cuff is 3.
  expect tab.texts(css(".tag .detail"))[2] == "runs off the metal"
}

test "a piece that outgrows its place is named" {
  tab = open_blank()
  expect tab.texts(verdict) == ["Nothing to saw yet", "Add a piece in step 1."]
  tab.click("Ring band")
  expect tab.texts(verdict)[0] == "Ready to saw"
  enter(tab, "Sheet thickness", "2")
  expect tab.texts(verdict) == ["Not ready", "With its margin, A runs off the metal."]
}

test "the bench draws each hole and each piece that was checked" {
  (tab, job) = (open_tab("/"), Sample.suite.job())
  for hole in job.offcut.hole_shapes() {
    expect tab.count(css("#solid > [fill=black][d='{outline_path(hole.corners())}']")) == 1
  }

  places = [
    "translate(46 30) rotate(10)",
    "translate(79 51) rotate(0)",
    "translate(90 66.5) rotate(349)",
    "translate(74 12) rotate(0)",
  ]
  for i, place in places {
    expect tab.attribute(css(".laid > [transform='{place}'] > .blank"), "d")
      == outline_path(job.pattern(i).outline())
  }
}
