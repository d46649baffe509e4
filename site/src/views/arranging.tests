import test_tabs { BrowserTab, css, open_tab }
import ../geometry/shape { Shape }
import ../geometry/vec { Vec }
import ../job/job { Job }
import ../job/samples { Sample }
import ../testing/boxes { band_at, strip }
import ../testing/controls { enter }
import ../testing/screen { verdict }
import ../testing/visits { open_blank, open_with }
import ./ink { outline_path }

with test_tabs

test "the verdict follows the margin" {
  tab = open_tab("/")
  expect tab.texts(verdict)[0] == "Ready to saw"
  enter(tab, "Filing allowance", "1.5")
  enter(tab, "Saw cut", "1")
  expect tab.texts(verdict)[0] == "Not ready"
  expect tab.attribute(css(".chosen .margin"), "stroke-width") == "5"

  // The bezel is 2.1 mm from the offcut's edge, and the cuff is 3.
  expect tab.texts(css(".tag .detail"))[2] == "runs off the metal"
}

test "a piece that outgrows its place is named" {
  tab = open_blank()
  expect tab.texts(verdict) == ["Nothing to saw yet", "Add a piece in step 1."]
  tab.click("Ring band")
  expect tab.texts(verdict)[0] == "Ready to saw"
  enter(tab, "Sheet thickness", "2")
  expect tab.texts(verdict) == ["Not ready", "With its margin, A runs off the metal."]
}

test "the bench draws each hole and each piece that was checked" {
  (tab, job) = (open_tab("/"), Sample.suite.job())
  for hole in job.silhouette.hole_shapes() {
    expect tab.count(css("#solid > [fill=black][d='{outline_path(hole.corners())}']")) == 1
  }

  places = [
    "translate(46 30) rotate(10)",
    "translate(79 51) rotate(0)",
    "translate(90 66.5) rotate(349)",
    "translate(74 12) rotate(0)",
  ]
  for i, place in places {
    expect tab.attribute(css(".laid > [transform='{place}'] > .blank"), "d")
      == outline_path(job.pattern(i).outline())
  }
}

fn numbers_in(text: Text?) -> List<F64> {
  spaced = (text else "").replace("M", "").replace("L", " ").replace("scale(", "").replace(")", "")
  spaced.split(' ').list().filter_map(it => it.to_float())
}

// The leader that's drawn to this piece, there and back, in the bench's millimeters.
fn drawn_leader(tab: BrowserTab, index: Int) -> Shape? {
  line = css("#bench .tag:nth-child({index + 1} of .tag) .leader .hairline")
  if tab.count(line) == 0 { return none }
  pixel = numbers_in(tab.attribute(css("#bench > g:last-child"), "transform"))[0]
  [x0, y0, x1, y1, x2, y2] = numbers_in(tab.attribute(line, "d")) else panic("it has one bend")
  Shape.through([Vec(x0, y0), Vec(x1, y1), Vec(x2, y2), Vec(x1, y1)].map(spot => spot * pixel))
}

// The outer two wall in the rest.
fn stacked_bands() -> Job {
  pieces = List.filled_by(5, id => band_at(id, 30.0, 3.0 + 5.3 * F64(id)))
  Job { ..strip(:sterling, 0.8, 60.0, 27.2), pieces }
}

test "each piece has a leader that crosses no other piece, or else is named in the key" {
  set_time_limit(180s)
  (job, keyed) = each<(Job, List<Text>)>(
    (Sample.suite.job(), []),
    (Sample.wedding.job(), []),
    (Sample.cabochons.job(), []),
    (stacked_bands(), ["B", "C", "D"]),
  )
  tab = open_with(job)
  pieces = job.fresh_layout().pieces
  var without_one = List<Text>()
  for i, piece in job.pieces {
    leader = drawn_leader(tab, i) else {
      without_one.push(piece.letter())
      continue
    }

    for j, other in pieces { expect j == i or leader.is_apart_from(other, 1) }
  }

  expect without_one == keyed and tab.texts(css(".piece-key .letter")) == keyed
}

test "on a phone, the key names every piece" {
  tab = open_tab("/")
  tab.resize(390, 800)
  expect tab.texts(css(".piece-key li"))
    == ["A Oval collet fits", "B Ring band fits", "C Cushion bezel fits", "D Cuff fits"]
}
