import test_tabs { BrowserTab, becomes_true, css }
import ../geometry/point { Point }
import ../geometry/vec { Vec }
import ../state/tools { Tool }
import ../testing/boxes { four_offcuts }
import ../testing/controls { choose, enter, place }
import ../testing/photos { choose_photo, open_with_file, open_with_photo }
import ../testing/pointers { click_each, drag, spot_under }
import ../testing/screen { bench, drawn_outline, sum_weights }
import ../testing/visits { open_with_box, saved_job }

with test_tabs

test "two marks and their real distance set the photo's scale" {
  set_time_limit(120s)
  tab = open_with_photo()
  click_each(tab, [(10.0, 10.0), (10.0, 10.0), (40.0, 50.0)])
  expect tab.value("Real distance") == ""
  (photo, card) = (tab.bounding_box(css(".underlay")), tab.bounding_box(css("#bench .outline")))

  // The photo stays put on the screen, where a millimeter becomes half as long.
  enter(tab, "Real distance", "100")
  expect tab.value("Real distance") == "100"
  expect tab.bounding_box(css(".underlay")).x.is_near(photo.x, 0.1)
  expect tab.bounding_box(css(".underlay")).width.is_near(photo.width, 0.1)
  expect tab.bounding_box(css("#bench .outline")).width.is_near(card.width / 2.0, 0.1)
}

test "a tap that rolls a little marks the spot where it landed" {
  set_time_limit(120s)
  tab = open_with_photo()
  mark_ruler(tab)
  make(tab, :accepted)
  click_each(tab, [(10.0, 10.0)])
  if each(true, false) {
    drag(tab, [(50.0, 10.0), (50.3, 10.0)])
  } else {
    tab.finger_down(bench, 50.0, 10.0)
    tab.finger_move(bench, 50.6, 10.0)
    tab.finger_up()
  }

  expect tab.value("Real distance") == "40"
}

test "a file that isn't a picture is turned down" {
  set_time_limit(120s)
  tab = open_with_file(each("image/png", "image/svg+xml"), "a shopping list")
  tab.point_at(bench, 10.0, 10.0)
  expect becomes_true(2s, () => tab.is_visible("That file isn't a JPEG, PNG or WebP photo."))
  expect tab.count(css(".underlay")) == 0
}

const underlay = css(".underlay")
const reminder = "Scale your photo before you trace it."

// The spots of the bench where these pixels of the photo are shown.
fn spots_at(tab: BrowserTab, pixels: [(F64, F64)]) -> List<(F64, F64)> {
  photo = tab.bounding_box(underlay)
  size = photo.width / 400.0
  pixels.map(((x, y)) => spot_under(tab, photo.x + x * size, photo.y + y * size))
}

fn click_pixels(tab: BrowserTab, pixels: [(F64, F64)]) { click_each(tab, spots_at(tab, pixels)) }

fn mark_ruler(tab: BrowserTab) { click_pixels(tab, [(100.0, 80.0), (300.0, 80.0)]) }

test "a photo can't be traced before its distance is given" {
  set_time_limit(120s)
  tab = open_with_photo()
  mark_ruler(tab)
  expect tab.value("Real distance") == "" and tab.is_disabled("Start tracing")
  enter(tab, "Real distance", "0.5")
  expect tab.is_visible("Real distance has to be from 1 to 300 mm.")
  expect tab.value("Real distance") == "" and tab.is_disabled("Start tracing")
  for tool in ["Draw offcut", "Reshape", "Round hole", "Sawn hole"] {
    tab.click(tool)
    expect not tab.is_visible(underlay) and tab.is_visible(reminder)
  }

  for button in ["Photo", "Put it away", "Draw offcut"] { tab.click(button) }
  expect not tab.is_visible(reminder)
}

test "a scaled photo is traced at its real size, and the next one is unscaled" {
  set_time_limit(120s)
  tab = open_with_photo()
  mark_ruler(tab)
  tab.type("Real distance", "60")
  match each(0..4) {
    0 => {
      tab.press("enter")
      tab.click("Start tracing")
    }
    1 => tab.click("Start tracing")
    2 => tab.tap("Start tracing")
    else => for key in ["tab", "enter"] { tab.press(key) }
  }

  expect tab.is_visible(underlay) and not tab.is_visible(reminder)
  click_pixels(tab, [(100.0, 80.0), (300.0, 80.0), (300.0, 200.0), (100.0, 200.0)])
  tab.click("Finish")
  expect tab.texts(css("#bench .length")) == ["60 mm", "36 mm"]

  choose_photo(tab)
  mark_ruler(tab)
  expect tab.value("Real distance") == "" and tab.is_disabled("Start tracing")
}

// All that she can do once the photo has two marks.
type Move = accepted | refused | blank | arrow_key | one_mark | new_marks | new_photo | put_away

// What she has told the page.
type Told = no_photo | unscaled | scaled

table told_after(told: Told, move: Move) -> Told {
  _ | :accepted  => :scaled
  _ | :new_photo => :unscaled
  _ | :put_away  => :no_photo
  _ | _          => told
}

fn make(tab: BrowserTab, move: Move) {
  match move {
    :accepted => enter(tab, "Real distance", "60")
    :refused => enter(tab, "Real distance", "301")
    :blank => enter(tab, "Real distance", "")
    :arrow_key => tab.press_in("Real distance", "up")
    :one_mark => click_pixels(tab, [(100.0, 200.0)])
    :new_marks => click_pixels(tab, [(100.0, 200.0), (200.0, 200.0)])
    :new_photo => choose_photo(tab)
    :put_away => tab.click("Put it away")
  }
}

test "whatever she does, no tool draws over a photo until she has given its scale" {
  set_time_limit(300s)
  (start, move) = (each(Told.unscaled, Told.scaled), Move.all[each(0..Move.all.size)])
  tab = open_with_photo()
  mark_ruler(tab)
  if start == :scaled { make(tab, :accepted) }
  make(tab, move)
  told = told_after(start, move)
  for tool in Tool.all {
    tab.click(tool.title)
    expect (tab.is_visible(underlay), tab.is_visible(reminder)) == match tool {
      :arrange => (false, false)
      :photo => (told != :no_photo, false)
      else => (told == :scaled, told == :unscaled)
    }
  }
}

test "new marks keep the scale until another distance is typed" {
  set_time_limit(120s)
  tab = open_with_photo()
  mark_ruler(tab)
  for move in [Move.accepted, :new_marks] { make(tab, move) }
  expect tab.value("Real distance") == "30" and tab.is_enabled("Start tracing")
  enter(tab, "Real distance", "20")
  mark_ruler(tab)
  expect tab.value("Real distance") == "40"
}

test "the tools still work while the photo is unscaled" {
  set_time_limit(120s)
  tab = open_with_photo()
  tab.click("Draw offcut")
  click_each(tab, [(10.0, 10.0), (50.0, 10.0), (50.0, 40.0), (10.0, 10.0)])
  tab.click("Reshape")
  drag(tab, [(50.0, 40.0), (48.0, 38.0)])
  tab.click("Round hole")
  click_each(tab, [(42.0, 25.0)])
  tab.click("Sawn hole")
  click_each(tab, [(30.0, 12.0), (40.0, 12.0), (40.0, 18.0), (30.0, 12.0)])
  expect drawn_outline(tab) == "M10 10L50 10L48 38Z" and tab.count(css("#bench .hole")) == 2
}

test "a distance that's typed and then taken back doesn't count" {
  set_time_limit(120s)
  tab = open_with_photo()
  mark_ruler(tab)
  tab.type("Real distance", "300")
  tab.type("Real distance", each("", "3000"))
  expect tab.is_disabled("Start tracing")
}

// Where the photo lies on the bench, and the outline so far.
fn tracing_of(tab: BrowserTab) -> (List<F64>, Text?) {
  (photo, frame) = (tab.bounding_box(underlay), tab.bounding_box(bench))
  place = [photo.x - frame.x, photo.y - frame.y, photo.width].map(it => it.round_to(2))
  (place, tab.attribute(css("#bench .trail"), "d"))
}

test "a photo and an unfinished outline stay with their own offcut" {
  set_time_limit(120s)
  tab = open_with_box(four_offcuts())
  choose_photo(tab)
  mark_ruler(tab)
  make(tab, :accepted)
  tab.click("Draw offcut")
  click_each(tab, [(10.0, 10.0), (40.0, 10.0)])
  tab.hover("Draw offcut")
  traced = tracing_of(tab)

  choose(tab, "Big sheet")
  for tool in Tool.all {
    tab.click(tool.title)
    expect tab.count(css(".underlay, #bench .trail, #bench .picked, .reminder")) == 0
  }

  choose(tab, "Thin fine")
  tab.click("Draw offcut")
  expect tab.is_visible(underlay) and tab.is_visible("2 corners drawn")
  expect tracing_of(tab) == traced
}

const notice =
  "Finished outlines and holes keep their size. Trace them again if they came from this photo."

// The offcut in the photo, whose top edge `mark_ruler` marks.
const offcut: List<(F64, F64)> = [(100.0, 80.0), (300.0, 80.0), (300.0, 200.0), (100.0, 200.0)]

fn start_tracing_at(distance: Str) -> BrowserTab {
  tab = open_with_photo()
  mark_ruler(tab)
  tab.type("Real distance", distance)
  tab.click("Start tracing")
  tab
}

test "a scale that's corrected after three corners still gives a rectangle" {
  set_time_limit(120s)
  tab = start_tracing_at(each("50", "5"))
  click_pixels(tab, offcut[..3])
  tab.click("Photo")
  tab.type("Real distance", "60")
  tab.click("Start tracing")
  says_so = tab.is_visible(notice)
  click_pixels(tab, offcut[3..])
  tab.click("Finish")
  expect tab.texts(sum_weights)[0] == "17.90 g" and says_so
  expect tab.texts(css("#bench .length")) == ["60 mm", "36 mm"]
}

test "a finished outline keeps its size when the scale is corrected, and the page says so" {
  set_time_limit(120s)
  tab = start_tracing_at("50")
  expect not tab.is_visible(notice)
  click_pixels(tab, offcut)
  tab.click("Finish")
  tab.click("Photo")
  enter(tab, "Real distance", "50.0")
  expect not tab.is_visible(notice)
  enter(tab, "Real distance", "60")
  expect tab.is_visible(notice) and tab.texts(sum_weights)[0] == "12.43 g"
  tab.click("Move patterns")
  expect tab.texts(css("#bench .length")) == ["50 mm", "30 mm"]
}

// Every way to change a scale.
type Correction = larger | far_larger | smaller | there_and_back | arrow_keys | new_marks

fn correct(tab: BrowserTab, correction: Correction) {
  match correction {
    :larger => enter(tab, "Real distance", "61.7")
    :far_larger => enter(tab, "Real distance", "200")
    :smaller => enter(tab, "Real distance", "7")
    :there_and_back => for distance in ["1", "50"] { enter(tab, "Real distance", distance) }
    :arrow_keys => for _ in 0..12 { tab.press_in("Real distance", "up") }
    :new_marks => for move in [Move.new_marks, :accepted] { make(tab, move) }
  }
}

// A corner is rounded to 0.1 mm each way, which moves it by up to 0.071 mm.
fn are_at(corners: [Point], spots: [(F64, F64)]) -> Bool {
  corners.size == spots.size
    and every i, (x, y) in spots { Vec.at(corners[i]).distance_to(Vec(x, y)) < 0.08 }
}

test "however a scale is changed, all that's unfinished stays on the same spots of the photo" {
  set_time_limit(300s)
  hole = [(150.0, 110.0), (230.0, 120.0), (170.0, 170.0)]
  tab = start_tracing_at("50")
  click_pixels(tab, offcut)
  tab.click("Sawn hole")
  click_pixels(tab, hole)
  tab.click("Photo")
  correct(tab, Correction.all[each(0..Correction.all.size)])
  (outline_spots, hole_spots) = (spots_at(tab, offcut), spots_at(tab, hole))
  says_so = tab.is_visible(notice)

  for button in ["Draw offcut", "Finish", "Sawn hole", "Finish"] { tab.click(button) }
  silhouette = saved_job(tab).silhouette
  expect are_at(silhouette.outline, outline_spots) and says_so
  expect silhouette.holes is [:sawn(corners)] and are_at(corners, hole_spots)
}

test "a photo's first scale moves no corners, and no scale moves another offcut's" {
  set_time_limit(120s)
  corners = [(10.0, 10.0), (50.0, 10.0), (50.0, 40.0)]
  tab = open_with_photo()
  tab.click("Draw offcut")
  click_each(tab, corners)
  tab.click("Photo")
  mark_ruler(tab)
  make(tab, :accepted)
  expect not tab.is_visible(notice)

  choose(tab, "Offcut 1")
  choose_photo(tab)
  mark_ruler(tab)
  make(tab, :accepted)
  correct(tab, :larger)
  choose(tab, "Offcut 2")
  for button in ["Draw offcut", "Finish"] { tab.click(button) }
  expect drawn_outline(tab) == "M10 10L50 10L50 40Z"
}
