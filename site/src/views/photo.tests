import test_tabs { becomes_true, css }
import ./visits { bench, click_each, enter, open_with_file, open_with_photo }

with test_tabs

test "two marks and their real distance set the photo's scale" {
  tab = open_with_photo()
  click_each(tab, [(10.0, 10.0), (10.0, 10.0), (40.0, 50.0)])
  expect tab.value("Real distance") == "50"
  (photo, card) = (tab.bounding_box(css(".underlay")), tab.bounding_box(css("#bench .outline")))

  // The photo stays put on the screen, where a millimeter becomes half as long.
  enter(tab, "Real distance", "100")
  expect tab.value("Real distance") == "100"
  expect tab.bounding_box(css(".underlay")).x.is_near(photo.x, 0.1)
  expect tab.bounding_box(css(".underlay")).width.is_near(photo.width, 0.1)
  expect tab.bounding_box(css("#bench .outline")).width.is_near(card.width / 2.0, 0.1)
}

test "a file that isn't a picture is turned down" {
  tab = open_with_file(each("image/png", "image/svg+xml"), "a shopping list")
  tab.point_at(bench, 10.0, 10.0)
  expect becomes_true(2s, () => tab.is_visible("That file isn't a JPEG, PNG or WebP photo."))
  expect tab.count(css(".underlay")) == 0
}
