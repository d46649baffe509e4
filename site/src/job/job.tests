import ../testing/boxes { band_at }
import ./layout { Trouble }
import ./silhouette { Hole }

// Each band is a strip of 56.86 by 4 mm with a margin of 0.6 mm, on an offcut of 80 by 50 mm.
fn troubles(bands: [Piece], holes: [Hole] = []) -> List<Trouble?> {
  job = Job { silhouette: Silhouette { ..Silhouette.rectangle(80.0, 50.0), holes }, pieces: bands }
  job.fresh_layout().verdict().troubles
}

test "a margin may reach the edge, but not pass it by a micron" {
  expect troubles([band_at(0, 40.0, 2.6)]) == [none]
  expect troubles([band_at(0, 40.0, 2.599)]) == [:off_the_metal]
}

test "a piece that's turned or moved off the metal doesn't fit" {
  expect troubles([band_at(0, 40.0, 25.0, degrees: 45.0)]) == [none]
  expect troubles([band_at(0, 40.0, 25.0, degrees: 90.0)]) == [:off_the_metal]
  expect troubles([band_at(0, 40.0, 90.0)]) == [:off_the_metal]
}

test "two margins may touch, but not overlap" {
  expect troubles([band_at(0, 40.0, 10.0), band_at(1, 40.0, 15.2)]) == [none, none]
  expect troubles([band_at(0, 40.0, 10.0), band_at(1, 40.0, 15.199), band_at(2, 40.0, 30.0)])
    == [:crowds(1), :crowds(0), none]
  expect troubles([band_at(0, 40.0, 10.0), band_at(1, 40.0, 10.0)]) == [:crowds(1), :crowds(0)]
}

test "a hole spoils a piece from inside it, from round it, or from its margin" {
  middle = [band_at(0, 40.0, 25.0)]
  expect troubles(middle, [Hole.punched(Vec(40.0, 25.0), each(1.0, 70.0))]) == [:over_a_hole]
  expect troubles(middle, [Hole.punched(Vec(40.0, 30.599), 6.0)]) == [:over_a_hole]
  expect troubles(middle, [Hole.punched(Vec(40.0, 30.6), 6.0)]) == [none]
}

test "a placed pattern keeps its size, and is turned clockwise about its middle" (
  x: i8,
  y: i8,
  degrees: i16,
) {
  // With y pointing down, a clock's hand goes from pointing right to pointing down.
  (middle, angle) = (Vec(F64(x), F64(y)), F64(degrees).to_radians())
  (along, below) = (Vec(angle.cos(), angle.sin()), Vec(-angle.sin(), angle.cos()))
  flag = [Vec {}, Vec(90.0, 0.0), Vec(0.0, 30.0)]
  placed = Placement(middle, F64(degrees)).shape_of(flag).corners()
  for i, wanted in [middle, middle + along * 90.0, middle + below * 30.0] {
    expect placed[i].distance_to(wanted) < 0.001
  }
}
