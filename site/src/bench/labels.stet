import ../geometry/vec { Bounds, Vec }

// A place for each target's label. The upper half go along the top of the frame and the rest along
// its bottom, each as near to its target as the others allow.
pub fn label_places(targets: [Vec], frame: Bounds, spacing: F64) -> List<Vec> {
  from_the_top = List.filled_by(targets.size, i => i).sorted_by(i => targets[i].y)
  half = targets.size.ceil_div(2)
  var places: List<Vec> = targets
  line_up(edit places, from_the_top[..half], frame.low.y, frame, spacing)
  line_up(edit places, from_the_top[half..], frame.high.y, frame, spacing)
  places
}

fn line_up(edit places: List<Vec>, row: [Int], y: F64, frame: Bounds, spacing: F64) {
  var least = frame.low.x + spacing / 2.0
  for done, i in row.sorted_by(it => places[it].x) {
    most = frame.high.x - spacing * (F64(row.size - done) - 0.5)
    places[i] = Vec(max(least, min(places[i].x, most)), y)
    least = places[i].x + spacing
  }
}

test "labels stay in the frame, and out of each other's way" (spots: [(i8, i8); 12]) {
  frame = Bounds { low: Vec(0.0, 0.0), high: Vec(90.0, 50.0) }
  places = label_places(spots.map(((x, y)) => Vec(F64(x), F64(y))), frame, 14.0)
  for i, place in places {
    expect 7.0 <= place.x <= 83.0
    expect places[..i].all(other => other.distance_to(place) >= 14.0)
  }
}
