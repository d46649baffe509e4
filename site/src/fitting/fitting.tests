import ../job/job { Piece }
import ../job/layout { Trouble }
import ../job/silhouette { Hole, Silhouette }
import ../patterns/design { Cut, Design, Kind }
import ../testing/designs { Percent, entered, plain_band }

fn heaped(silhouette: Silhouette, designs: [Design]) -> Job {
  pieces = List.filled_by(designs.size, id => Piece {
    id,
    design: designs[id],
    placement: Placement(Vec {}),
  })

  Job { silhouette, pieces }
}

fn troubles(job: Job) -> List<Trouble?> { job.fresh_layout().verdict().troubles }

test "a card with room for three bands takes three, and the rest are set aside" {
  fitted = fit_all(heaped(Silhouette.rectangle(58.3, 16.0), List.filled(5, plain_band)))
  expect troubles(fitted) == [none, none, none, :off_the_metal, :off_the_metal]
  expect fitted.pieces[4].placement.at.y - fitted.pieces[3].placement.at.y > 5200
}

test "a band is turned to lie along a slanting sliver" {
  sliver =
    Silhouette(Silhouette.rectangle(60.0, 6.0).shape().corners().map(spot => spot.turned(0.4)))
  expect troubles(fit_all(heaped(sliver, [plain_band]))) == [none]
}

test "one piece is placed without moving the others" {
  var job = heaped(Silhouette.rectangle(60.0, 12.0), [plain_band, plain_band])
  job.pieces[0].placement = Placement(Vec(30.0, 3.0))
  job.pieces[1].placement = place_for(job, 1)
  expect troubles(job) == [none, none]
}

test "with no pieces, there's nothing to fit" {
  empty = heaped(Silhouette.rectangle(60.0, 12.0), [])
  expect fit_all(empty) == empty
}

test "a piece is either well placed or right off the metal" (
  pieces: [(Kind, Cut, [Percent; 6]); 2],
  x: Percent,
  y: Percent,
) {
  set_time_limit(120s)
  corners = [Vec(0.0, 3.0), Vec(90.0, 0.0), Vec(60.0, 30.0), Vec(100.0, 50.0), Vec(4.0, 45.0)]
  silhouette = Silhouette(corners, [Hole.punched(Vec(F64(x), F64(y) / 2.0), 12.0)])
  fitted =
    fit_all(heaped(silhouette, pieces.map(((kind, cut, shares)) => entered(kind, cut, shares))))
  layout = fitted.fresh_layout()
  for i, shape in layout.pieces {
    expect layout.trouble(i) is none or shape.bounds().low.y > 50.0
  }
}
