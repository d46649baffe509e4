import ../job/samples { Sample }
import ../job/silhouette { Hole, Silhouette }
import ../patterns/design { Cut, Kind }
import ../testing/boxes { which_fit }
import ../testing/designs { Percent, entered, plain_band }
import ./fitting { fit_all }

fn arrived(job: Job, design: Design) -> Arrival { arrival(job, design) else panic("it isn't full") }

test "a first band lies along the blank sheet" {
  expect arrived(Sample.blank.job(), plain_band).job.pieces[0].placement.degrees.floor_mod(180.0)
    == 0.0
}

test "a first piece lands where fitting would put it, with room or without" {
  set_time_limit(120s)
  bare = Job { ..Sample.all[each(0..Sample.all.size)].job(), pieces: [] }
  first = arrived(bare, Design { kind: Kind.all[each(0..Kind.all.size)] }).job
  expect fit_all(first) == first
}

test "a piece takes the first free letter, and none is left after twelve" {
  var job = Job { silhouette: Silhouette.rectangle(20.0, 5.0) }
  for _ in 0..12 { job = arrived(job, plain_band).job }
  expect arrival(job, plain_band) is none
  job.pieces.retain(piece => piece.id != 3 and piece.id != 7)
  expect arrived(job, plain_band).job.pieces.map(piece => piece.letter()).join("") == "ABCDEFGIJKL"
}

test "at the foot of the bench, a piece with no room goes above the offcut, and spoils no other" {
  corners = [Vec(0.0, 494.0), Vec(60.0, 494.0), Vec(60.0, 500.0), Vec(0.0, 500.0)]
  var job = Job { silhouette: Silhouette(corners) }
  for _ in 0..3 { job = arrived(job, plain_band).job }
  expect which_fit(job) == [true, false, false]
  expect job.pieces[1].placement.at.y < 490_000
  expect job.pieces[1].placement.at.y - job.pieces[2].placement.at.y > 5200
}

test "a new piece fits or lies below the metal, and the others fit just as they did" (
  laid: [(Kind, Percent, Percent, u8); 2],
  kind: Kind,
  cut: Cut,
  shares: [Percent; 6],
) {
  set_time_limit(180s)
  corners = [Vec(0.0, 3.0), Vec(130.0, 0.0), Vec(90.0, 30.0), Vec(140.0, 50.0), Vec(4.0, 45.0)]
  pieces = List.filled_by(2, i => Piece {
    id: 2 * i,
    design: Design { kind: laid[i].0 },
    placement: Placement(Vec(30.0 + F64(laid[i].1) / 2.0, F64(laid[i].2) / 2.0), F64(laid[i].3)),
  })

  before = Job { silhouette: Silhouette(corners, [Hole.punched(Vec(12.0, 20.0), 12.0)]), pieces }
  Arrival { job, index, has_room } = arrived(before, entered(kind, cut, shares))
  expect index == 1 and [job.pieces[0], job.pieces[2]] == pieces
  expect which_fit(job) == [which_fit(before)[0], has_room, which_fit(before)[1]]
  expect has_room or job.fresh_layout().pieces[1].bounds().low.y > 50.0
}
