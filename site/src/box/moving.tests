import ../geometry/vec { Vec }
import ../job/job { Sheet }
import ../job/silhouette { Hole }
import ../testing/boxes { band_at, box_of, four_offcuts, strip, which_fit }
import ../testing/designs { plain_band }
import ./totals { weigh_all }

fn destinations(box: ScrapBox, design: Design, unit: Unit = :grams) -> List<Destination> {
  weighed = weigh_all(box, [])
  places = List.filled_by(box.offcuts.size, place => place).filter(place => place != box.bench)
  found = places.reversed().map(place => Destination {
    place,
    prospect: prospect(box.offcuts[place].job, design),
    weight: weighed[place].grams(),
  })

  ranked(found, unit)
}

fn listed(box: ScrapBox) -> List<Text> {
  destinations(box, plain_band).map(it => "{box.offcuts[it.place].name}: {it.prospect.title}")
}

test "offcuts are grouped by room, then by the weight that's shown, then in box order" {
  twelve = List.filled_by(12, id => band_at(id, 0.0, 0.0))
  box = box_of([
    ("Full", Job { ..strip(:sterling, 0.4, 20.0, 10.0), pieces: twelve }),
    ("Heavier", strip(:sterling, 0.8, 70.0, 12.0)),
    ("Home", strip(:sterling, 0.8, 70.0, 6.0)),
    ("Small", strip(:sterling, 0.8, 30.0, 10.0)),
    ("A hair heavier", strip(:sterling, 0.8, 70.001, 10.0)),
    ("Tied", strip(:sterling, 0.8, 70.0, 10.0)),
    ("Tiny", strip(:sterling, 0.8, 10.0, 10.0)),
  ])
  expect listed(box.with_bench(2)) == [
    "A hair heavier: Room found", "Tied: Room found", "Heavier: Room found", "Tiny: No room found",
    "Small: No room found", "Full: Full",
  ]
}

test "offcuts that show the same pennyweights are in box order, though their grams differ" {
  // The last two weigh 7.25 and 7.24 g, and both are 4.66 dwt.
  box = box_of([
    ("Home", strip(:sterling, 1.0, 70.0, 6.0)),
    ("Heavier", strip(:sterling, 1.0, 70.0, 10.0)),
    ("Lighter", strip(:sterling, 1.0, 69.9, 10.0)),
  ])
  expect destinations(box, plain_band, unit: :grams).map(it => it.place) == [2, 1]
  expect destinations(box, plain_band, unit: :pennyweights).map(it => it.place) == [1, 2]
}

test "room is judged with the other offcut's own thickness, margin, holes and pieces" {
  roomy = strip(:sterling, 0.4, 58.0, 8.0)
  box = box_of([
    ("Home", roomy),
    ("Roomy", roomy),
    ("Thick", Job { ..roomy, sheet: Sheet { thickness: 1.5 } }),
    ("Wide margin", Job { ..roomy, sheet: Sheet { thickness: 0.4, filing: 1.2 } }),
    ("Holed", roomy.with_hole(Hole.punched(Vec(29.0, 4.0), 1.0))),
    ("Taken", Job { ..roomy, pieces: [band_at(0, 29.0, 4.0)] }),
  ])
  expect listed(box).filter(it => it.ends_with(": Room found")) == ["Roomy: Room found"]
}

test "moves lose no piece, disturb no other, and fit just where room was found" (
  moves: [(u8, u8); 2],
) {
  set_time_limit(240s)
  var box = four_offcuts()
  for (which, where_to) in moves {
    from = copy box.benched().job
    index = Int(which) % from.pieces.size
    offered = destinations(box, from.pieces[index].design)[Int(where_to) % 3]
    to = copy box.offcuts[offered.place].job
    move = try move_piece(box, index, offered.place)

    (left, joined) = (move.box.offcuts[box.bench].job, move.box.benched().job)
    expect move.box.bench == offered.place
    expect left == Job { ..from, pieces: from.pieces[..index] + from.pieces[index + 1..] }
    expect Job { ..joined, pieces: joined.pieces.filter(it => it.id != move.id()) } == to
    expect joined.pieces[move.index].design == from.pieces[index].design
    var fit = which_fit(joined)
    expect fit.remove(move.index) == (offered.prospect == :room_found)
    expect fit == which_fit(to)
    for place, offcut in box.offcuts {
      expect place == box.bench or place == offered.place or move.box.offcuts[place] == offcut
    }

    box = move.box
  }
}
