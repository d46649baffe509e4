// Jobs to start from.
import ../geometry/vec { Vec }
import ../patterns/design { Cut, Design, Kind }
import ../patterns/measure { Measure }
import ./job { Job, Piece, Placement, Sheet }
import ./silhouette { Hole, Silhouette, Outline }

pub table Sample | title: Str {
  suite          | "Ring, pendant and cuff"
  wedding        | "Wedding bands"
  cabochons      | "Odd cabochons"
  blank          | "Blank sheet"
}

pub fn Sample.job(self) -> Job {
  match self {
    :suite => suite()
    :wedding => wedding()
    :cabochons => cabochons()
    :blank => Job {
      silhouette: Silhouette { outline: outline([(0, 0), (80, 0), (80, 50), (0, 50)]) },
    }
  }
}

fn suite() -> Job {
  silhouette = Silhouette {
    outline: outline([
      (0, 0), (148, 0), (148, 31), (122, 40), (113, 66), (66, 75), (61, 59), (47, 61), (45, 76),
      (0, 72),
    ]),
    holes: [
      punched(23, 44, 19.0),
      punched(102, 39, 12.0),
      punched(0, 40, 11.0),
      :sawn(outline([(69, 30), (85, 29), (86, 39), (73, 43)])),
    ],
  }

  pieces = lettered([
    (
      design(:collet, :oval, [(:stone_length, 12.4), (:stone_width, 9.1), (:height, 6.0)]),
      at(46.0, 30.0, 10.0),
    ),
    (design(:band, :oval, [(:finger, 17.32), (:band_width, 4.0)]), at(79.0, 51.0, 0.0)),
    (
      design(:bezel, :cushion, [(:stone_length, 12.0), (:stone_width, 9.5), (:height, 3.5)]),
      at(90.0, 66.5, 349.0),
    ),
    (design(:cuff, :oval, [(:middle_width, 18.0)]), at(74.0, 12.0, 0.0)),
  ])
  Job { silhouette, pieces }
}

fn wedding() -> Job {
  silhouette = Silhouette {
    outline: outline([(0, 38), (74, 0), (84, 19), (80, 42), (2, 46)]),
    holes: [punched(69, 32, 10.0), punched(54, 39, 3.0)],
  }

  pieces = lettered([
    (design(:band, :oval, [(:finger, 19.76), (:band_width, 6.0)]), at(41.0, 22.0, 332.8)),
    (design(:band, :oval, [(:finger, 16.51), (:band_width, 3.0)]), at(50.0, 25.0, 332.8)),
  ])
  Job { sheet: Sheet { thickness: 1.5, kerf: 0.35, filing: 0.4 }, silhouette, pieces }
}

// This one is left in a heap, to be fitted.
fn cabochons() -> Job {
  silhouette = Silhouette {
    outline: outline([(0, 0), (92, 0), (92, 30), (78, 56), (0, 56)]),
    holes: [
      punched(16, 15, 22.0), punched(46, 9, 22.0), punched(78, 42, 19.0), punched(42, 49, 16.0),
      punched(80, 9, 10.0),
    ],
  }

  pieces = lettered([
    (design(:bezel, :freeform, [(:girth, 71.5), (:height, 4.5)]), at(46.0, 27.0, 8.0)),
    (design(:bezel, :oval, [(:stone_length, 19.2), (:stone_width, 13.6)]), at(40.0, 33.0, 160.0)),
    (design(:bezel, :round, [(:stone_diameter, 7.3), (:height, 3.0)]), at(16.0, 51.0, 0.0)),
    (design(:collet, :round, [(:stone_diameter, 6.2), (:height, 4.5)]), at(68.0, 16.0, 20.0)),
  ])
  Job { sheet: Sheet { alloy: :fine, thickness: 0.4, kerf: 0.2, filing: 0.2 }, silhouette, pieces }
}

fn outline(corners: [(Int, Int)]) -> Outline {
  corners.map(((x, y)) => Vec(F64(x), F64(y)).point())
}

fn punched(x: Int, y: Int, diameter: F64) -> Hole { :round(Vec(F64(x), F64(y)).point(), diameter) }
fn at(x: F64, y: F64, degrees: F64) -> Placement { Placement(Vec(x, y), degrees) }

fn design(kind: Kind, cut: Cut, sizes: [(Measure, F64)]) -> Design {
  Design { kind, cut, sizes: Map.of(sizes, size => size) }
}

fn lettered(pieces: [(Design, Placement)]) -> List<Piece> {
  List.filled_by(pieces.size, id => Piece { id, design: pieces[id].0, placement: pieces[id].1 })
}
