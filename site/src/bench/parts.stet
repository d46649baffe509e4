// The corners and holes of an offcut, which can each be moved or removed.
import ../geometry/vec { Vec }
import ../job/offcut { Hole, Offcut }

// A rim is either the offcut's own edge, or the edge of one of its holes.
pub type Rim = edge | hole(Int)
pub type Part = corner(rim: Rim, index: Int) | hole(Int)

pub fn rims(offcut: Offcut) -> List<Rim> {
  [Rim.edge] + List.filled_by(offcut.holes.size, i => Rim.hole(i))
}

// A round hole has none.
pub fn corners_of(offcut: Offcut, rim: Rim) -> List<Vec> {
  :hole(hole) = rim else return offcut.shape().corners()
  some(:sawn(corners)) = offcut.holes.get(hole) else return []
  corners.map(corner => Vec.at(corner))
}

// The middle of each edge that's long enough to pull a new corner from, with that corner's index.
pub fn midpoints(corners: [Vec], pixel: F64) -> List<(Int, Vec)> {
  var found = List<(Int, Vec)>()
  for i, from in corners {
    to = corners[(i + 1) % corners.size]
    if from.distance_to(to) >= 30.0 * pixel { found.push((i + 1, (from + to) / 2.0)) }
  }

  found
}

fn with_corners(take offcut: Offcut, rim: Rim, corners: [Vec]) -> Offcut {
  :hole(hole) = rim else return Offcut(corners, offcut.holes)
  offcut.holes[hole] = Hole.through(corners)
  offcut
}

pub fn with_new_corner(offcut: Offcut, rim: Rim, index: Int, at: Vec) -> Offcut {
  corners = corners_of(offcut, rim)
  with_corners(offcut, rim, corners[..index] + [at] + corners[index..])
}

// It's none if the offcut no longer has this part.
pub fn Part.position(self, offcut: Offcut) -> Vec? {
  match self {
    :corner(rim, index) => corners_of(offcut, rim).get(index)
    :hole(hole) => (try offcut.holes.get(hole)).shape().bounds().center()
  }
}

pub fn Part.moved(self, take offcut: Offcut, to: Vec) -> Offcut {
  match self {
    :corner(rim, index) => {
      corners = corners_of(offcut, rim)
      with_corners(offcut, rim, corners[..index] + [to] + corners[index + 1..])
    }
    :hole(hole) => {
      shape = offcut.holes[hole].shape()
      offcut.holes[hole] = match offcut.holes[hole] {
        :round(_, diameter) => Hole.punched(to, diameter)
        :sawn(_) =>
          Hole.through(shape.corners().map(corner => corner + to - shape.bounds().center()))
      }

      offcut
    }
  }
}

pub fn Part.removed(self, take offcut: Offcut) -> Offcut {
  match self {
    :corner(rim, index) => {
      corners = corners_of(offcut, rim)
      with_corners(offcut, rim, corners[..index] + corners[index + 1..])
    }
    :hole(hole) => {
      offcut.holes.remove(hole)
      offcut
    }
  }
}
