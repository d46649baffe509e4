// The corners and holes of an offcut, which can each be moved or removed.
import ../geometry/vec { Vec }
import ../job/silhouette { Hole, Silhouette }

// A rim is either the offcut's own edge, or the edge of one of its holes.
pub type Rim = edge | hole(Int)
pub type Part = corner(rim: Rim, index: Int) | hole(Int)

pub fn rims(silhouette: Silhouette) -> List<Rim> {
  [Rim.edge] + List.filled_by(silhouette.holes.size, i => Rim.hole(i))
}

// A round hole has none.
pub fn corners_of(silhouette: Silhouette, rim: Rim) -> List<Vec> {
  :hole(hole) = rim else return silhouette.shape().corners()
  some(:sawn(corners)) = silhouette.holes.get(hole) else return []
  corners.map(corner => Vec.at(corner))
}

// The middle of each edge that's long enough to pull a new corner from, with that corner's index.
pub fn midpoints(corners: [Vec], pixel: F64) -> List<(Int, Vec)> {
  var found = List<(Int, Vec)>()
  for i, from in corners {
    to = corners[(i + 1) % corners.size]
    if from.distance_to(to) >= 30.0 * pixel { found.push((i + 1, (from + to) / 2.0)) }
  }

  found
}

fn with_corners(take silhouette: Silhouette, rim: Rim, corners: [Vec]) -> Silhouette {
  :hole(hole) = rim else return Silhouette(corners, silhouette.holes)
  silhouette.holes[hole] = Hole.through(corners)
  silhouette
}

pub fn with_new_corner(silhouette: Silhouette, rim: Rim, index: Int, at: Vec) -> Silhouette {
  corners = corners_of(silhouette, rim)
  with_corners(silhouette, rim, corners[..index] + [at] + corners[index..])
}

// It's none if the offcut no longer has this part.
pub fn Part.position(self, silhouette: Silhouette) -> Vec? {
  match self {
    :corner(rim, index) => corners_of(silhouette, rim).get(index)
    :hole(hole) => (try silhouette.holes.get(hole)).shape().bounds().center()
  }
}

pub fn Part.moved(self, take silhouette: Silhouette, to: Vec) -> Silhouette {
  match self {
    :corner(rim, index) => {
      corners = corners_of(silhouette, rim)
      with_corners(silhouette, rim, corners[..index] + [to] + corners[index + 1..])
    }
    :hole(hole) => {
      shape = silhouette.holes[hole].shape()
      silhouette.holes[hole] = match silhouette.holes[hole] {
        :round(_, diameter) => Hole.punched(to, diameter)
        :sawn(_) =>
          Hole.through(shape.corners().map(corner => corner + to - shape.bounds().center()))
      }

      silhouette
    }
  }
}

pub fn Part.removed(self, take silhouette: Silhouette) -> Silhouette {
  match self {
    :corner(rim, index) => {
      corners = corners_of(silhouette, rim)
      with_corners(silhouette, rim, corners[..index] + corners[index + 1..])
    }
    :hole(hole) => {
      silhouette.holes.remove(hole)
      silhouette
    }
  }
}
