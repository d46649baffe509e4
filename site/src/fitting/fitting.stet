// Finds places for pieces. It only proposes them: what fits is still for job/layout.stet to say.
import ../geometry/polygon
import ../geometry/segment { dot }
import ../geometry/shape { Shape }
import ../geometry/vec { Bounds, Vec, mm }
import ../job/job { Job, Placement }
import ../patterns/measure { Measure }
import ./room { Room, Stencil }

// This much is added to each margin, in millimeters, so that rounding can't spoil a place.
const slack = 0.02

// Each try packs the pieces away from one of these directions.
const pushes = [
  Vec(1.0, 0.2), Vec(0.1, 1.0), Vec(1.0, 1.0), Vec(1.0, -0.2), Vec(0.1, -1.0), Vec(1.0, -1.0),
]

// A piece with its margin, and its stencil at each angle that's worth trying.
data Candidate { index: Int, outline: List<Vec>, stencils: List<(F64, Stencil)> }

data Attempt { placed: List<(Int, Placement)> = [], missed: List<Int> = [], spread: F64 = 0.0 }

// Lays out every piece afresh. Those that find no room are set down below the offcut.
pub fn fit_all(job: Job) -> Job {
  room = Room(job.silhouette.shape(), job.silhouette.hole_shapes())
  var candidates = List.filled_by(job.pieces.size, index => candidate_for(job, index, room))
  candidates.sort_by(candidate => -Bounds.around(candidate.outline).width())

  var attempts = List<Attempt>()
  for _ in 0..4 {
    // The first piece has the same openings whichever way it's pushed.
    first = if candidates.is_empty() { [] } else { openings_for(room, candidates[0]) }
    round = pushes.map(push => attempt(room, candidates, first, push))
    missed = best_of(round).missed
    attempts += round
    if missed.is_empty() or missed.size == candidates.size { break }

    // Whatever missed out gets first pick next time.
    candidates.sort_by(candidate => not missed.has(candidate.index))
  }

  best = best_of(attempts)
  var fitted = job
  for (index, placement) in best.placed { fitted.pieces[index].placement = placement }
  for i, index in best.missed {
    fitted.pieces[index].placement = aside(fitted, index, best.missed[i..])
  }

  fitted
}

// A place for one piece that leaves the others where they are. With no others, the first place
// that's found could spoil the whole sheet, so it gets every try.
pub fn place_for(job: Job, index: Int) -> Placement {
  if job.pieces.size == 1 { return fit_all(job).pieces[index].placement }
  var room = Room(job.silhouette.shape(), job.silhouette.hole_shapes())
  for i, piece in job.pieces {
    if i != index { room.use_up(piece.placement.shape_of(with_margin(job, i))) }
  }

  candidate = candidate_for(job, index, room)
  best_place(candidate, openings_for(room, candidate), pushes[0]) else aside(job, index, [index])
}

fn with_margin(job: Job, index: Int) -> List<Vec> {
  polygon.grown(job.pattern(index).outline(), mm(job.sheet.margin()) + slack)
}

fn candidate_for(job: Job, index: Int, room: Room) -> Candidate {
  outline = with_margin(job, index)
  stencils = angles(job.silhouette.shape())
    .map(degrees => (degrees, room.stencil(Placement(Vec {}, degrees).shape_of(outline))))
  Candidate { index, outline, stencils }
}

// Every 15°, and both ways along each of the offcut's longest edges.
fn angles(metal: Shape) -> List<F64> {
  var found = List.filled_by(24, i => 15.0 * F64(i))
  var longest = metal.edges.sorted_by(edge => -dot(edge, edge))
  longest.truncate(5)
  for edge in longest {
    for flip in [0.0, 180.0] {
      along = Vec(mm(edge.dx()), mm(edge.dy())).angle().to_degrees()
      degrees = (along + flip).floor_mod(360.0).round_to(1)
      if not found.has(degrees) { found.push(degrees) }
    }
  }

  found
}

fn attempt(take room: Room, candidates: [Candidate], first: List<List<Vec>>, push: Vec) -> Attempt {
  var outcome = Attempt {}, corners = List<Vec>()
  for i, candidate in candidates {
    openings = if i == 0 { copy first } else { openings_for(room, candidate) }
    placement = best_place(candidate, openings, push) else {
      outcome.missed.push(candidate.index)
      continue
    }

    shape = placement.shape_of(candidate.outline)
    room.use_up(shape)
    corners += shape.corners()
    outcome.placed.push((candidate.index, placement))
    used = Bounds.around(corners)
    outcome.spread = used.width() * used.height()
  }

  outcome
}

// Pieces that huddle together leave a more useful leftover.
fn best_of(attempts: [Attempt]) -> Attempt {
  attempts.min_by(it => (it.missed.size, it.spread)) else panic("there's always an attempt")
}

fn openings_for(room: Room, candidate: Candidate) -> List<List<Vec>> {
  candidate.stencils.map(((_, stencil)) => room.openings(stencil))
}

fn best_place(candidate: Candidate, openings: [List<Vec>], push: Vec) -> Placement? {
  var best: Placement? = none, least = F64.infinity()
  for i, (degrees, _) in candidate.stencils {
    way = push.turned(-degrees.to_radians())
    jut = candidate.outline.map(spot => spot.dot(way)).max() else 0.0
    for shift in openings[i] {
      extent = shift.dot(push) + jut
      if extent < least - slack { (best, least) = (Placement(shift, degrees), extent) }
    }
  }

  best
}

// A place below the offcut, and below every piece but those that are still `waiting` for one. If
// the bench ends too soon to keep it off the metal there, it goes above them all.
pub fn aside(job: Job, index: Int, waiting: [Int]) -> Placement {
  metal = job.silhouette.shape().bounds()
  var floor = metal.high.y, ceiling = metal.low.y
  for i, piece in job.pieces {
    if not waiting.has(i) {
      other = piece.placement.shape_of(with_margin(job, i)).bounds()
      (floor, ceiling) = (max(floor, other.high.y), min(ceiling, other.low.y))
    }
  }

  own = Bounds.around(with_margin(job, index))
  goes_below = Measure.down.high + own.low.y > metal.high.y
  down = if goes_below { floor + 2.0 - own.low.y } else { ceiling - 2.0 - own.high.y }
  Placement(Vec(metal.center().x, down))
}
