// The things on the bench that can be taken hold of. Their coordinates are pixels.
import ../bench/drag { turning_handle }
import ../bench/parts { corners_of, midpoints, rims }
import ../common/numbers { brief }
import ../geometry/polygon { is_clockwise }
import ../geometry/vec { Vec }
import ../state/pieces
import ../state/plan
import ../state/studio
import ../state/tools
import ../state/viewport
import ./ink { line_path }

pub view TurningHandle() {
  chosen = pieces.chosen else return
  placement = studio.job.pieces[chosen].placement
  handle = turning_handle(placement, plan.patterns[chosen], viewport.pixel) / viewport.pixel

  <path class="hairline tether" d={line_path([Vec.at(placement.at) / viewport.pixel, handle])}/>
  <g class="turner" transform="translate({handle.x} {handle.y})">
    <circle class="handle" r="10"/>
    <path d="M4.6 2A5 5 0 1 1 4.4-2.4M4.9-5.8V-2H1.1"/>
  </g>
}

pub view TrailInProgress() {
  live corners = tools.trail.rounded()
  live spots = @corners + tools.trail.stroke
  live measured = @corners
    + if tools.aim is some(aim) and tools.trail.stroke.is_empty() { [aim] } else { [] }

  start = (@spots.first() else return) / viewport.pixel

  <path
    class="trail"
    d={line_path((@measured + tools.trail.stroke).map(spot => spot / viewport.pixel))}
  />
  <EdgeLengths line={@measured}/>
  <circle class="handle" cx={start.x} cy={start.y} r="7"/>
}

// Edges that are too short for a label go without.
view EdgeLengths(line: [Vec]) {
  for i in 1..line.size {
    (from, to) = (line[i - 1], line[i])
    if from.distance_to(to) < 44.0 * viewport.pixel { continue }
    place = (from + to) / 2.0 / viewport.pixel + Vec(0.0, -19.0).turned((to - from).angle())
    <text class="length" x={place.x} y={place.y} dy="0.35em">
      {brief(from.distance_to(to).round_to(1))}
    </text>
  }
}

pub view CornerHandles() {
  for i, rim in rims(studio.job.silhouette) key i {
    corners = corners_of(studio.job.silhouette, rim)
    if rim == :edge {
      // Lengths go on the left of each edge, which is the outside if the corners run clockwise.
      lap = corners + [corners[0]]
      <EdgeLengths line={if is_clockwise(corners) { lap } else { lap.reversed() }}/>
    }
    for j, (_, middle) in midpoints(corners, viewport.pixel) key j {
      <circle class="midpoint" cx={middle.x / viewport.pixel} cy={middle.y / viewport.pixel} r="3"/>
    }
    for j, corner in corners key j {
      <circle class="handle" cx={corner.x / viewport.pixel} cy={corner.y / viewport.pixel} r="4.5"/>
    }
  }
}

pub view PickedMark() {
  part = tools.picked else return
  at = (part.position(studio.job.silhouette) else return) / viewport.pixel

  <circle class="picked" cx={at.x} cy={at.y} r="6"/>
}

pub view Crosshair() {
  aim = tools.aim else return
  at = aim / viewport.pixel

  <g class="crosshair" transform="translate({at.x} {at.y})">
    <path class="hairline" d="M-12 0H12M0-12V12"/>
    <text y="24">"{brief(aim.x)}, {brief(aim.y)}"</text>
  </g>
}
