// The things on the bench that can be taken hold of. Their coordinates are pixels.
import ../bench/drag { turning_handle }
import ../geometry/vec { Vec }
import ../state/studio
import ../state/viewport
import ./ink { line_path }

pub view TurningHandle() {
  chosen = studio.chosen else return
  placement = studio.job.pieces[chosen].placement
  handle = turning_handle(placement, studio.patterns[chosen], viewport.pixel) / viewport.pixel

  <path class="hairline tether" d={line_path([Vec.at(placement.at) / viewport.pixel, handle])}/>
  <g class="turner" transform="translate({handle.x} {handle.y})">
    <circle class="handle" r="10"/>
    <path d="M4.6 2A5 5 0 1 1 4.4-2.4M4.9-5.8V-2H1.1"/>
  </g>
}
