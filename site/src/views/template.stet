// The sheet that's printed. Its drawing has one unit to the millimeter, and is never scaled to fit.
import ../common/numbers { brief }
import ../geometry/vec { Vec, mm }
import ../job/job { Piece, Sheet }
import ../job/paper { Paper, paper_width }
import ../patterns/pattern { Pattern }
import ../state/plan
import ../state/studio
import ./ink { FlatPattern, line_path, outline_path, transform_for }
import ./wording { explanation, headline, made_for, stock }

const mm_per_inch = 25.4

pub view Template() {
  <article class="template" aria-label="The template">
    <h3>"Sawing template · {studio.name} · {stock(studio.job.sheet)} thick"</h3>
    if plan.can_saw {
      <p>
        "Print at 100%, and check both directions against a steel rule before you glue this down."
      </p>
    } else {
      <p class="stop">"{headline(plan.verdict)}. {explanation(plan.verdict, studio.job)}"</p>
    }
    <Drawing/>
    <ul>
      for i, piece in studio.job.pieces {
        pattern = plan.patterns[i]
        <li>
          <b>"{piece.letter()} {piece.design.title()}"</b>
          " for a {made_for(piece.design)}. File to {size_to_file(pattern)} mm."
        </li>
      }
    </ul>
  </article>
}

fn size_to_file(pattern: Pattern) -> Text {
  (top, bottom, width) =
    (brief(pattern.top_length), brief(pattern.bottom_length), brief(pattern.width))
  if top == bottom { "{top} × {width}" } else { "rim {top}, base {bottom}, side {width}" }
}

fn matrix(paper: Paper) -> Text {
  Paper { across, down, origin, .. } = paper
  "matrix({across.x} {across.y} {down.x} {down.y} {mm(origin.x)} {mm(origin.y)})"
}

view Drawing() {
  live paper = Paper(studio.silhouette)
  live (width, height) = (mm(paper_width), mm(@paper.height))
  live outline = outline_path(plan.layout.metal.corners())

  <svg
    width="{@width}mm"
    height="{@height}mm"
    viewBox="0 0 {@width} {@height}"
    role="img"
    aria-label="The offcut and its patterns at true size, with rulers"
  >
    <g class="rulers" transform="translate(1 1)"><Rulers/></g>
    <g transform={matrix(@paper)}>
      <clipPath id="on-metal"><path d={@outline}/></clipPath>
      <path class="brink edge" d={@outline}/>
      for i, hole in plan.layout.holes key i {
        <path class="brink old-hole" d={outline_path(hole.corners())} clip-path="url(#on-metal)"/>
      }
      for i, piece in studio.job.pieces {
        <SawLines piece={piece} pattern={plan.patterns[i]} sheet={studio.job.sheet}/>
      }
    </g>
  </svg>
}

view SawLines(piece: Piece, pattern: Pattern, sheet: Sheet) {
  live outline = outline_path(pattern.outline())

  <g transform={transform_for(piece.placement)}>
    <path class="saw-lane" d={@outline} stroke-width={2.0 * (sheet.kerf + sheet.filing)}/>
    <path class="file-lane" d={@outline} stroke-width={2.0 * sheet.filing}/>
    <FlatPattern pattern={pattern}/>
    <text class="title" dy="0.36em" text-anchor="middle" font-size={min(3.5, 0.8 * pattern.width)}>
      {piece.letter()}
    </text>
  </g>
}

// A ruler that runs along `step`. Every `major` ticks there's a long one, and halfway a middling
// one.
fn ruler(step: Vec, count: Int, major: Int) -> Text {
  out = Vec(step.y, step.x) / step.length()
  ticks = List.filled_by(count + 1, i => {
    length = if i % major == 0 { 4.0 } else if i % (major / 2) == 0 { 2.8 } else { 1.6 }
    line_path([step * F64(i), step * F64(i) + out * length])
  })

  line_path([Vec {}, step * F64(count)]) + ticks.join("")
}

// A printer can stretch a page one way and not the other, so there's a ruler for each.
view Rulers() {
  <path class="ruler across" d={ruler(Vec(1.0, 0.0), 100, 10)}/>
  for mark in 10..=100 by 10 { <text x={mark} y="7" text-anchor="middle">"{mark}"</text> }
  <text x="103" y="7">"mm"</text>
  <path class="ruler down" d={ruler(Vec(0.0, 1.0), 50, 10)}/>
  for mark in 10..=50 by 10 { <text x="4.8" y={mark} dy="0.36em">"{mark}"</text> }
  <g transform="translate(120 0)">
    <path class="ruler inches" d={ruler(Vec(mm_per_inch / 16.0, 0.0), 32, 16)}/>
    for inch in 0..=2 {
      <text x={F64(inch) * mm_per_inch} y="7" text-anchor="middle">"{inch}"</text>
    }
    <text x="52.5" y="7">"in"</text>
  </g>
}
