// The lines and labels that every drawing shares.
import ../bench/labels { leader_drop }
import ../geometry/vec { Bounds, Vec, mm }
import ../job/job { Placement }
import ../patterns/pattern { Pattern }

pub fn line_path(spots: [Vec]) -> Text {
  "M" + spots.map(spot => "{spot.x.round_to(3)} {spot.y.round_to(3)}").join("L")
}

pub fn outline_path(corners: [Vec]) -> Text { line_path(corners) + "Z" }

pub fn transform_for(placement: Placement) -> Text {
  "translate({mm(placement.at.x)} {mm(placement.at.y)}) rotate({placement.degrees})"
}

// Enlarges a drawing to fill a box in a figure.
pub data Framing { scale: F64, shift: Vec }

pub fn Framing.new(subject: Bounds, box: Bounds) -> Framing {
  scale = min(box.width() / subject.width(), box.height() / subject.height())
  Framing { scale, shift: box.center() - subject.center() * scale }
}

pub fn Framing.show(self, spot: Vec) -> Vec { spot * @scale + @shift }
pub fn Framing.transform(self) -> Text { "translate({@shift.x} {@shift.y}) scale({@scale})" }

// A pattern in its own millimeters.
pub view FlatPattern(pattern: Pattern) {
  <path class="blank" d={outline_path(pattern.outline())}/>
  for i, mark in pattern.seam_marks() key i { <path class="seam-mark" d={outline_path(mark)}/> }
}

// A label of two lines at `from`, with a fine line to each thing that it names.
pub view Leader(from: Vec, to: [Vec], title: Str, detail: Str) {
  live is_above = to.all(target => from.y < target.y)
  live elbow = from + Vec(0.0, if @is_above { leader_drop } else { -leader_drop })

  <g class="leader">
    for i, target in to key i {
      <path class="hairline" d={line_path([from, @elbow, target])}/>
      <circle cx={target.x} cy={target.y} r="1.8"/>
    }
    <g transform="translate({from.x} {from.y})" text-anchor="middle">
      <text class="title" dy={if @is_above { "-1.65em" } else { "1.1em" }}>
        {title}
      </text>
      <text class="detail" dy={if @is_above { "-0.45em" } else { "2.3em" }}>
        {detail}
      </text>
    </g>
  </g>
}

// A measuring line with an arrowhead at each end.
pub view Arrows(from: Vec, to: Vec) {
  live way = Vec.toward((to - from).angle()) * min(5.0, from.distance_to(to) / 3.0)
  live (one, other) = (@way.turned(0.45), @way.turned(-0.45))

  <path
    class="hairline"
    d={
      line_path([from, to])
        + line_path([from + @one, from, from + @other])
        + line_path([to - @one, to, to - @other])
    }
  />
}
