// The formed piece, annotated with the measurements that were asked for.
import ../common/numbers { brief }
import ../geometry/vec { Bounds, Vec }
import ../patterns/design { Design }
import ../patterns/sketch { Face, Sketch }
import ./ink { Framing, Leader, line_path, outline_path }
import ./wording { stone_size, wrist_size }

const stage = Bounds { low: Vec(65.0, 62.0), high: Vec(325.0, 306.0) }

pub view SketchFigure(design: Design, thickness: F64) {
  live sketch = Sketch(design, thickness)
  live framing = Framing(bounds_of(@sketch.metal + @sketch.stone), stage)

  <figure class="formed">
    <figcaption class="kicker">"Formed"</figcaption>
    <svg viewBox="0 0 390 365" role="group" aria-label="A sketch of the formed piece">
      <g transform={@framing.transform()}>
        <Faces faces={@sketch.metal} hue={210} saturation={8} darkest={48.0}/>
        <Faces
          faces={@sketch.stone}
          hue={if design.kind == :collet { 340 } else { 172 }}
          saturation={42}
          darkest={30.0}
        />
        if not @sketch.seam_mark.is_empty() {
          <path class="seam-mark" d={outline_path(@sketch.seam_mark)}/>
        }
      </g>
      if design.has_stone() {
        gem = bounds_of(@sketch.stone)
        stone = @framing.show((gem.low + gem.center() * 1.4) / 2.4)
        <Leader
          from={Vec(68.0, 46.0)}
          to={[stone]}
          title={stone_size(design, 0.0)}
          detail="{design.cut.name} stone"
        />
      }
      (inside, place) = inside_label(design)
      <Leader
        from={Vec(325.0, 46.0)}
        to={[@framing.show(@sketch.inside)]}
        title={inside}
        detail={place}
      />
      <Leader
        from={Vec(60.0, 322.0)}
        to={[@framing.show(@sketch.rim)]}
        title="{brief(thickness)} mm"
        detail="thick"
      />
      (ends, remark) = ends_label(design)
      <Leader
        from={Vec(310.0, 322.0)}
        to={@sketch.ends.map(end => @framing.show(end))}
        title={ends}
        detail={remark}
      />
    </svg>
  </figure>
}

view Faces(faces: [Face], hue: Int, saturation: Int, darkest: F64) {
  for i, face in faces key i {
    <g class="face" style.color="hsl({hue} {saturation}% {darkest + 49.0 * face.light}%)">
      <path d={outline_path(face.corners)}/>
      <path class="hairline" d={face.lines.map(line => line_path(line)).join("")}/>
    </g>
  }
}

fn bounds_of(faces: [Face]) -> Bounds { Bounds.around(faces.flat_map(face => face.corners)) }

fn inside_label(design: Design) -> (Text, Text) {
  match design.kind {
    :collet => (stone_size(design, design.clearance(0.0)), "inside the rim")
    :bezel => (stone_size(design, design.clearance(0.0)), "inside, with ease")
    :band => ("{brief(design.size(:finger))} mm", "across the inside")
    :cuff => (wrist_size(design), "inside")
  }
}

fn ends_label(design: Design) -> (Text, Text) {
  if design.kind == :cuff {
    ("{brief(design.size(:opening))} mm", "between the tips")
  } else {
    ("The seam", "marks match up")
  }
}
