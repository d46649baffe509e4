// An offcut's silhouette is its outline and its old holes.
import json { Json }
import math { pi, tau }
import ../common/numbers { brief }
import ../common/refusal { Refusal }
import ../geometry/point { Point }
import ../geometry/region
import ../geometry/shape { Shape, is_simple }
import ../geometry/vec { Vec, microns }
import ../patterns/measure { Measure }

pub type Outline = List<Point>
  where is_simple(it), "An outline needs at least three corners, and can't cross or touch itself."

type Diameter = F64 where Measure.hole.allows(it), "Hole diameter has to be from 0.5 to 100 mm."

// A hole may overlap another, or the offcut's edge, where it takes a bite out.
pub type Hole = round(center: Point, diameter: Diameter) | sawn(corners: Outline)
pub Hole is Json

pub data Silhouette is Json { outline: Outline, holes: List<Hole> = [] }
  where fits_on_paper(outline), "An offcut can be up to 210 × 160 mm."

const long_side = microns(Measure.sheet_width.high)
pub const short_side = microns(Measure.sheet_height.high)

// A template is one sheet of A4 or Letter, and is turned if it has to be.
fn fits_on_paper(corners: [Point]) -> Bool {
  box = Shape(corners).box()
  max(box.width(), box.height()) <= long_side and min(box.width(), box.height()) <= short_side
}

fn outline_through(spots: [Vec]) -> Outline {
  if spots.size < 3 {
    fail Refusal { reason: "An outline needs at least three corners." }
  }

  Outline.of(spots.map(spot => spot.point()))
    else fail Refusal { reason: "An outline can't cross or touch itself." }
}

pub fn Hole.punched(center: Vec, diameter: F64) -> Hole {
  Measure.hole.check(diameter)
  :round(center.point(), diameter)
}

pub fn Hole.through(corners: [Vec]) -> Hole { :sawn(outline_through(corners)) }

const sides_of_a_circle = 64

// A round hole is taken as a polygon just outside its circle, so any error is on the safe side.
pub fn Hole.shape(self) -> Shape {
  match self {
    :sawn(corners) => Shape(corners)
    :round(center, diameter) => {
      sides = F64(sides_of_a_circle)
      radius = diameter / 2.0 / (pi / sides).cos()
      Shape.through(
        List.filled_by(
          sides_of_a_circle,
          i => Vec.at(center) + Vec.toward(tau * (F64(i) + 0.5) / sides) * radius,
        )
      )
    }
  }
}

pub fn Silhouette.new(corners: [Vec], take holes: List<Hole> = []) -> Silhouette {
  outline = outline_through(corners)
  if not fits_on_paper(outline) {
    most = "{brief(Measure.sheet_width.high)} × {brief(Measure.sheet_height.high)} mm"
    fail Refusal { reason: "An offcut can be up to {most}, so that it prints on one page." }
  }

  Silhouette { outline, holes }
}

pub fn Silhouette.rectangle(width: F64, height: F64) -> Silhouette {
  Silhouette([Vec(0.0, 0.0), Vec(width, 0.0), Vec(width, height), Vec(0.0, height)])
}

pub fn Silhouette.shape(self) -> Shape { Shape(@outline) }
pub fn Silhouette.hole_shapes(self) -> List<Shape> { @holes.map(hole => hole.shape()) }

// In square millimeters.
pub fn Silhouette.area(self) -> F64 { region.area(@shape(), @hole_shapes()) }
