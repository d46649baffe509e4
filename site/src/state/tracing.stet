// A photo of the offcut, which lies under the bench to be traced. It isn't saved.
import ../geometry/vec { Vec }
import ../patterns/measure { Refusal }
import ./notices { refuse }
import ./viewport

pub const formats: List<Text> = ["image/jpeg", "image/png", "image/webp"]

// Its top left corner and its width are in the bench's millimeters. Until it's scaled, they
// only make it fit the view.
pub data Photo { file: File, corner: Vec, width: F64, is_scaled: Bool = false }

pub var photo: Photo? = none
pub live needs_scale = @photo is some(laid) and not laid.is_scaled

// Up to two spots on the photo, whose real distance apart sets its scale.
pub var marks = List<Vec>()

pub fn lay_down(file: File) {
  if not formats.has(Files.content_type(file)) { return give_up() }
  frame = viewport.camera.bounds()
  viewport.hold_still()
  @photo = Photo {
    file,
    corner: frame.low + Vec(0.1 * frame.width(), 0.0),
    width: 0.8 * frame.width(),
  }

  @marks = []
}

pub fn put_away() { (@photo, @marks) = (none, []) }

pub fn give_up() {
  put_away()
  refuse(Refusal { reason: "That file isn't a JPEG, PNG or WebP photo." })
}

pub fn mark(spot: Vec, reach: F64) {
  if @marks.size == 2 { @marks.clear() }
  if @photo is not none and @marks.all(it => it.distance_to(spot) > reach) { @marks.push(spot) }
}

// The view is stretched along with the photo, so that only the graph paper seems to change.
pub fn set_distance(real: F64) {
  [first, second] = @marks else return
  laid = @photo else return
  factor = real / first.distance_to(second)
  center = viewport.camera.center
  @photo = Photo {
    ..laid,
    corner: center + (laid.corner - center) * factor,
    width: laid.width * factor,
    is_scaled: true,
  }

  @marks = @marks.map(spot => center + (spot - center) * factor)
  viewport.zoom(1.0 / factor)
}
