// A photo of an offcut, which lies under the bench to be traced. It isn't saved.
import widgets/toasts
import ../box/box { OffcutId }
import ../common/refusal { Refusal }
import ../geometry/vec { Vec }
import ./notices { refuse }
import ./studio
import ./tools
import ./viewport

pub const formats: List<Text> = ["image/jpeg", "image/png", "image/webp"]

// Its top left corner and its width are in the bench's millimeters. Until it's scaled, they
// only make it fit the view. The real distance between its two marks sets its scale.
pub data Photo {
  file: File,
  corner: Vec,
  width: F64,
  is_scaled: Bool = false,
  marks: List<Vec> = [],
}

var photos = Map<OffcutId, Photo>()

pub live photo = @photos.get(studio.offcut_id)
pub live needs_scale = @photo is some(laid) and not laid.is_scaled
pub live marks: List<Vec> = @photo?.marks else []

pub fn lay_down(file: File) {
  if not formats.has(Files.content_type(file)) { return give_up() }
  frame = viewport.camera.bounds()
  viewport.hold_still()
  @photos[studio.offcut_id] = Photo {
    file,
    corner: frame.low + Vec(0.1 * frame.width(), 0.0),
    width: 0.8 * frame.width(),
  }
}

pub fn put_away() { _ = @photos.swap_remove(studio.offcut_id) }

pub fn give_up() {
  put_away()
  refuse(Refusal { reason: "That file isn't a JPEG, PNG or WebP photo." })
}

pub fn mark(spot: Vec, reach: F64) {
  var laid = @photo else return
  if laid.marks.size == 2 { laid.marks.clear() }
  if laid.marks.all(it => it.distance_to(spot) > reach) { laid.marks.push(spot) }
  @photos[studio.offcut_id] = laid
}

// The view is stretched along with the photo, so that only the graph paper seems to change.
pub fn set_distance(real: F64) {
  [first, second] = @marks else return
  laid = @photo else return
  factor = real / first.distance_to(second)
  @photos[studio.offcut_id] = Photo {
    ..laid,
    corner: stretched(laid.corner, factor),
    width: laid.width * factor,
    is_scaled: true,
    marks: laid.marks.map(spot => stretched(spot, factor)),
  }

  // Nothing can have been traced from a photo before its first scale.
  if laid.is_scaled and not factor.is_near(1.0, 1e-9) {
    tools.move_unfinished(spot => stretched(spot, factor))
    toasts.show(
      "Finished outlines and holes keep their size. Trace them again if they came from this photo.",
      duration: 8s,
    )
  }

  viewport.zoom(1.0 / factor)
}

fn stretched(spot: Vec, factor: F64) -> Vec {
  viewport.camera.center + (spot - viewport.camera.center) * factor
}
