// How the bench is being looked at.
import ../bench/camera { Camera }
import ./studio

var window_width = Window.size().0

task follow_window {
  loop {
    await Window.wait_for(["resize"])
    @window_width = Window.size().0
  }
}

pub live camera = Camera.showing(studio.layout)

// About how wide the bench is on the screen, in pixels. It only sets the size of labels and
// handles.
pub live frame_width = F64((@window_width - 32).clamp(280, 880))

// The millimeters in one such pixel.
pub live pixel = @camera.width / @frame_width
