// A press on the bench may end an entry or choose a piece, and either can move the bench.
import browser
import ../state/hands
import ../state/questions
import ./field { end_entry }

// The page is drawn again after each of these listeners. With on.pointerdown in the markup, a
// mouse's press would end the entry before any of them had seen what it was on.
pub fn hear_presses(bench: Element) {
  bench.on_pointerdown(press => if press.button == 0 {
    hands.press(measured_from(bench, press))
    end_entry()
  })

  bench.on_pointerdown(press => if press.button == 0 {
    bench.set_pointer_capture(press.pointer_id)
    hands.take_hold()
  })

  bench.on_pointerdown(press => if press.button == 0 {
    window.scroll_by(top: drift_of(bench), behavior: :instant)
  })

  ignore_stray_clicks(bench)
}

fn measured_from(bench: Element, press: browser.PointerEvent) -> PointerEvent {
  frame = bench.get_bounding_client_rect()
  PointerEvent {
    x: press.client_x - frame.left,
    y: press.client_y - frame.top,
    width: frame.width,
    height: frame.height,
    client_x: press.client_x,
    client_y: press.client_y,
    id: press.pointer_id,
    touch: press.pointer_type == "touch",
    pen: press.pointer_type == "pen",
    shift: press.shift_key,
    time_stamp: press.time_stamp,
  }
}

// How far down the window the bench has gone since it was pressed, in pixels.
fn drift_of(bench: Element) -> F64 { bench.get_bounding_client_rect().top - hands.frame_corner.y }

// A browser follows a tap with a click, on whatever is under the finger by then. After the tap that
// finishes an outline, that could be "Clear them", and if the bench has moved, any button near it.
// The second half of a double click could answer the question too.
fn ignore_stray_clicks(bench: Element) {
  bench.on_touchend(touch => {
    if questions.ask_about_holes.running or drift_of(bench).abs() > 1.0 { touch.prevent_default() }
  })

  window.on_click(
    click => if questions.ask_about_holes.running and click.detail > 1 { click.stop_propagation() },
    capture: true,
  )
}
