// A press on the bench, from the moment that it lands until after it lifts. What each tool does
// with it is in hands.stet.
//
// A press may end an entry or choose a piece, and either can move the bench, or what's on it. It
// has to act on what she saw, so it goes in this order:
//
// 1. `land` notes where the bench is and what's under the pointer, and only then ends any entry.
// 2. `take_hold` acts on what was noted. The entry has been accepted by now, so a drag starts from
//    the job that has it.
// 3. `scroll_back` returns the bench to where it was in the window, if the page can scroll so far.
// 4. `move` measures from where the bench was, wherever it is now.
// 5. `lift` saves what was done, or `cancel` drops it.
// 6. The browser follows a tap with a click, which is dropped if it could hit something else.
import browser
import extra/gestures
import ../bench/drag { Grip }
import ../geometry/vec { Vec }
import ./entries { end_entry }
import ./hands
import ./questions
import ./viewport

var pointers = gestures.Pointers.new()
pub live is_pressed = @pointers.count() > 0
live is_pinched = @pointers.count() > 1

// The latest press, and what was under it as it landed.
data Press { event: PointerEvent, spot: Vec, grip: Grip? }
var press = Press { event: PointerEvent {}, spot: Vec {}, grip: none }

// Where the bench was in the window then.
live bench_corner =
  Vec(@press.event.client_x - @press.event.x, @press.event.client_y - @press.event.y)

type Stage = landing | taking_hold | scrolling_back

// Each of the first three stages needs the page as the one before has left it. So each has its own
// listener: they run in the order that they're added, and the page is drawn again after each. With
// on.pointerdown in the markup, Stet would end a mouse's entry before any of them.
pub fn listen_to(bench: Element) {
  for stage in Stage.all {
    bench.on_pointerdown(down => if down.button == 0 {
      match stage {
        :landing => land(measured_from(bench, down))
        :taking_hold => take_hold(bench)
        :scrolling_back => scroll_back(bench)
      }
    })
  }

  drop_click_after_drift(bench)
  keep_clicks_off_the_question(bench)
}

fn measured_from(bench: Element, down: browser.PointerEvent) -> PointerEvent {
  frame = bench.get_bounding_client_rect()
  PointerEvent {
    x: down.client_x - frame.left,
    y: down.client_y - frame.top,
    width: frame.width,
    height: frame.height,
    client_x: down.client_x,
    client_y: down.client_y,
    id: down.pointer_id,
    touch: down.pointer_type == "touch",
    pen: down.pointer_type == "pen",
    shift: down.shift_key,
    time_stamp: down.time_stamp,
  }
}

fn land(event: PointerEvent) {
  @pointers.press(event)
  viewport.hold_still()
  spot = viewport.spot_under(event)
  @press = Press { event, spot, grip: hands.grip_at(spot, by_finger: event.touch) }

  // A second finger means to zoom, so what the first was doing is dropped.
  if @is_pinched { hands.interrupt() }
  end_entry()
}

fn take_hold(bench: Element) {
  bench.set_pointer_capture(@press.event.id)
  if not @is_pinched {
    hands.take_hold(@press.spot, @press.grip, snaps: @press.event.shift)
  }
}

fn scroll_back(bench: Element) { window.scroll_by(top: drift_of(bench), behavior: :instant) }

// How far down the window the bench has gone since it was pressed, in pixels.
fn drift_of(bench: Element) -> F64 { bench.get_bounding_client_rect().top - @bench_corner.y }

pub fn move(raw: PointerEvent) {
  event = steadied(raw)
  spot = viewport.spot_under(event)
  if not event.touch { hands.hover(spot, snaps: event.shift) }
  motion = @pointers.move(event) else return
  if hands.is_holding {
    hands.pull_to(spot, snaps: event.shift)
  } else {
    viewport.follow(motion, event.width)
  }
}

fn steadied(event: PointerEvent) -> PointerEvent {
  if not @is_pressed { return event }
  PointerEvent { ..event, x: event.client_x - @bench_corner.x, y: event.client_y - @bench_corner.y }
}

// A tap may have rolled a little, and counts where it landed. That spot is found again, because an
// entry may have given the photo under it a new scale.
pub fn lift(event: PointerEvent) {
  is_tap = @pointers.lift(steadied(event))
  hands.let_go(viewport.spot_under(@press.event), by_finger: event.touch, is_tap: is_tap)
}

pub fn cancel(event: PointerEvent) {
  @pointers.cancel(event)
  hands.interrupt()
}

// The click goes to whatever is under the finger by then. If the bench couldn't be scrolled back,
// that may be any button near it.
fn drop_click_after_drift(bench: Element) {
  bench.on_touchend(touch => if drift_of(bench).abs() > 1.0 { touch.prevent_default() })
}

// The press that finishes an outline may bring up "Clear them" right under the pointer. Neither a
// tap's click nor the second half of a double click is her answer.
fn keep_clicks_off_the_question(bench: Element) {
  bench.on_touchend(touch => if questions.ask_about_holes.running { touch.prevent_default() })
  window.on_click(
    click => if questions.ask_about_holes.running and click.detail > 1 { click.stop_propagation() },
    capture: true,
  )
}
