// Drops the second half of a double tap or click, if the first has put another control in its
// place. Stet does that too, but only if the page gets to the second within half a second, which a
// slow phone may not. So this goes by when she tapped, and when she could first see the result.
import browser

const reaction_ms = 500.0
const finger_slip_pixels = 32.0  // On a touch screen, controls are at least 40 pixels high.

// Every field is inside a label, and a band is a unit on the cross-section.
const controls = "a, button, label, summary, .band"

data Spot { x: F64, y: F64 }

// A mouse's click counts as a tap. It has no spot, since the browser says which of its clicks are
// double.
data Tap { control: Element, spot: Spot?, shown_at: F64? = none }

var last_tap: Tap? = none
var is_mouse = true

pub view DoubleTapGuard() {
  task listen {
    window.on_pointerdown(event => @is_mouse = event.pointer_type == "mouse", capture: true)

    // The browser has taken a touch as a scroll, so her next tap is a new one.
    window.on_pointercancel(_ => forget_tap(), capture: true)

    // This is what moves the focus, and opens a select.
    window.on_mousedown(event => {
      if is_second_half(event) { drop(event) }
    }, capture: true)

    window.on_click(event => {
      if is_second_half(event) { drop(event) } else { note_tap(event) }
    }, capture: true)

    await until false
  }
}

// A key's click has a `detail` of 0, and any other's is the number of clicks in a row.
fn is_second_half(event: MouseEvent) -> Bool {
  first = @last_tap else return false
  if event.detail == 0 { return false }
  is_in_place = if first.spot is some(spot) {
    (event.client_x - spot.x).hypot(event.client_y - spot.y) <= finger_slip_pixels
  } else {
    event.detail > 1
  }

  is_in_place
    and event.target_element?.closest(controls) != first.control
    and (first.shown_at.map(shown_at => event.time_stamp < shown_at + reaction_ms) else true)
}

fn drop(event: MouseEvent) {
  event.prevent_default()
  event.stop_immediate_propagation()
}

fn note_tap(event: MouseEvent) {
  if event.detail == 0 { return }
  control = event.target_element?.closest(controls) else return
  spot = if @is_mouse { none } else { some(Spot { x: event.client_x, y: event.client_y }) }
  time_tap(Tap { control, spot })
}

action time_tap(tap: Tap) {
  restart if running

  @last_tap = tap
  _ = await Window.next_frame()
  shown_at = await Window.next_frame()  // The frame before has been painted by now.
  @last_tap = Tap { ..tap, shown_at }
}

fn forget_tap() {
  time_tap.stop()
  @last_tap = none
}
