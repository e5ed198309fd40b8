// A browser only makes a click of a lone finger's tap, and a piper uses several. This finds the
// taps that it leaves out. It goes by touch events, since pointer events stop for every finger once
// one of them has scrolled the page.
import browser

// A finger that strays farther than this many pixels is swiping.
const tap_radius = 15.0

// Where each finger came down, by its id, unless it has strayed since.
var landings = Map<Int, (F64, F64)>()

// Whether a second finger has come down since the screen was last clear.
var is_crowded = false

// The browser cancels the pointers when a finger begins to scroll, and sends no `pointerdown` until
// the screen is clear. A touch's `pointerdown` comes before its `touchstart`, so if this is still
// true by then, the touch had none.
var are_pointers_canceled = false

pub fn listen() {
  document.on_touchstart(event => land(event))
  document.on_touchmove(event => drop_swipes(event))
  document.on_pointercancel(_ => @are_pointers_canceled = true)
  document.on_pointerdown(_ => @are_pointers_canceled = false)
}

fn land(event: TouchEvent) {
  @is_crowded = event.touches.size > 1
  if not @is_crowded { @landings.clear() }
  for touch in event.changed_touches {
    @landings[touch.identifier] = (touch.screen_x, touch.screen_y)
  }
}

fn is_in_place(touch: Touch) -> Bool {
  (x, y) = @landings.get(touch.identifier) else return false
  (touch.screen_x - x).hypot(touch.screen_y - y) <= tap_radius
}

fn drop_swipes(event: TouchEvent) {
  for touch in event.changed_touches {
    if not is_in_place(touch) { _ = @landings.swap_remove(touch.identifier) }
  }
}

// Whether this `touchend` ends a tap among other fingers. If so, no click will follow.
fn take_tap(lift: BasicEvent) -> Bool {
  event = browser.event_of(lift.handle)?.as<TouchEvent>() else return false
  is_tap = @is_crowded
    and event.changed_touches.any(touch => event.target == touch.target and is_in_place(touch))
  if is_tap and event.cancelable { event.prevent_default() }
  is_tap
}

// The time of this `touchstart`, if the browser has left out its `pointerdown`.
pub fn missed_pointer_down(start: BasicEvent) -> F64? {
  if @are_pointers_canceled { browser.event_of(start.handle)?.time_stamp } else { none }
}

// A button that takes a tap whatever the other fingers are doing.
pub view Button(on.press, children: view(), disabled: Bool = false, ...button) {
  <button
    disabled={disabled}
    on.click={on.press()}
    on.touchend={if not disabled and take_tap(event) { on.press() }}
    ...
  >
    children()
  </button>
}
