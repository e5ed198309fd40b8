// A browser only makes a click of a lone finger's tap, and a piper uses several. So this clicks the
// buttons in an `any-finger` group for the taps that the browser leaves out. It goes by touch
// events, since pointer events stop for every finger once one of them has scrolled the page.
import browser

// A finger that strays farther than this many pixels is swiping.
const tap_radius = 15.0

data Tap { button: HTMLElement, x: F64, y: F64 }

// The fingers that are on those buttons and haven't strayed, by their ids.
var taps = Map<Int, Tap>()

// Whether a second finger has come down since the screen was last clear.
var is_crowded = false

// While this is true, a finger that comes down gets no `pointerdown`, which a key waits for.
var are_pointers_canceled = false

pub fn listen() {
  document.on_touchstart(event => begin(event))
  document.on_touchmove(event => drop_swipes(event))
  document.on_touchend(event => finish(event))
  document.on_touchcancel(event => forget(event))
  document.on_pointercancel(_ => @are_pointers_canceled = true)
  document.on_pointerdown(_ => @are_pointers_canceled = false)
}

fn begin(event: TouchEvent) {
  @is_crowded = event.touches.size > 1
  for touch in event.changed_touches {
    target = touch.target.as<Element>() else continue
    if target.closest(".any-finger button") is some(button) {
      @taps[touch.identifier] = Tap { button, x: touch.screen_x, y: touch.screen_y }
    } else if @are_pointers_canceled and target.closest("button.key") is some(key) {
      click(key)
    }
  }
}

fn drop_swipes(event: TouchEvent) {
  for touch in event.changed_touches {
    tap = @taps.get(touch.identifier) else continue
    if (touch.screen_x - tap.x).hypot(touch.screen_y - tap.y) > tap_radius {
      _ = @taps.swap_remove(touch.identifier)
    }
  }
}

fn finish(event: TouchEvent) {
  drop_swipes(event)
  for touch in event.changed_touches {
    if @taps.swap_remove(touch.identifier) is some(tap) and @is_crowded {
      // No browser may add a click of its own.
      if event.cancelable { event.prevent_default() }
      click(tap.button)
    }
  }
}

action click(button: HTMLElement) {
  overlap if running

  await button.click()
}

fn forget(event: TouchEvent) {
  for touch in event.changed_touches { _ = @taps.swap_remove(touch.identifier) }
}
