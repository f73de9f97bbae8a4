// A button that a finger can press while other fingers are down, when a browser sends no click.
import browser
import ./shield
import ./touch { is_over, touch_event }

// A lone finger's tap is left to the browser, which can tell it from the end of a scroll. One that
// `raises_shield` keeps the rest of a double click or tap from whatever its press uncovers.
pub view Button(
  on.press,
  disabled: Bool = false,
  raises_shield: Bool = false,
  children: view(),
  ...button,
) {
  // The fingers that landed on it, each with whether it has stayed there.
  var fingers = Map<Int, Bool>()

  fn press_at(x: F64, y: F64) {
    if raises_shield { shield.raise(x, y) }
    on.press()
  }

  // A key's click has a count of 0, and no place on the screen.
  fn click(event: PointerEvent) {
    if event.click_count == 0 { on.press() } else { press_at(event.client_x, event.client_y) }
  }

  fn land(event: TouchEvent) {
    for finger in event.changed_touches {
      if is_over(event, finger) { @fingers[finger.identifier] = true }
    }
  }

  fn slide(event: TouchEvent) {
    for finger in event.changed_touches {
      if edit @fingers.get(finger.identifier) is some(has_stayed) and not is_over(event, finger) {
        has_stayed = false
      }
    }
  }

  fn lift(event: TouchEvent) {
    slide(event)
    for finger in event.changed_touches {
      is_tap = @fingers.swap_remove(finger.identifier) else continue
      if is_tap and not touch.is_crowded { continue }

      // No click can follow this, to press the button again or to close a dialog that it opens.
      event.prevent_default()
      if is_tap and not disabled { press_at(finger.client_x, finger.client_y) }
    }
  }

  // Pointer handlers for the same job would capture the mouse, which then couldn't slide off.
  <button
    disabled={disabled}
    on.click={click(event)}
    on.touchstart={land(touch_event(event.handle))}
    on.touchmove={slide(touch_event(event.handle))}
    on.touchend={lift(touch_event(event.handle))}
    on.pointercancel={@fingers.clear()}
    ...
  >
    children()
  </button>
}
