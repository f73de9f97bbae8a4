// Makes up for two things that a browser does with fingers. It sends no click for a tap while other
// fingers are down, and it gives a tap that just misses a button to that button.
import browser

// Whether two fingers have been down together, since the screen was last untouched. While they
// have, a `Button` presses itself.
pub var is_crowded = false

// The page calls this for each finger that lands, wherever it is.
pub fn count_fingers(handle: EventHandle) { @is_crowded = touch_event(handle).touches.size > 1 }

// The page calls this as a finger lifts. A card that lets presses through would lose a tap on its
// edge to a button that's just beyond it, so this stops that click.
pub fn stop_click_through(card_selector: Literal, handle: EventHandle) {
  card = document.query_selector(card_selector) else return
  event = touch_event(handle)
  if card.contains(event.target?.as<Node>()) { return }
  for finger in event.changed_touches {
    if is_on(card, finger) { event.prevent_default() }
  }
}

pub fn touch_event(handle: EventHandle) -> TouchEvent {
  event_of(handle)?.as<TouchEvent>() else panic("the event isn't a touch")
}

// Whether a finger is over the element whose handler has the event.
pub fn is_over(event: TouchEvent, finger: Touch) -> Bool {
  is_on(event.current_target?.as<Element>() else panic("the event has no element"), finger)
}

fn is_on(element: Element, finger: Touch) -> Bool {
  box = element.get_bounding_client_rect()
  box.left <= finger.client_x <= box.right and box.top <= finger.client_y <= box.bottom
}
