import random
import test_tabs { css, wait }
import ./page_helpers { open_game, position_of }

// Each finger has a place of its own in Monday's lobby, too far off to be reached.
table Finger | place: Vector {
  thumb      | Vector { x: 430.0, y: 300.0 }
  index      | Vector { x: 20.0, y: 300.0 }
  middle     | Vector { x: 220.0, y: 500.0 }
}

// A finger or the key goes down if it's up, and up if it's down.
type Gesture = finger(Finger) | up_key | context_menu

const gestures: List<Gesture> =
  Finger.all.map(finger => Gesture.finger(finger)) + [:up_key, :context_menu]

// Each run takes seconds in Chromium, so this draws a few runs of full length.
test "the guide follows the latest finger that's still held, or else the keys" with test_tabs {
  set_time_limit(120s)
  var rng = random.new(u32(each(0..12)))
  tab = open_game()
  tab.set_frame_rate(20)
  map = css(".map")
  var fingers = List<Finger>(), is_key_held = false
  for _ in 0..8 {
    match gestures[rng.below(gestures.size)] {
      :finger(finger) => if fingers.has(finger) {
        tab.finger_up(finger: Int(finger) + 1)
        fingers.retain(other => other != finger)
      } else {
        tab.finger_down(map, finger.place.x, finger.place.y, finger: Int(finger) + 1)
        fingers.push(finger)
      }
      :up_key => {
        if is_key_held { tab.key_up("up") } else { tab.key_down("up") }
        is_key_held = not is_key_held
      }
      :context_menu => tab.fire_event(map, "contextmenu")
    }

    here = position_of(tab, "guide")
    by_keys = if is_key_held { Vector { y: -1.0 } } else { Vector {} }
    wanted = fingers.last().map(finger => (finger.place - here).unit()) else by_keys
    wait(150ms)
    expect (position_of(tab, "guide") - here).unit().distance_to(wanted) < 0.1
  }
}
