import test_tabs { css, wait }
import ./page_helpers { open_game, position_of, text_of }

with test_tabs

const map = ".map"
const keep_holding = "Keep holding to push the door round."
const press_again = "Lift and press again to push the door round."

test "a still finger that won't push a door again is told to lift, and a new press to keep holding" {
  set_time_limit(120s)
  tab = open_game()
  tab.set_frame_rate(10)
  tab.finger_down(css(map), 540.0, 300.0)
  wait(5s)
  tab.finger_down(css(map), 400.0, 300.0, finger: 2)
  wait(600ms)
  tab.finger_up(finger: 2)
  wait(1s)
  expect 480.0 < position_of(tab, "guide").x < 600.0
  expect text_of(tab, ".advice") == press_again

  tab.finger_up()
  tab.finger_down(css(map), 540.0, 300.0)
  expect text_of(tab, ".advice") == keep_holding
  wait(2s)
  expect position_of(tab, "guide").x < 480.0
}
