import random
import test_tabs { BrowserTab, css, wait }
import ./page_helpers { open_game, position_of, text_of }

with test_tabs

const keep_holding = "Keep holding to push the door round."
const press_again = "Lift and press again to push the door round."

// One finger takes the guide through Monday's door and stays down. Another leads her back in.
fn open_in_door_again() -> BrowserTab {
  tab = open_game()
  tab.set_frame_rate(10)
  tab.finger_down(css(".map"), 540.0, 300.0)
  wait(5s)
  tab.finger_down(css(".map"), 400.0, 300.0, finger: 2)
  wait(600ms)
  tab.finger_up(finger: 2)
  wait(1s)
  tab
}

test "a still finger that won't push a door again is told to lift, and a new press to keep holding" {
  set_time_limit(120s)
  tab = open_in_door_again()
  expect 480.0 < position_of(tab, "guide").x < 600.0
  expect text_of(tab, ".advice") == press_again

  tab.finger_up()
  tab.finger_down(css(".map"), 540.0, 300.0)
  expect text_of(tab, ".advice") == keep_holding
  wait(2s)
  expect position_of(tab, "guide").x < 480.0
}

// A finger or the key goes down if it's up, and up if it's down. The first finger stays down.
type Gesture = second_finger | third_finger | key | slip | drag

test "whatever fingers come and go, the advice is to keep holding just when that turns the door" {
  set_time_limit(120s)
  var rng = random.new(u32(each(0..6))), held = Set<Gesture>(), x = 540.0
  tab = open_in_door_again()

  // These aren't enough to push her all the way round.
  for _ in 0..6 {
    gesture = Gesture.all[rng.below(Gesture.all.size)]
    was_held = held.swap_remove(gesture)
    if not was_held { held.add(gesture) }
    finger = 2 + Int(gesture)
    match gesture {
      :second_finger | :third_finger if was_held => tab.finger_up(finger: finger)
      :second_finger | :third_finger => tab.finger_down(css(".map"), 400.0, 300.0, finger: finger)
      :key => if was_held { tab.key_up("left") } else { tab.key_down("left") }
      :slip => tab.finger_move(css(".map"), x, if was_held { 300.0 } else { 305.0 })
      :drag => {
        x -= 30.0
        tab.finger_move(css(".map"), x, 300.0)
      }
    }

    (advice, wings) = (text_of(tab, ".advice"), tab.attribute(css(".wings"), "transform"))
    wait(100ms)
    has_turned = tab.attribute(css(".wings"), "transform") != wings
    expect advice == if has_turned { keep_holding } else { press_again }
  }
}
