import test_tabs { css, wait }
import ./page_helpers { hold_key, open_game, overlap }

test "a tourist who is cut off says so, for a moment" with test_tabs {
  tab = open_game()
  tab.set_frame_rate(20)
  hold_key(tab, "right", 2s)
  expect tab.texts(css(".speech")) == ["Ooh, shoes!"]
  wait(1500ms)
  expect tab.count(css(".speech")) == 0
}

test "a remark outlasts a pause" with test_tabs {
  tab = open_game()
  tab.set_frame_rate(20)
  hold_key(tab, "right", 2s)
  expect tab.texts(css(".speech")) == ["Ooh, shoes!"]
  tab.press("p")
  wait(10s)
  tab.click("Carry on")
  wait(100ms)
  expect tab.texts(css(".speech")) == ["Ooh, shoes!"]
  wait(1500ms)
  expect tab.count(css(".speech")) == 0
}

test "a greeting never hides the umbrella, as the guide walks past its speaker or away"
    with test_tabs {
  set_time_limit(120s)
  tab = open_game()
  tab.set_frame_rate(10)
  hold_key(tab, "right", 3500ms)
  wait(3s)
  hold_key(tab, "left", 3500ms)
  tab.key_down("up")
  while tab.count(css(".speech")) == 0 { wait(100ms) }
  tab.key_up("up")
  tab.key_down(each("up", "down", "left", "right"))
  for _ in 0..13 {
    expect tab.texts(css(".speech")) == ["There she is!"] and tab.count(css(".umbrella")) == 1
    expect not overlap(tab, ".speech", ".umbrella")
    wait(100ms)
  }
}

// The umbrella is drawn from 15 pixels left of the guide to 39 right, and up to 72 above her.
test "wherever the guide is, a bubble is clear of the umbrella, and stays by its speaker" {
  half_width = each(54, 74)
  for x in -150..=150 by 3 {
    for y in -150..=150 {
      drop = drop_of_bubble(half_width, Vector {}, Vector { x: F64(x), y: F64(y) })
      is_beside = x + 39 <= -half_width or half_width <= x - 15
      expect is_beside or drop + 21.0 <= F64(y - 72) or F64(y) <= drop - 21.0
      expect drop == -54.0 or (33.0 <= drop < 75.0 and x.abs() < 115 and y.abs() < 80)
    }
  }
}
